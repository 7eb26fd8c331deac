// Merges trees that are far longer and deeper than a profile, and checks the results.

import json
import recordmerge { Policies, Policy, Value, merge }

const item_count = 100_000

// The JSON reader goes no deeper than this.
const depth = 10_000

fn stock(ids: [Int], count: Int, label: Str) -> Value {
  items =
    ids.map(id => json.object().int("id", id).int("count", count).text("label", label).finish())
  Value.from_json(json.raw_list(items))
}

fn merge_long_list() {
  ids = List.filled_by(item_count, id => id)
  policies = Policies.of([:keyed("", ["id"]), :tally("[].count")])
  var merged =
    merge(stock(ids, 5, "a"), stock(ids, 6, "b"), stock(ids.reversed(), 7, "c"), policies)
  conflicts = merged.conflicts()
  if conflicts.size != item_count { panic("each label should conflict") }
  for conflict in conflicts { merged.settle(conflict.path, :theirs) }
  if merged.finish() != stock(ids.reversed(), 8, "c") { panic("the long list is wrong") }
}

// Both sides give half of the items new ids, and they also reverse the other half.
fn merge_renamed_items() {
  ids = List.filled_by(item_count, id => id)
  kept = ids[..item_count / 2]
  renamed = ids[item_count / 2..].map(id => id + item_count)
  our_ids = copy kept + renamed
  their_ids = kept.reversed() + renamed
  policies = Policies.of([:keyed("", ["id"]), :tally("[].count")])
  var merged = merge(stock(ids, 5, "a"), stock(our_ids, 5, "a"), stock(their_ids, 5, "a"), policies)
  conflicts = merged.conflicts()
  if conflicts.size != renamed.size { panic("just each renamed item's count should conflict") }
  for conflict in conflicts { merged.settle(conflict.path, :ours) }
  if merged.finish() != stock(their_ids, 5, "a") { panic("the renamed items are wrong") }
}

// Each item's count is a stamp here. We stamp them all again, and they edit and reverse them later.
fn merge_stamped_items() {
  ids = List.filled_by(item_count, id => id)
  shelf = [stock(ids, 5, "a"), stock(ids, 6, "a"), stock(ids.reversed(), 7, "b")].map(
    items => Value.record(Map.of_pairs([("items", items)]))
  )
  stamped: List<Policy> = [:keyed("items", ["id"]), :latest("items[].count")]
  for declared in [stamped, stamped + [:unit("")]] {
    merged = merge(shelf[0], shelf[1], shelf[2], Policies.of(declared))
    if merged.finish() != shelf[2] { panic("the stamped items are wrong") }
  }
}

fn phone_book(ids: [Int]) -> Value {
  phones = json.raw_list(ids.map(id => json.object().int("id", id).finish()))
  orders = json.raw_list(ids.map(id => json.object().int("no", id).int("phone", id).finish()))
  Value.from_json(json.object().raw("phones", phones).raw("orders", orders).finish())
}

// Both sides add phones with the same ids, and an order for each.
fn merge_numbered_items() {
  added = phone_book(List.filled_by(item_count / 2, id => id))
  policies = Policies.of([
    :numbered("phones", "id"),
    :numbered("orders", "no"),
    :refers("orders[].phone", "phones"),
  ])
  merged = merge(phone_book([]), added, added, policies)
  if merged.renumbered().size != item_count { panic("each of their items should be renumbered") }
  if merged.finish() != phone_book(List.filled_by(item_count, id => id)) {
    panic("the renumbered items are wrong")
  }
}

fn call_log(phone_ids: [Int], called: [Int]) -> Value {
  phones = json.raw_list(phone_ids.map(id => json.object().int("id", id).finish()))
  calls = json.raw_list(called.map(id => json.object().int("phone", id).finish()))
  Value.from_json(json.object().raw("phones", phones).raw("calls", calls).finish())
}

// Both sides add phones with the same ids, and a call to each. Old calls hold as many ids again.
fn merge_past_stale_references() {
  count = item_count / 2
  ids = List.filled_by(count, id => id)
  stale = ids.map(id => id + count)
  new_ids = stale.map(id => id + count)
  added = call_log(ids, stale + ids)
  policies = Policies.of([
    :numbered("phones", "id"),
    :keyed("calls", ["phone"]),
    :refers("calls[].phone", "phones"),
  ])
  merged = merge(call_log([], stale), added, added, policies)
  if merged.finish() != call_log(ids + new_ids, stale + ids + new_ids) {
    panic("the new ids should skip the stale ones")
  }
}

fn nested(core: Int) -> Value {
  source = `{"a":`.repeat(depth) + "{core}" + `}`.repeat(depth)
  Value.from_json(source, json.Options { max_depth: depth })
}

fn merge_deep_record() {
  var merged = merge(nested(0), nested(1), nested(2), Policies.of([]))
  for conflict in merged.conflicts() { merged.settle(conflict.path, :ours) }
  if merged.finish().json() != nested(1).json() { panic("the deep record is wrong") }
}

fn main() {
  merge_long_list()
  Log.line("merged {item_count} items")
  merge_renamed_items()
  Log.line("merged {item_count / 2} renamed items")
  merge_stamped_items()
  Log.line("merged {item_count} stamped items, alone and in a unit")
  merge_numbered_items()
  Log.line("renumbered {item_count / 2} phones and their orders")
  merge_past_stale_references()
  Log.line("renumbered {item_count / 2} phones past as many stale references")
  merge_deep_record()
  Log.line("merged {depth} levels")
}
