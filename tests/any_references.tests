// Merges profiles whose references hold any number, so that many are stale, and looks for the harm
// that renumbering could do. Every number in a profile is a phone's id or a reference to one.

import random
import recordmerge { Number, Policy, Policies, Step, Value, merge }
import ./helpers/merging { field }

const declared: List<Policy> = [
  :numbered("phones", "id"),
  :refers("main", "phones"),
  :refers("backups", "phones"),
  :unit("home"),
  :unit("work"),
  :latest("work.at"),
  :refers("*.phone", "phones"),
  :set("alerts"),
  :refers("alerts", "phones"),
  :keyed("calls", ["phone"]),
  :keyed("orders", ["ref"]),
  :refers("*[].phone", "phones"),
]

const other_fields: List<Text> = ["main", "backups", "home", "work", "alerts", "calls", "orders"]

type Author { rng: random.Rng }

fn Author.phone(edit self) -> Int { 1 + @rng.below(7) }

fn Author.phones(edit self) -> List<Int> {
  Set.of(List.filled_by(@rng.below(3), _ => @phone())).keys()
}

// The JSON of a record that has a reference and one other field.
fn Author.record(edit self, phone: Int, name: Str) -> Text {
  "\{\"phone\":{phone},\"{name}\":\"{@rng.below(2)}\"}"
}

fn Author.value(edit self, name: Str) -> Value {
  Value.from_json(match name {
    "main" => "{@phone()}"
    "home" => @record(@phone(), "floor")
    "work" => @record(@phone(), "at")
    "calls" => "[{@phones().map(phone => @record(phone, "note")).join(",")}]"
    "orders" => if @rng.below(3) == 0 { "[]" } else { "[{@record(@phone(), "ref")}]" }
    else => "{@phones()}"
  })
}

// A list may lose some of its items, and keep the rest as they were.
fn Author.edited(edit self, original: Value, author: Str) -> Value {
  var fields = Map<Text, Value>()
  added = [2, 3].filter(_ => @rng.below(3) > 0).map(id => ",\{\"id\":{id},\"by\":\"{author}\"}")
  fields["phones"] = Value.from_json("[\{\"id\":1}{added.join("")}]")
  for name in other_fields {
    before = field(original, name) else panic("the original has every field")
    match @rng.below(8) {
      0 => {}
      1 | 2 | 3 => fields[name] = @value(name)
      4 if before is :list(all) => fields[name] = :list(all.filter(_ => @rng.below(2) == 0))
      else => fields[name] = before
    }
  }

  :record(fields)
}

fn numbers_in(version: Value?) -> List<Int> {
  match version {
    some(:number(number)) => [number.int() else panic("only whole numbers are drawn")]
    some(:list(all)) => all.flat_map(item => numbers_in(item))
    some(:record(fields)) => fields.values().flat_map(inner => numbers_in(inner))
    else => []
  }
}

fn with_numbers(tree: Value, replaced: Map<Int, Int>) -> Value {
  match tree {
    :number(number) if number.int() is some(n) and replaced.has(n) =>
      :number(Number.of_int(replaced[n]))
    :list(all) => :list(all.map(item => with_numbers(item, replaced)))
    :record(fields) =>
      :record(Map.of_pairs(fields.map((name, inner) => (name, with_numbers(inner, replaced)))))
    else => tree
  }
}

data Case { original: Value, ours: Value, theirs: Value }

fn Case.new(seed: u64) -> Case {
  var author = Author { rng: random.new(seed) }
  var fields = Map.of(other_fields, name => (name, author.value(name)))
  fields["phones"] = Value.from_json(`[{"id":1}]`)
  original = Value.record(fields)
  Case { original, ours: author.edited(original, "us"), theirs: author.edited(original, "them") }
}

fn Case.numbers(self) -> List<Int> {
  [@original, @ours, @theirs].flat_map(version => numbers_in(version))
}

// Takes one field of each version, of the result, and of the result with their old ids put back.
fn expect_no_loss(
  name: Str,
  original: Value?,
  ours: Value?,
  theirs: Value?,
  result: Value?,
  restored: Value?,
) {
  if name is ("alerts" | "calls") {
    (before, after) = (numbers_in(original), numbers_in(result))
    expect Set.of(after).size == after.size
    expect numbers_in(ours).all(phone => before.has(phone) or after.has(phone))
    expect numbers_in(theirs).all(phone => before.has(phone) or numbers_in(restored).has(phone))
    deleted =
      before.filter(phone => not (numbers_in(ours).has(phone) and numbers_in(theirs).has(phone)))
    expect not deleted.any(phone => numbers_in(restored).has(phone))
  } else if name is ("work" | "orders") {
    // A stamp may give way, and the orders may be combined.
    expect numbers_in(ours)
      .all(phone => numbers_in(original).has(phone) or numbers_in(result).has(phone))
    expect numbers_in(theirs)
      .all(phone => numbers_in(original).has(phone) or numbers_in(restored).has(phone))
  } else {
    expect ours == original or result == ours
    expect theirs == original or restored == theirs
  }
}

// Returns how many phones were renumbered.
fn expect_no_harm(case: Case) -> Int {
  Case { original, ours, theirs } = case
  merged = merge(original, ours, theirs, Policies.of(declared))
  old_ids = Map.of(merged.renumbered(), item => (item.new_id, item.old_id))
  result = merged.draft()
  restored = with_numbers(result, old_ids)
  for name in other_fields {
    if merged.conflicts().any(conflict => conflict.steps.first() == Step.field(name)) { continue }
    expect_no_loss(
      name,
      field(original, name),
      field(ours, name),
      field(theirs, name),
      field(result, name),
      field(restored, name),
    )
  }

  expect not case.numbers().any(number => old_ids.has(number))
  old_ids.size
}

test "renumbering does no harm, whatever stale references there are" (seed: u64) {
  _ = expect_no_harm(Case.new(seed))
}

test "nor does it in fixed cases, which renumber many phones" {
  expect List.filled_by(2000, seed => expect_no_harm(Case.new(u64(seed)))).sum() > 500
}

// The new id for each of theirs, by README.md's rules.
fn Case.new_ids(self) -> Map<Int, Int> {
  (our_ids, their_ids) = (numbers_in(field(@ours, "phones")), numbers_in(field(@theirs, "phones")))
  colliding = their_ids.filter(id => id != 1 and our_ids.has(id))
  keys_and_members = numbers_in(field(@original, "calls")) + numbers_in(field(@original, "alerts"))
  if colliding.any(id => keys_and_members.has(id)) { return Map() }
  free = List
    .filled_by(10, id => id)
    .filter(id => (our_ids + their_ids).all(used => used < id) and not @numbers().has(id))
  Map.of_pairs(List.filled_by(colliding.size, at => (colliding[at], free[at])))
}

test "a merge is as if they had saved their copy with the new ids, or else has none" (seed: u64) {
  case = Case.new(seed)
  policies = Policies.of(declared)
  merged = merge(case.original, case.ours, case.theirs, policies)
  expect Map.of(merged.renumbered(), item => (item.old_id, item.new_id)) == case.new_ids()
  expected = merge(case.original, case.ours, with_numbers(case.theirs, case.new_ids()), policies)
  expect merged.draft() == expected.draft() and merged.conflicts() == expected.conflicts()
}
