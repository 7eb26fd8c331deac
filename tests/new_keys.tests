// An item whose key was changed looks like one item deleted and another added.

import recordmerge { ConflictKind, Merge, Policy, Unsettled }
import ./helpers/merging { merge_json, open_paths, value }

// The original has one item, A1, with a count of 5.
fn merge_stock(our_items: Str, their_items: Str) -> Merge {
  merge_json(
    `{"stock": [{"sku": "A1", "count": 5}]}`,
    "\{\"stock\": [{our_items}]}",
    "\{\"stock\": [{their_items}]}",
    [:keyed("stock", ["sku"]), :tally("stock[].count"), :tally("stock[].bins.*")],
  )
}

test "a count isn't doubled when both sides give its item the same new key" {
  var merged = merge_stock(`{"sku": "B1", "count": 5}`, `{"sku": "B1", "count": 5}`)
  expect open_paths(merged) == [`stock[sku="B1"].count`]
  conflict = merged.conflicts()[0]
  expect conflict.kind == :both_changed and conflict.original is none
  expect conflict.ours == value("5") and conflict.theirs == value("5")
  expect merged.draft() == value(`{"stock": [{"sku": "B1"}]}`)
  expect merged.finish() fails Unsettled { .. }

  merged.settle(conflict.path, :ours)
  expect merged.finish() == value(`{"stock": [{"sku": "B1", "count": 5}]}`)
}

test "nor is a tally deeper in that item, and the rest of the item is merged" {
  var merged = merge_stock(
    `{"sku": "B1", "count": 4, "bins": {"north": 3, "south": 1}}`,
    `{"sku": "B1", "count": 5, "bins": {"north": 3}, "note": "x"}`,
  )

  expect open_paths(merged) == [`stock[sku="B1"].count`, `stock[sku="B1"].bins.north`]
  merged.settle(`stock[sku="B1"].count`, :ours)
  merged.settle(`stock[sku="B1"].bins.north`, :value(value("2")))
  expect merged.finish() == value(
    `{"stock": [{"sku": "B1", "count": 4, "bins": {"north": 2, "south": 1}, "note": "x"}]}`
  )
}

test "there, any two numbers are both changed, and only what isn't a number is a misfit" {
  (count, kind) = each(("1e999999999", ConflictKind.both_changed), (`"5"`, ConflictKind.misfit))
  merged = merge_stock(`{"sku": "B1", "count": 5}`, `{"sku": "B1", "count": ` + count + "}")
  expect merged.conflicts().map(conflict => conflict.kind) == [kind]
}

test "an item that both added still adds up, if just one side deleted another" {
  added = `{"sku": "B1", "count": 1}`
  expect merge_stock(`{"sku": "A1", "count": 5}, ` + added, added).finish()
    == value(`{"stock": [{"sku": "B1", "count": 2}]}`)
}

test "changing an item's key doesn't conflict with the other side's delete" {
  expect merge_stock(`{"sku": "B1", "count": 5}`, "").finish()
    == value(`{"stock": [{"sku": "B1", "count": 5}]}`)
}

test "a count is miscounted if its item's new key was already in the original" {
  renamed = `[{"id":2,"n":10}]`
  declared: List<Policy> = [:keyed("", ["id"]), :tally("[].n")]
  expect merge_json(`[{"id":1,"n":10},{"id":2,"n":1}]`, renamed, renamed, declared).finish()
    == value(`[{"id":2,"n":19}]`)
}

const order_lines: List<Policy> = [
  :keyed("orders", ["ref"]),
  :numbered("orders[].lines", "id"),
  :tally("orders[].lines[].qty"),
]

fn order(ref: Str, lines: Str) -> Text { "\{\"ref\":\"{ref}\",\"lines\":[{lines}]}" }

fn line(id: Int, qty: Int) -> Text { "\{\"id\":{id},\"qty\":{qty}}" }

fn with_orders(orders: [Text]) -> Text { "\{\"orders\":[{orders.join(",")}]}" }

test "an order's lines aren't doubled when both sides give it the same new key" {
  (our_qty, their_qty) = each((5, 5), (6, 7))
  ours = with_orders([order("B1", line(1, our_qty))])
  theirs = with_orders([order("B1", line(1, their_qty))])
  var merged = merge_json(with_orders([order("A1", line(1, 5))]), ours, theirs, order_lines)
  expect merged.conflicts().map(each => (each.path, each.kind, each.original))
    == [(`orders[ref="B1"].lines`, :misfit, none)]
  expect merged.renumbered().is_empty()
  merged.settle(`orders[ref="B1"].lines`, :ours)
  expect merged.finish() == value(ours)
}

test "an order that both added is renumbered if a side still has the old one" {
  old_order = order("A1", line(1, 5))
  merged = merge_json(
    with_orders([old_order]),
    with_orders([old_order, order("B1", line(1, 6))]),
    with_orders([order("B1", line(1, 7))]),
    order_lines,
  )

  expect merged.finish()
    == value(`{"orders":[{"ref":"B1","lines":[{"id":1,"qty":6},{"id":2,"qty":7}]}]}`)
}

test "nor are lines with no id doubled under a new key" {
  renamed = with_orders([order("B1", `{"qty":5}`)])
  merged = merge_json(with_orders([order("A1", `{"qty":5}`)]), renamed, renamed, order_lines)
  expect merged.conflicts().map(each => (each.path, each.kind, each.original))
    == [(`orders[ref="B1"].lines`, :misfit, none)]
}

test "there, lines are a misfit only if each side has one with no id" {
  original = with_orders([order("A1", "")])
  theirs = with_orders([order("B1", `{"qty":2}`)])
  with_id = merge_json(original, with_orders([order("B1", `{"id":1}`)]), theirs, order_lines)
  expect with_id.finish() == value(with_orders([order("B1", `{"id":1},{"qty":2}`)]))

  without = merge_json(original, with_orders([order("B1", `{"qty":1}`)]), theirs, order_lines)
  expect without.conflicts().map(each => (each.path, each.kind))
    == [(`orders[ref="B1"].lines`, :misfit)]
}
