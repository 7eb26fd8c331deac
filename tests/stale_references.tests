// A stale reference holds the id of a phone that was deleted earlier.

import recordmerge { ConflictKind, Merge, Policy }
import ./helpers/merging { merge_json, open_paths, renumbered_in, value }
import ./helpers/phones {
  expect_renumbered, merge_rest, numbered_phones, old_phones, our_phones, with_phones,
}

const declared: List<Policy> = [
  :refers("main", "phones"),
  :unit("h"),
  :refers("h.phone", "phones"),
  :keyed("calls", ["phone"]),
  :refers("calls[].phone", "phones"),
  :set("alerts"),
  :refers("alerts", "phones"),
]

test "a merge can leave a reference stale, with no conflict" {
  merged = merge_json(
    `{"phones":[{"id":1},{"id":2}],"main":1}`,
    `{"phones":[{"id":1}],"main":1}`,
    `{"phones":[{"id":1},{"id":2}],"main":2}`,
    [numbered_phones, :refers("main", "phones")],
  )

  expect merged.finish() == value(`{"phones":[{"id":1}],"main":2}`)
}

test "their choice of main phone isn't lost to the deleted phone that it used to be" {
  (ours, kind) = each(
    (`"main":1`, ConflictKind.both_changed),
    (`"main":2`, ConflictKind.both_changed),
    ("", ConflictKind.deleted_and_edited),
  )

  var merged = merge_rest(`"main":3`, ours, `"main":2`, declared)
  expect merged.conflicts().map(each => (each.path, each.kind, each.original, each.theirs))
    == [("main", kind, value("3"), value("4"))]
  merged.settle("main", :theirs)
  expect_renumbered(merged, 4, `"main":4`)
}

test "a new id skips just the numbers that references hold, in any version" {
  expect_renumbered(merge_rest(`"main":3`, `"main":3`, `"main":2`, declared), 4, `"main":4`)
  expect_renumbered(merge_rest(`"main":9`, `"main":9`, `"main":2`, declared), 3, `"main":3`)
  expect_renumbered(merge_rest(`"main":1`, `"main":3`, `"main":1`, declared), 4, `"main":3`)
  expect_renumbered(
    merge_rest(`"main":1`, `"main":1`, `"main":[4,3.0,6]`, declared),
    5,
    `"main":[4,3,6]`,
  )
}

test "it doesn't skip a text, a number that isn't declared or a reference to another list" {
  rest = `"main":"3","floor":3,"order":3`
  orders: List<Policy> = [:numbered("orders", "no"), :refers("order", "orders")]
  expect_renumbered(merge_rest(rest, rest, rest, declared + orders), 3, rest)
}

test "a list is a misfit if references hold the only ids that are left" {
  rest = `"main":999999999999999999`
  added = with_phones(`[{"id":2}]`, rest)
  merged = merge_json(
    with_phones(`[{"id":999999999999999998}]`, rest),
    added,
    added,
    declared + [numbered_phones],
  )
  expect merged.conflicts().map(each => (each.path, each.kind)) == [("phones", :misfit)]
}

test "a stale reference doesn't get a unit mixed" {
  merged = merge_rest(
    `"h":{"phone":3,"floor":1}`,
    `"h":{"phone":3,"floor":2}`,
    `"h":{"phone":2,"floor":1}`,
    declared,
  )

  expect merged.conflicts().map(each => (each.path, each.kind, each.theirs))
    == [("h", :both_changed, value(`{"phone":4,"floor":1}`))]
}

test "nor does it give two items one key" {
  stale = `"calls":[{"phone":3,"n":10}]`
  merged = merge_rest(stale, stale, `"calls":[{"phone":3,"n":10},{"phone":2,"n":1}]`, declared)
  expect_renumbered(merged, 4, `"calls":[{"phone":3,"n":10},{"phone":4,"n":1}]`)
}

// Settles the phones by ours.
fn expect_not_renumbered(take merged: Merge, rest: Str) {
  expect merged.conflicts().map(each => (each.path, each.kind)) == [("phones", :misfit)]
  expect merged.renumbered().is_empty()
  merged.settle("phones", :ours)
  expect merged.finish() == value(with_phones(our_phones, rest))
}

test "an item or a member that only we deleted doesn't come back under their new id" {
  (stale, ours) = each(
    (`"calls":[{"phone":2,"n":10}]`, `"calls":[]`),
    (`"alerts":[1,2]`, `"alerts":[1]`),
    (`"log":[{"day":7,"phone":2}]`, `"log":[]`),
  )

  log: List<Policy> = [:keyed("log", ["day", "phone"]), :refers("log[].phone", "phones")]
  expect_not_renumbered(merge_rest(stale, ours, stale, declared + log), ours)
}

test "such a key or member stops renumbering whoever changed it, and even in a unit" {
  stale = each(`"calls":[{"phone":2}]`, `"alerts":[2]`, `"h":{"alerts":[2]}`)
  in_unit: List<Policy> = [:set("h.alerts"), :refers("h.alerts", "phones")]
  expect_not_renumbered(merge_rest(stale, stale, stale, declared + in_unit), stale)
  expect_not_renumbered(merge_rest(stale, "", "", declared + in_unit), "")
}

test "then no other list is renumbered, and references to one id are merged as one item's" {
  merged = merge_rest(
    `"alerts":[2],"calls":[],"notes":[]`,
    `"alerts":[2],"calls":[{"phone":2,"n":1}],"notes":[{"no":1}]`,
    `"alerts":[2],"calls":[{"phone":2,"n":4}],"notes":[{"no":1}]`,
    declared + [:numbered("notes", "no"), :tally("calls[].n")],
  )

  expect merged.conflicts().map(each => (each.path, each.kind))
    == [("phones", :misfit), ("notes", :misfit)]
  expect merged.draft()
    == value(with_phones(old_phones, `"alerts":[2],"calls":[{"phone":2,"n":5}],"notes":[]`))
}

test "a plain reference to a colliding id doesn't stop renumbering" {
  (stale, ours, path, theirs) = each(
    (`"main":2`, `"main":1`, "main", "3"),
    (`"main":[1,2]`, `"main":[1]`, "main", "[1,3]"),
    (`"log":[{"day":7,"phone":2}]`, `"log":[]`, "log[day=7]", `{"day":7,"phone":3}`),
  )

  merged = merge_rest(
    stale,
    ours,
    stale,
    declared + [:keyed("log", ["day"]), :refers("log[].phone", "phones")],
  )
  expect merged.conflicts().map(each => (each.path, each.theirs)) == [(path, value(theirs))]
  expect renumbered_in(merged) == ["phones: 2 to 3"]
}

test "nor does a member that refers to another list" {
  rest = `"late":[2]`
  late: List<Policy> = [:numbered("orders", "no"), :set("late"), :refers("late", "orders")]
  expect_renumbered(merge_rest(rest, rest, rest, declared + late), 3, rest)
}

// These reach the references in lists by a wildcard.
const everywhere: List<Policy> = [
  :set("alerts"),
  :keyed("calls", ["phone"]),
  :numbered("orders", "no"),
  :refers("alerts", "phones"),
  :refers("home.phone", "phones"),
  :refers("*[].phone", "phones"),
]

// In each case, the original has a stale reference to a phone 3 that was deleted before it.
test "renumbering never hides an edit of a deleted record" {
  (original, ours, theirs, path) = each(
    (`"home":{"phone":3}`, `"a":0`, `"home":{"phone":2}`, "home"),
    (
      `"orders":[{"no":1,"phone":3}]`,
      `"orders":[]`,
      `"orders":[{"no":1,"phone":2}]`,
      "orders[no=1]",
    ),
    (
      `"calls":[{"phone":3}]`,
      `"calls":[{"phone":3,"n":1}]`,
      `"calls":[{"phone":2}]`,
      "calls[phone=3]",
    ),
  )

  merged = merge_rest(original, ours, theirs, everywhere)
  expect merged.conflicts().map(each => (each.path, each.kind)) == [(path, :deleted_and_edited)]
  expect renumbered_in(merged) == ["phones: 2 to 4"]
}

test "nor does it lose an addition" {
  (original, ours, theirs, expected) = each(
    (`"calls":[{"phone":3}]`, `"calls":[]`, `"calls":[{"phone":2}]`, `"calls":[{"phone":4}]`),
    (`"alerts":[3]`, `"alerts":[]`, `"alerts":[3,2]`, `"alerts":[4]`),
  )

  expect_renumbered(merge_rest(original, ours, theirs, everywhere), 4, expected)
}

test "their edit of an item that we deleted is reported, though its key is a colliding id" {
  merged =
    merge_rest(`"calls":[{"phone":2}]`, `"calls":[]`, `"calls":[{"phone":2,"n":1}]`, everywhere)
  expect open_paths(merged) == ["phones", "calls[phone=2]"] and merged.renumbered().is_empty()
  expect merged.conflicts()[0].kind == :misfit
}

test "a stale reference to an id that doesn't collide doesn't stop renumbering" {
  merged = merge_rest(
    `"home":{"phone":3},"alerts":[3],"orders":[{"no":1,"phone":3}]`,
    `"home":{"phone":3,"floor":1},"alerts":[3,2],"orders":[]`,
    `"home":{"phone":2},"alerts":[3,2],"orders":[{"no":1,"phone":3}]`,
    everywhere,
  )

  expect_renumbered(merged, 4, `"home":{"phone":4,"floor":1},"alerts":[3,2,4],"orders":[]`)
}

test "renumbering never makes their edit of a unit pass for only a new stamp" {
  unit = each(Policy.unit("home"), Policy.together("home", ["phone", "at"]))
  merged = merge_rest(
    `"home":{"phone":3,"at":1}`,
    `"home":{"phone":1,"at":3}`,
    `"home":{"phone":2,"at":2}`,
    [unit, :refers("home.phone", "phones"), :latest("home.at")],
  )

  expect merged.conflicts().map(each => each.kind) == [:both_changed]
  expect renumbered_in(merged) == ["phones: 2 to 4"]
}
