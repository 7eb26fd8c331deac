// A stale reference holds the id of a phone that was deleted earlier.

import recordmerge { ConflictKind, Merge, Policy }
import ./helpers/merging { merge_json, renumbered_in, value }

const declared: List<Policy> = [
  :numbered("phones", "id"),
  :refers("main", "phones"),
  :unit("h"),
  :refers("h.phone", "phones"),
  :keyed("calls", ["phone"]),
  :refers("calls[].phone", "phones"),
  :set("alerts"),
  :refers("alerts", "phones"),
]

const our_phones = `{"id":1},{"id":2,"tel":"b"}`

fn profile(phones: Str, rest: Str) -> Text {
  "\{\"phones\":[{phones}]{if rest.is_empty() { "" } else { "," }}{rest}}"
}

// Takes each version's other fields. Both sides have added a phone 2.
fn merge_rest(original: Str, ours: Str, theirs: Str, more: List<Policy> = []) -> Merge {
  merge_json(
    profile(`{"id":1}`, original),
    profile(our_phones, ours),
    profile(`{"id":1},{"id":2,"tel":"c"}`, theirs),
    more + declared,
  )
}

fn expect_renumbered(merged: Merge, new_id: Int, rest: Str) {
  expect renumbered_in(merged) == ["phones: 2 to {new_id}"]
  expect merged.finish() == value(profile("{our_phones},\{\"id\":{new_id},\"tel\":\"c\"}", rest))
}

test "their choice of main phone isn't lost to the deleted phone that it used to be" {
  (ours, kind) = each(
    (`"main":1`, ConflictKind.both_changed),
    (`"main":2`, ConflictKind.both_changed),
    ("", ConflictKind.deleted_and_edited),
  )

  var merged = merge_rest(`"main":3`, ours, `"main":2`)
  expect merged.conflicts().map(each => (each.path, each.kind, each.original, each.theirs))
    == [("main", kind, value("3"), value("4"))]
  merged.settle("main", :theirs)
  expect_renumbered(merged, 4, `"main":4`)
}

test "a new id skips just the numbers that references hold, in any version" {
  expect_renumbered(merge_rest(`"main":3`, `"main":3`, `"main":2`), 4, `"main":4`)
  expect_renumbered(merge_rest(`"main":9`, `"main":9`, `"main":2`), 3, `"main":3`)
  expect_renumbered(merge_rest(`"main":1`, `"main":3`, `"main":1`), 4, `"main":3`)
  expect_renumbered(merge_rest(`"main":1`, `"main":1`, `"main":[4,3.0,6]`), 5, `"main":[4,3,6]`)
}

test "it doesn't skip a text, a number that isn't declared or a reference to another list" {
  rest = `"main":"3","floor":3,"order":3`
  orders: List<Policy> = [:numbered("orders", "no"), :refers("order", "orders")]
  expect_renumbered(merge_rest(rest, rest, rest, orders), 3, rest)
}

test "a list is a misfit if references hold the only ids that are left" {
  rest = `"main":999999999999999999`
  added = profile(`{"id":2}`, rest)
  merged = merge_json(profile(`{"id":999999999999999998}`, rest), added, added, declared)
  expect merged.conflicts().map(each => (each.path, each.kind)) == [("phones", :misfit)]
}

test "a stale reference doesn't get a unit mixed" {
  merged = merge_rest(
    `"h":{"phone":3,"floor":1}`,
    `"h":{"phone":3,"floor":2}`,
    `"h":{"phone":2,"floor":1}`,
  )

  expect merged.conflicts().map(each => (each.path, each.kind, each.theirs))
    == [("h", :both_changed, value(`{"phone":4,"floor":1}`))]
}

test "nor does it give two items one key" {
  stale = `"calls":[{"phone":3,"n":10}]`
  merged = merge_rest(stale, stale, `"calls":[{"phone":3,"n":10},{"phone":2,"n":1}]`)
  expect_renumbered(merged, 4, `"calls":[{"phone":3,"n":10},{"phone":4,"n":1}]`)
}

// Settles the phones by ours.
fn expect_not_renumbered(take merged: Merge, rest: Str) {
  expect merged.conflicts().map(each => (each.path, each.kind)) == [("phones", :misfit)]
  expect merged.renumbered().is_empty()
  merged.settle("phones", :ours)
  expect merged.finish() == value(profile(our_phones, rest))
}

test "an item or a member that only we deleted doesn't come back under their new id" {
  (stale, ours) = each(
    (`"calls":[{"phone":2,"n":10}]`, `"calls":[]`),
    (`"alerts":[1,2]`, `"alerts":[1]`),
    (`"log":[{"day":7,"phone":2}]`, `"log":[]`),
  )

  log: List<Policy> = [:keyed("log", ["day", "phone"]), :refers("log[].phone", "phones")]
  expect_not_renumbered(merge_rest(stale, ours, stale, log), ours)
}

test "such a key or member stops renumbering whoever changed it, and even in a unit" {
  stale = each(`"calls":[{"phone":2}]`, `"alerts":[2]`, `"h":{"alerts":[2]}`)
  in_unit: List<Policy> = [:set("h.alerts"), :refers("h.alerts", "phones")]
  expect_not_renumbered(merge_rest(stale, stale, stale, in_unit), stale)
  expect_not_renumbered(merge_rest(stale, "", "", in_unit), "")
}

test "then no other list is renumbered, and references to one id are merged as one item's" {
  merged = merge_rest(
    `"alerts":[2],"calls":[],"notes":[]`,
    `"alerts":[2],"calls":[{"phone":2,"n":1}],"notes":[{"no":1}]`,
    `"alerts":[2],"calls":[{"phone":2,"n":4}],"notes":[{"no":1}]`,
    [:numbered("notes", "no"), :tally("calls[].n")],
  )

  expect merged.conflicts().map(each => (each.path, each.kind))
    == [("phones", :misfit), ("notes", :misfit)]
  expect merged.draft()
    == value(profile(`{"id":1}`, `"alerts":[2],"calls":[{"phone":2,"n":5}],"notes":[]`))
}

test "a plain reference to a colliding id doesn't stop renumbering" {
  (stale, ours, path, theirs) = each(
    (`"main":2`, `"main":1`, "main", "3"),
    (`"main":[1,2]`, `"main":[1]`, "main", "[1,3]"),
    (`"log":[{"day":7,"phone":2}]`, `"log":[]`, "log[day=7]", `{"day":7,"phone":3}`),
  )

  merged =
    merge_rest(stale, ours, stale, [:keyed("log", ["day"]), :refers("log[].phone", "phones")])
  expect merged.conflicts().map(each => (each.path, each.theirs)) == [(path, value(theirs))]
  expect renumbered_in(merged) == ["phones: 2 to 3"]
}

test "nor does a member that refers to another list" {
  rest = `"late":[2]`
  late: List<Policy> = [:numbered("orders", "no"), :set("late"), :refers("late", "orders")]
  expect_renumbered(merge_rest(rest, rest, rest, late), 3, rest)
}
