import recordmerge { BadPolicy, Merge, Policies, Policy }
import ./helpers/merging { expect_refusal, merge_json, open_paths, renumbered_in, value }

const old_phones = `{"phones":[{"id":1,"tel":"a"}],`
const our_phones = `{"phones":[{"id":1,"tel":"a"},{"id":2,"tel":"b"}],`
const their_phones = `{"phones":[{"id":1,"tel":"a"},{"id":2,"ext":"9"}],`
const phones: Policy = :numbered("phones", "id")
const main_phone: Policy = :refers("main", "phones")

// Takes each version's other fields. Both sides have added a phone 2.
fn merge_rest(original: Str, ours: Str, theirs: Str, more: List<Policy>) -> Merge {
  merge_json(
    old_phones + original + "}",
    our_phones + ours + "}",
    their_phones + theirs + "}",
    more + [phones],
  )
}

fn expect_rest(merged: Merge, rest: Str, new_id: Int = 3) {
  merged_phones =
    `{"phones":[{"id":1,"tel":"a"},{"id":2,"tel":"b"},{"id":` + "{new_id}" + `,"ext":"9"}],`
  expect merged.finish() == value(merged_phones + rest + "}")
  expect renumbered_in(merged) == ["phones: 2 to {new_id}"]
}

test "a conflict shows the new id, and a value that settles it isn't renumbered" {
  var merged = merge_rest(`"main":1`, `"main":2`, `"main":2`, [main_phone])
  expect merged.conflicts().map(each => (each.kind, "{each}"))
    == [(:both_changed, "main: was 1, ours is 2, theirs is 3")]
  merged.settle("main", :theirs)
  expect_rest(merged, `"main":3`)
  merged.settle("main", :value(value("2")))
  expect_rest(merged, `"main":2`)
}

test "a reference that only they changed follows, and anything else there is left alone" {
  (theirs, expected) = each(
    ("2", "3"),
    ("2.0", "3"),
    (`"2"`, `"2"`),
    (`{"id":2}`, `{"id":2}`),
    (`[2,"2",[2],null,2.5,1,2,70]`, `[3,"2",[2],null,2.5,1,3,70]`),
  )

  expect_rest(
    merge_rest(`"main":1`, `"main":1`, `"main":` + theirs, [main_phone]),
    `"main":` + expected,
  )
}

test "references follow in a set, a key and a unit" {
  merged = merge_rest(
    `"alerts":[1],"calls":[],"delivery":{"phone":1,"floor":1}`,
    `"alerts":[1,2],"calls":[{"phone":2,"count":1}],"delivery":{"phone":1,"floor":1}`,
    `"alerts":[1,2],"calls":[{"phone":2,"count":4}],"delivery":{"phone":2,"floor":2}`,
    [
      :set("alerts"),
      :keyed("calls", ["phone"]),
      :tally("calls[].count"),
      :unit("delivery"),
      :refers("alerts", "phones"),
      :refers("calls[].phone", "phones"),
      :refers("delivery.phone", "phones"),
    ],
  )

  expect_rest(
    merged,
    `"alerts":[1,2,3],"calls":[{"phone":2,"count":1},{"phone":3,"count":4}],`
      + `"delivery":{"phone":3,"floor":2}`,
  )
}

test "nothing follows a list that's in a group" {
  var merged =
    merge_rest(`"main":1`, `"main":2`, `"main":2`, [main_phone, :together("", ["phones", "main"])])
  expect open_paths(merged) == ["(phones,main)"] and merged.renumbered().is_empty()
  merged.settle("(phones,main)", :theirs)
  expect merged.finish() == value(their_phones + `"main":2}`)
}

test "items whose keys differ once they've followed don't have their own lists renumbered" {
  calls = `"calls":[{"phone":2,"notes":[{"n":1}]}]`
  merged = merge_rest(`"calls":[]`, calls, calls, [
    :keyed("calls", ["phone"]),
    :refers("calls[].phone", "phones"),
    :numbered("calls[].notes", "n"),
  ])

  expect_rest(merged, `"calls":[{"phone":2,"notes":[{"n":1}]},{"phone":3,"notes":[{"n":1}]}]`)
}

test "references follow in a misfit, but not its own ids or the items of a list that isn't keyed" {
  var merged = merge_rest(
    `"orders":[]`,
    `"orders":[7]`,
    `"orders":[{"no":2,"phone":2}],"log":[{"phone":2}]`,
    [:numbered("orders", "no"), :refers("*[].*", "phones")],
  )

  merged.settle("orders", :theirs)
  expect_rest(merged, `"orders":[{"no":2,"phone":3}],"log":[{"phone":2}]`)
}

test "a list can refer to itself, even at the root" {
  added = `[{"id":1,"next":2},{"id":2,"next":2},{"next":2}]`
  merged = merge_json(`[{"id":1}]`, `[{"id":1},{"id":2}]`, added, [
    :refers("[].*", ""),
    :numbered("", "id"),
  ])
  expect merged.finish() == value(`[{"id":1,"next":3},{"id":2},{"id":3,"next":3},{"next":3}]`)
}

test "a reference has to name a numbered list's own path, with no * or []" {
  lines: List<Policy> = [:numbered("orders", "no"), :numbered("orders[].lines", "n")]
  expect_refusal([main_phone], :not_numbered)
  expect_refusal([main_phone, :keyed("phones", ["id"])], :not_numbered)
  expect_refusal([main_phone, :numbered("*.phones", "id")], :not_numbered)
  expect_refusal([:refers("main", each("a.*", "a.b")), :numbered("a.*", "id")], :not_numbered)
  expect_refusal(lines + [:refers("main", "orders[].lines")], :not_numbered)
  expect_refusal([phones, :refers("orders[].phone", "phones")], :not_keyed)
  expect_refusal([phones, :refers("phones.next", "phones")], :not_a_record)
  expect Policies.of([:refers("main", "a..b")]) fails BadPolicy {
    path: "main(a..b)",
    problem: :malformed_path,
  }

  _ = Policies.of([main_phone, :refers("main", `"phones"`), :unit("main"), phones])
}

test "a reference clashes with a tally, a keyed list, or a reference to another list" {
  other = each(
    Policy.tally("main"),
    Policy.keyed("main", ["id"]),
    Policy.numbered("main", "id"),
    Policy.refers("main", "orders"),
  )
  expect_refusal([phones, :numbered("orders", "no"), main_phone, other], :clash)
}

// In each case, the original has a stale reference to a phone 3 that was deleted before it.
test "renumbering never hides an edit of a deleted record" {
  (original, ours, theirs, path) = each(
    (`"home":{"phone":3}`, `"a":0`, `"home":{"phone":2}`, "home"),
    (
      `"orders":[{"no":1,"phone":3}]`,
      `"orders":[]`,
      `"orders":[{"no":1,"phone":2}]`,
      "orders[no=1]",
    ),
    (
      `"calls":[{"phone":3}]`,
      `"calls":[{"phone":3,"n":1}]`,
      `"calls":[{"phone":2}]`,
      "calls[phone=3]",
    ),
  )

  merged = merge_rest(original, ours, theirs, everywhere)
  expect merged.conflicts().map(each => (each.path, each.kind)) == [(path, :deleted_and_edited)]
  expect renumbered_in(merged) == ["phones: 2 to 4"]
}

test "nor does it lose an addition" {
  (original, ours, theirs, expected) = each(
    (`"calls":[{"phone":3}]`, `"calls":[]`, `"calls":[{"phone":2}]`, `"calls":[{"phone":4}]`),
    (`"alerts":[3]`, `"alerts":[]`, `"alerts":[3,2]`, `"alerts":[4]`),
  )

  expect_rest(merge_rest(original, ours, theirs, everywhere), expected, new_id: 4)
}

test "their edit of an item that we deleted is reported, though its key is a colliding id" {
  merged =
    merge_rest(`"calls":[{"phone":2}]`, `"calls":[]`, `"calls":[{"phone":2,"n":1}]`, everywhere)
  expect open_paths(merged) == ["phones", "calls[phone=2]"] and merged.renumbered().is_empty()
  expect merged.conflicts()[0].kind == :misfit
}

test "a stale reference to an id that doesn't collide doesn't stop renumbering" {
  merged = merge_rest(
    `"home":{"phone":3},"alerts":[3],"orders":[{"no":1,"phone":3}]`,
    `"home":{"phone":3,"floor":1},"alerts":[3,2],"orders":[]`,
    `"home":{"phone":2},"alerts":[3,2],"orders":[{"no":1,"phone":3}]`,
    everywhere,
  )

  expect_rest(merged, `"home":{"phone":4,"floor":1},"alerts":[3,2,4],"orders":[]`, new_id: 4)
}

const everywhere: List<Policy> = [
  :set("alerts"),
  :keyed("calls", ["phone"]),
  :numbered("orders", "no"),
  :refers("alerts", "phones"),
  :refers("home.phone", "phones"),
  :refers("*[].phone", "phones"),
]

test "renumbering never makes their edit of a unit pass for only a new stamp" {
  unit = each(Policy.unit("home"), Policy.together("home", ["phone", "at"]))
  merged = merge_rest(
    `"home":{"phone":3,"at":1}`,
    `"home":{"phone":1,"at":3}`,
    `"home":{"phone":2,"at":2}`,
    [unit, :refers("home.phone", "phones"), :latest("home.at")],
  )

  expect merged.conflicts().map(each => each.kind) == [:both_changed]
  expect renumbered_in(merged) == ["phones: 2 to 4"]
}

test "a stamped unit is compared once its references have followed" {
  policies: List<Policy> = [:unit("home"), :refers("home.phone", "phones"), :latest("home.at")]
  (original, theirs) = (`"home":{"phone":1,"at":1}`, `"home":{"phone":2,"at":3}`)
  restamped = merge_rest(original, `"home":{"phone":1,"at":2}`, theirs, policies)
  expect_rest(restamped, `"home":{"phone":3,"at":3}`)
  expect open_paths(merge_rest(original, `"home":{"phone":2,"at":2}`, theirs, policies)) == ["home"]
}
