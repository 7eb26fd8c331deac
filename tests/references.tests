import recordmerge { BadPolicy, Policies, Policy }
import ./helpers/merging { expect_refusal, merge_json, open_paths, renumbered_in, value }
import ./helpers/phones {
  expect_renumbered, merge_rest, numbered_phones, their_phones, with_phones,
}

const main_phone: Policy = :refers("main", "phones")

test "a conflict shows the new id, and a value that settles it isn't renumbered" {
  var merged = merge_rest(`"main":1`, `"main":2`, `"main":2`, [main_phone])
  expect merged.conflicts().map(each => (each.kind, "{each}"))
    == [(:both_changed, "main: was 1, ours is 2, theirs is 3")]
  merged.settle("main", :theirs)
  expect_renumbered(merged, 3, `"main":3`)
  merged.settle("main", :value(value("2")))
  expect_renumbered(merged, 3, `"main":2`)
}

test "a reference that only they changed follows, and anything else there is left alone" {
  (theirs, expected) = each(
    ("2", "3"),
    ("2.0", "3"),
    (`"2"`, `"2"`),
    (`{"id":2}`, `{"id":2}`),
    (`[2,"2",[2],null,2.5,1,2,70]`, `[3,"2",[2],null,2.5,1,3,70]`),
  )

  merged = merge_rest(`"main":1`, `"main":1`, `"main":` + theirs, [main_phone])
  expect_renumbered(merged, 3, `"main":` + expected)
}

test "references follow in a set, a key and a unit" {
  merged = merge_rest(
    `"alerts":[1],"calls":[],"delivery":{"phone":1,"floor":1}`,
    `"alerts":[1,2],"calls":[{"phone":2,"count":1}],"delivery":{"phone":1,"floor":1}`,
    `"alerts":[1,2],"calls":[{"phone":2,"count":4}],"delivery":{"phone":2,"floor":2}`,
    [
      :set("alerts"),
      :keyed("calls", ["phone"]),
      :tally("calls[].count"),
      :unit("delivery"),
      :refers("alerts", "phones"),
      :refers("calls[].phone", "phones"),
      :refers("delivery.phone", "phones"),
    ],
  )

  expect_renumbered(
    merged,
    3,
    `"alerts":[1,2,3],"calls":[{"phone":2,"count":1},{"phone":3,"count":4}],`
      + `"delivery":{"phone":3,"floor":2}`,
  )
}

test "nothing follows a list that's in a group" {
  var merged =
    merge_rest(`"main":1`, `"main":2`, `"main":2`, [main_phone, :together("", ["phones", "main"])])
  expect open_paths(merged) == ["(phones,main)"] and merged.renumbered().is_empty()
  merged.settle("(phones,main)", :theirs)
  expect merged.finish() == value(with_phones(their_phones, `"main":2`))
}

test "items whose keys differ once they've followed don't have their own lists renumbered" {
  calls = `"calls":[{"phone":2,"notes":[{"n":1}]}]`
  merged = merge_rest(`"calls":[]`, calls, calls, [
    :keyed("calls", ["phone"]),
    :refers("calls[].phone", "phones"),
    :numbered("calls[].notes", "n"),
  ])

  expect_renumbered(
    merged,
    3,
    `"calls":[{"phone":2,"notes":[{"n":1}]},{"phone":3,"notes":[{"n":1}]}]`,
  )
}

test "references follow in a misfit, but not its own ids or the items of a list that isn't keyed" {
  var merged = merge_rest(
    `"orders":[]`,
    `"orders":[7]`,
    `"orders":[{"no":2,"phone":2}],"log":[{"phone":2}]`,
    [:numbered("orders", "no"), :refers("*[].*", "phones")],
  )

  merged.settle("orders", :theirs)
  expect_renumbered(merged, 3, `"orders":[{"no":2,"phone":3}],"log":[{"phone":2}]`)
}

test "a keyed item's key follows, but a numbered item's own id doesn't" {
  (details, expected) = each(
    (Policy.keyed("details", ["id"]), `"details":[{"id":3}]`),
    (Policy.numbered("details", "id"), `"details":[{"id":2}]`),
  )

  merged = merge_json(
    `{"phones":[{"id":1}],"details":[]}`,
    `{"phones":[{"id":1},{"id":2}],"details":[]}`,
    `{"phones":[{"id":1},{"id":2}],"details":[{"id":2}]}`,
    [numbered_phones, details, :refers("details[].id", "phones")],
  )

  expect merged.finish() == value(with_phones(`[{"id":1},{"id":2},{"id":3}]`, expected))
  expect renumbered_in(merged) == ["phones: 2 to 3"]
}

test "a list can refer to itself, even at the root" {
  added = `[{"id":1,"next":2},{"id":2,"next":2},{"next":2}]`
  merged = merge_json(`[{"id":1}]`, `[{"id":1},{"id":2}]`, added, [
    :refers("[].*", ""),
    :numbered("", "id"),
  ])
  expect merged.finish() == value(`[{"id":1,"next":3},{"id":2},{"id":3,"next":3},{"next":3}]`)
}

test "a reference has to name a numbered list's own path, with no * or []" {
  lines: List<Policy> = [:numbered("orders", "no"), :numbered("orders[].lines", "n")]
  expect_refusal([main_phone], :not_numbered)
  expect_refusal([main_phone, :keyed("phones", ["id"])], :not_numbered)
  expect_refusal([main_phone, :numbered("*.phones", "id")], :not_numbered)
  expect_refusal([:refers("main", each("a.*", "a.b")), :numbered("a.*", "id")], :not_numbered)
  expect_refusal(lines + [:refers("main", "orders[].lines")], :not_numbered)
  expect_refusal([numbered_phones, :refers("orders[].phone", "phones")], :not_keyed)
  expect_refusal([numbered_phones, :refers("phones.next", "phones")], :not_a_record)
  expect Policies.of([:refers("main", "a..b")]) fails BadPolicy {
    path: "main(a..b)",
    problem: :malformed_path,
  }

  _ = Policies.of([main_phone, :refers("main", `"phones"`), :unit("main"), numbered_phones])
}

test "a reference clashes with a tally, a keyed list, or a reference to another list" {
  other = each(
    Policy.tally("main"),
    Policy.keyed("main", ["id"]),
    Policy.numbered("main", "id"),
    Policy.refers("main", "orders"),
  )
  expect_refusal([numbered_phones, :numbered("orders", "no"), main_phone, other], :clash)
}

test "a stamped unit is compared once its references have followed" {
  policies: List<Policy> = [:unit("home"), :refers("home.phone", "phones"), :latest("home.at")]
  (original, theirs) = (`"home":{"phone":1,"at":1}`, `"home":{"phone":2,"at":3}`)
  restamped = merge_rest(original, `"home":{"phone":1,"at":2}`, theirs, policies)
  expect_renumbered(restamped, 3, `"home":{"phone":3,"at":3}`)
  expect open_paths(merge_rest(original, `"home":{"phone":2,"at":2}`, theirs, policies)) == ["home"]
}
