import recordmerge { Merge, Policy, PolicyProblem }
import ./helpers/merging { expect_refusal, merge_json, open_paths, renumbered_in, value }
import ./helpers/phones { numbered_phones, with_phones }

fn merge_phones(original: Str, ours: Str, theirs: Str, more: List<Policy> = []) -> Merge {
  declared = more + [numbered_phones]
  merge_json(with_phones(original), with_phones(ours), with_phones(theirs), declared)
}

fn expect_phones(merged: Merge, phones: Str) {
  expect merged.finish() == value(with_phones(phones))
}

fn expect_misfit(original: Str, ours: Str, theirs: Str) {
  merged = merge_phones(original, ours, theirs)
  expect merged.conflicts().map(each => (each.path, each.kind, each.theirs))
    == [("phones", :misfit, value(theirs))]
  expect merged.renumbered().is_empty()
}

test "the original's items are merged as in a keyed list" {
  var merged = merge_phones(
    `[{"id": 0, "calls": 1}, {"id": 1}, {"id": 2}]`,
    `[{"id": 1}, {"id": 0, "calls": 2}, {"id": 999999999999999999}]`,
    `[{"id": 0, "calls": 4}, {"id": 1.0}, {"id": 2, "calls": 1}, {"id": 1e2}]`,
    [:tally("phones[].*")],
  )

  expect open_paths(merged) == ["phones[id=2]"]
  merged.settle("phones[id=2]", :ours)
  expect_phones(merged, `[{"id":1},{"id":0,"calls":5},{"id":999999999999999999},{"id":100}]`)
}

test "an id of another sort, a repeated id or an item that isn't a record is a misfit" {
  bad_ids = [`"x"`, `"2"`, "1.5", "-1", "1", "true", "[2]", `{}`, "1e18", "1e19", "1e999999999"]
  for item in bad_ids.map(id => "\{\"id\": {id}}") + ["2", "null", "[]"] {
    bad = "[{item}, \{\"id\": 1}]"
    expect_misfit(bad, `[{"id": 5}]`, `[{"id": 6}]`)
    expect_misfit(`[{"id": 1}]`, bad, `[{"id": 6}]`)
    expect_misfit(`[{"id": 1}]`, `[{"id": 5}]`, bad)
    expect_phones(merge_phones(`[{"id": 1}]`, `[{"id": 1}]`, bad), bad)
  }
}

test "a new item with no id is kept as it is" {
  original = `[{"id":1,"tel":"a"}]`
  ours = `[{"id":1,"tel":"a"},{"id":null,"tel":"b"},{"id":null,"tel":"c"}]`
  merged = merge_phones(original, ours, `[{"tel":"d"},{"id":1,"tel":"z"}]`)
  expect_phones(
    merged,
    `[{"tel":"d"},{"id":1,"tel":"z"},{"id":null,"tel":"b"},{"id":null,"tel":"c"}]`,
  )
  expect merged.renumbered().is_empty()
  for id in [`"x"`, "1.5", "-1", "1"] {
    expect_misfit(original, ours, `[{"id":` + id + `,"tel":"d"},{"id":1,"tel":"z"}]`)
  }
}

test "equal items with no id are all kept, each where its side put it" {
  merged =
    merge_phones(`[{"id":1},{"id":2}]`, `[{"id":1},{},{},{"id":2}]`, `[{"id":2},{"id":1},{}]`)
  expect_phones(merged, `[{"id":2},{"id":1},{},{},{}]`)
}

test "an item with no id follows its neighbor however an order is settled" {
  var merged = merge_phones(
    `[{"id":1},{"id":2},{"id":3}]`,
    `[{"id":2},{"tel":"a"},{"id":1},{"id":3}]`,
    `[{"id":1},{"id":3},{"tel":"b"},{"id":2}]`,
  )

  expect merged.conflicts().map(each => (each.kind, each.ours))
    == [(:order, value(`[{"id":2},{"id":1},{"id":3}]`))]
  merged.settle("phones", :ours)
  expect_phones(merged, `[{"id":2},{"tel":"a"},{"id":1},{"id":3},{"tel":"b"}]`)
  merged.settle("phones", :theirs)
  expect_phones(merged, `[{"id":1},{"id":3},{"tel":"b"},{"id":2},{"tel":"a"}]`)
}

test "an original item with no id is a misfit" {
  expect_misfit(each(`[{}]`, `[{"id": null}]`), `[{"id": 1}]`, `[{"id": 2}]`)
}

test "two new items with one id are never fused, even if they're equal" {
  rest = each(`"ext":"9"}]`, `"tel":"b"}]`)
  merged = merge_phones(
    `[{"id":1,"tel":"a"}]`,
    `[{"id":1,"tel":"a"},{"id":2,"tel":"b"}]`,
    `[{"id":1,"tel":"a"},{"id":2,` + rest,
  )

  expect_phones(merged, `[{"id":1,"tel":"a"},{"id":2,"tel":"b"},{"id":3,` + rest)
  expect renumbered_in(merged) == ["phones: 2 to 3"]
}

test "an old item that both sides gave the same new id is there twice" {
  changed = `[{"id":7,"tel":"a"}]`
  merged = merge_phones(`[{"id":1,"tel":"a"}]`, changed, changed)
  expect_phones(merged, `[{"id":7,"tel":"a"},{"id":8,"tel":"a"}]`)
  expect renumbered_in(merged) == ["phones: 7 to 8"]
}

test "new ids count up in their order, from above the largest in any version" {
  merged = merge_phones(
    `[{"id":1},{"id":9}]`,
    `[{"id":1},{"id":2,"tel":"a"},{"id":3,"tel":"b"}]`,
    `[{"id":1},{"id":3,"tel":"c"},{"id":4,"tel":"d"},{"id":2,"tel":"e"}]`,
  )

  expect_phones(
    merged,
    `[{"id":1},{"id":2,"tel":"a"},{"id":3,"tel":"b"},`
      + `{"id":10,"tel":"c"},{"id":4,"tel":"d"},{"id":11,"tel":"e"}]`,
  )
  expect renumbered_in(merged) == ["phones: 3 to 10", "phones: 2 to 11"]
}

test "the last id can be given out, and a list that needs more is a misfit" {
  original = `[{"id":999999999999999998}]`
  merged = merge_phones(original, `[{"id":1}]`, `[{"id":1}]`)
  expect_phones(merged, `[{"id":1},{"id":999999999999999999}]`)
  expect_misfit(original, `[{"id":1},{"id":2}]`, `[{"id":1},{"id":2}]`)
}

test "a list inside an old item is renumbered, and one inside a new item isn't" {
  merged = merge_json(
    `{"orders":[{"no":1,"lines":[{"n":1,"qty":5}]}]}`,
    `{"orders":[{"no":1,"lines":[{"n":1,"qty":6},{"n":2,"qty":1}]},`
      + `{"no":2,"lines":[{"n":1,"qty":3}]}]}`,
    `{"orders":[{"no":1,"lines":[{"n":1,"qty":7},{"n":2,"qty":1}]},`
      + `{"no":2,"lines":[{"n":1,"qty":4}]}]}`,
    [:numbered("orders", "no"), :numbered("orders[].lines", "n"), :tally("orders[].lines[].qty")],
  )

  expect merged.finish() == value(
    `{"orders":[{"no":1,"lines":[{"n":1,"qty":8},{"n":2,"qty":1},{"n":3,"qty":1}]},`
      + `{"no":2,"lines":[{"n":1,"qty":3}]},{"no":3,"lines":[{"n":1,"qty":4}]}]}`
  )
  expect renumbered_in(merged) == ["orders: 2 to 3", "orders[no=1].lines: 2 to 3"]
}

test "lists that are in no item are listed first, and the rest in the order of their copy" {
  lists = `{"a":[{"k":1,"b":[{"n":1,"c":[]}],"d":[]}],"e":[]}`
  added = `{"a":[{"k":1,"b":[{"n":1,"c":[{"n":1}]},{"n":2}],"d":[{"n":1}]}],"e":[{"n":1}]}`
  numbered = ["e", "a[].d", "a[].b[].c", "a[].b"].map(path => Policy.numbered(path, "n"))
  expect renumbered_in(merge_json(lists, added, added, numbered + [:keyed("a", ["k"])]))
    == ["e: 1 to 2", "a[k=1].b: 2 to 3", "a[k=1].b[n=1].c: 1 to 2", "a[k=1].d: 1 to 2"]
}

test "nothing is renumbered inside a list whose ids run out" {
  added = `[{"id":999999999999999999,"notes":[{"n":1}]},{"id":1}]`
  notes = Policy.numbered("phones[].notes", "n")
  merged = merge_phones(`[{"id":999999999999999999,"notes":[]}]`, added, added, [notes])
  expect open_paths(merged) == ["phones"] and merged.renumbered().is_empty()
}

test "a list in a unit or a group isn't renumbered" {
  whole = each(Policy.unit(""), Policy.together("", ["phones"]))
  var merged = merge_phones("[]", `[{"id":1,"tel":"a"}]`, `[{"id":1}]`, [whole])
  for path in open_paths(merged) { merged.settle(path, :theirs) }
  expect_phones(merged, `[{"id":1}]`)
  expect merged.renumbered().is_empty()
}

test "a numbered list is declared under a keyed list's rules" {
  (other, problem) = each(
    (Policy.keyed("phones", ["id"]), PolicyProblem.clash),
    (Policy.numbered("*", "no"), PolicyProblem.clash),
    (Policy.unit("phones"), PolicyProblem.clash),
    (Policy.unit("phones.tel"), PolicyProblem.not_a_record),
    (Policy.numbered("orders[].lines", "n"), PolicyProblem.not_keyed),
    (Policy.numbered("orders", "customer.id"), PolicyProblem.malformed_path),
    (Policy.numbered("orders", ""), PolicyProblem.malformed_path),
  )

  expect_refusal([:numbered("phones", "id"), :numbered("phones", `"id"`), other], problem)
}
