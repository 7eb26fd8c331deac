import recordmerge { BadPolicy, CannotSettle, Choice, Merge, Policies, Policy }
import ./helpers/merging { merge_json, open_paths, value }

fn by_id(original: Str, ours: Str, theirs: Str, more: List<Policy> = []) -> Merge {
  merge_json(original, ours, theirs, more + [:keyed("", ["id"])])
}

test "items are matched by their keys, wherever they've moved to" {
  merged = by_id(
    `[{"id": 1, "a": 0}, {"id": 2}, {"id": 3}]`,
    `[{"id": 3}, {"id": 1, "a": 1}, {"id": 4}]`,
    `[{"id": 1, "a": 0, "b": 1}, {"id": 2}, {"id": 3}, {"id": "4"}]`,
  )

  expect merged.finish() == value(`[{"id": 3}, {"id": 1, "a": 1, "b": 1}, {"id": 4}, {"id": "4"}]`)
}

test "a conflict's path names the item by all of its key fields" {
  merged = merge_json(
    `{"cart": [{"sku": "a", "size": 1, "n": 0}, {"sku": "a", "size": 2, "n": 0}]}`,
    `{"cart": [{"sku": "a", "size": 1, "n": 1}, {"sku": "a", "size": 2, "n": 1}]}`,
    `{"cart": [{"sku": "a", "size": 1, "n": 0}, {"sku": "a", "size": 2, "n": 2}]}`,
    [:keyed("cart", ["sku", "size"])],
  )

  expect open_paths(merged) == [`cart[sku="a",size=2].n`]
}

test "deleting an item that the other side edited is a conflict, and it keeps its place" {
  original = `[{"id": 1}, {"id": 2}, {"id": 3}]`
  (ours, theirs) = (`[{"id": 1}, {"id": 3}]`, `[{"id": 1}, {"id": 2, "a": 1}, {"id": 3}]`)
  var merged = by_id(original, ours, theirs)
  expect merged.conflicts().map(conflict => conflict.kind) == [:deleted_and_edited]
  expect merged.draft() == value(original)
  for (choice, expected) in [(Choice.ours, ours), (Choice.theirs, theirs)] {
    merged.settle("[id=2]", choice)
    expect merged.finish() == value(expected)
  }

  expect merged.settle("[id=2]", :value(value(each(`{"id": 3}`, `{}`, `2`)))) fails CannotSettle {
    refusal: :not_this_item,
    ..,
  }

  merged.settle("[id=2]", :value(value(`{"id": 2, "b": 1}`)))
  expect merged.finish() == value(`[{"id": 1}, {"id": 2, "b": 1}, {"id": 3}]`)
}

test "different moves are a conflict about the order alone" {
  var merged = by_id(
    `[{"id": 1}, {"id": 2}, {"id": 3}]`,
    `[{"id": 2}, {"id": 1}, {"id": 3, "a": 1}]`,
    `[{"id": 1}, {"id": 3}, {"id": 2}, {"id": 4}]`,
  )

  [conflict] = merged.conflicts() else panic("expected one conflict")
  expect conflict.kind == :order and conflict.theirs == value(`[{"id": 1}, {"id": 3}, {"id": 2}]`)
  expect merged.draft() == value(`[{"id": 1}, {"id": 2}, {"id": 3, "a": 1}, {"id": 4}]`)
  expect merged.settle("", each(Choice.remove, Choice.value(:null))) fails CannotSettle {
    refusal: :not_an_order,
    ..,
  }

  merged.settle("", :theirs)
  expect merged.finish() == value(`[{"id": 1}, {"id": 3, "a": 1}, {"id": 2}, {"id": 4}]`)
  merged.settle("", :ours)
  expect merged.finish() == value(`[{"id": 2}, {"id": 1}, {"id": 3, "a": 1}, {"id": 4}]`)
}

test "conflicts are listed in our order, even where the merged list has theirs" {
  merged = by_id(
    `[{"id": 0}, {"id": 1}, {"id": 2}]`,
    `[{"id": 1, "a": 1}, {"id": 2, "a": 1}]`,
    `[{"id": 0, "a": 2}, {"id": 2, "a": 2}, {"id": 1, "a": 2}]`,
  )

  expect merged.draft() == value(`[{"id": 0}, {"id": 2}, {"id": 1}]`)
  expect open_paths(merged) == ["[id=1].a", "[id=2].a", "[id=0]"]
}

test "policies reach inside items, but leave their keys alone" {
  added = `[{"id": 7, "n": 1}]`
  expect by_id(`[]`, added, added, [:tally("[].*")]).finish() == value(`[{"id": 7, "n": 2}]`)

  merged = by_id(`null`, added, `[{"id": 7, "m": 1}]`, [:together("[]", ["id", "n", "m"])])
  expect open_paths(merged) == ["[id=7].(n,m)"] and merged.draft() == value(`[{"id": 7}]`)
  expect open_paths(by_id(`[]`, added, `[{"id": 7, "m": 1}]`, [:unit("[]")])) == ["[id=7]"]
}

test "a list whose items can't be told apart conflicts whole, if both sides changed it" {
  odd = each(
    `[{"id": 1}, {"id": 1.0}]`,
    `[{"id": null}]`,
    `[{"id": []}]`,
    `[{}]`,
    `[1]`,
    `{"id": 1}`,
  )
  expect by_id(`[]`, odd, `[]`).finish() == value(odd)
  for merged in [
    by_id(`[]`, odd, `[{"id": 2}]`),
    by_id(odd, `[]`, `[{"id": 2}]`),
    by_id(`[]`, odd, odd),
  ] {
    expect merged.conflicts().map(conflict => conflict.kind) == [:misfit]
  }
}

test "a keyed list needs a key, and a policy for items needs a keyed list" {
  expect Policies.of([:keyed("a", [])]) fails BadPolicy { problem: :no_key, .. }
  expect Policies.of([:keyed("a", ["id"]), :tally("b[].n")]) fails BadPolicy {
    path: "b[].n",
    problem: :not_keyed,
  }

  expect Policies.of([:keyed("a", ["id"]), :keyed("*", ["sku"])]) fails BadPolicy {
    problem: :clash,
    ..,
  }
}

test "a policy that leaves out a keyed list's brackets is refused, and not ignored" {
  keyed = Policy.keyed("homes", ["id"])
  slip = each(
    Policy.together("homes", ["street", "city"]),
    Policy.unit("homes.address"),
    Policy.unit("homes.*"),
    Policy.tally("homes.visits"),
  )

  expect Policies.of([keyed, slip]) fails BadPolicy { problem: :not_a_record, .. }
  expect Policies.of([slip, keyed]) fails BadPolicy { problem: :not_a_record, .. }
}

test "an added item stays after the one that it followed, though the next one is deleted" {
  merged = by_id(
    `[{"id": 1}, {"id": 2}, {"id": 3}]`,
    `[{"id": 1}, {"id": 2}, {"id": 9}, {"id": 3}]`,
    `[{"id": 2}, {"id": 1}]`,
  )

  expect merged.finish() == value(`[{"id": 2}, {"id": 9}, {"id": 1}]`)
}

test "it also stays after one that both sides added, if the original's order is chosen" {
  var merged = by_id(
    `[{"id": 1}, {"id": 2}]`,
    `[{"id": 1}, {"id": 2}, {"id": 8}]`,
    `[{"id": 1}, {"id": 8}, {"id": 9}, {"id": 2}]`,
  )

  merged.settle("", :original)
  expect merged.finish() == value(`[{"id": 1}, {"id": 2}, {"id": 8}, {"id": 9}]`)
}
