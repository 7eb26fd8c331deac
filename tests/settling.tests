import recordmerge { BadPolicy, CannotSettle, Choice, Merge, Unsettled }
import ./helpers/merging { merge_json, open_paths, value }

fn two_conflicts() -> Merge {
  merge_json(`{"a": 0, "b": {"c": 0}}`, `{"a": 1, "d": 1}`, `{"a": 2, "b": {"c": 2}}`)
}

test "conflicts are settled one at a time, and the result waits for the last" {
  var merged = two_conflicts()
  expect merged.finish() fails Unsettled { paths: ["a", "b"] }

  merged.settle("b", :ours)
  expect open_paths(merged) == ["a"] and merged.is_open("a") and not merged.is_open("b")
  expect merged.draft() == value(`{"a": 0, "d": 1}`)
  expect merged.finish() fails Unsettled { paths: ["a"] }

  merged.settle("a", :theirs)
  expect merged.finish() == value(`{"a": 2, "d": 1}`)
}

test "each choice gives its own value, and replaces an earlier choice" {
  (choice, expected) = each(
    (Choice.ours, `{"a": 1}`),
    (Choice.theirs, `{"a": 2}`),
    (Choice.original, `{"a": 0}`),
    (Choice.value(value(`[3]`)), `{"a": [3]}`),
    (Choice.remove, `{}`),
  )

  var merged = merge_json(`{"a": 0}`, `{"a": 1}`, `{"a": 2}`)
  merged.settle("a", :value(:null))
  merged.settle("a", choice)
  expect merged.finish() == value(expected)
}

test "a path with no conflict can't be settled" {
  var merged = two_conflicts()
  path = each("d", "b.c", "", "nowhere")
  expect merged.settle(path, :ours) fails CannotSettle { refusal: :no_such_conflict, .. }
  expect open_paths(merged) == ["a", "b"] and merged.draft() == two_conflicts().draft()
}

test "the whole value can be chosen, but not removed" {
  var merged = merge_json(`0`, `1`, `2`)
  expect merged.settle("", :remove) fails CannotSettle { refusal: :removes_root, .. }
  merged.settle("", :theirs)
  expect merged.finish() == value(`2`)
}

test "each failure says what's wrong, and where" {
  expect "{Unsettled { paths: ["a", "b.c"] }}" == "conflicts are still open at 'a', 'b.c'"
  expect "{CannotSettle { path: "d", refusal: :no_such_conflict }}"
    == "can't settle 'd': there's no conflict there"
  expect "{BadPolicy { path: "a..b", problem: :malformed_path }}"
    == "can't use the policy for 'a..b': its path is malformed"
}
