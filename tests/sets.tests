import ./helpers/merging { merge_json, open_paths, value }

test "a set gets both sides' additions and removals" {
  (original, ours, theirs, expected) = each(
    (`["a", "b", "c"]`, `["b", "c", "x"]`, `["a", "b", "y"]`, `["b", "x", "y"]`),
    (`[1]`, `[1, 2, 2]`, `[1, 2.0, "2", null]`, `[1, 2, "2", null]`),
    (`null`, `[true]`, `[false]`, `[true, false]`),
    (`[1, 2]`, `[1]`, `[2]`, `[]`),
  )

  expect merge_json(original, ours, theirs, [:set("")]).finish() == value(expected)
}

test "its order never conflicts" {
  expect merge_json(`[1, 2, 3]`, `[1, 2, 3, 4]`, `[3, 2, 1]`, [:set("")]).finish()
    == value(`[3, 2, 1, 4]`)
  expect merge_json(`[1, 2, 3]`, `[2, 1, 3]`, `[1, 3, 2]`, [:set("")]).finish()
    == value(`[2, 1, 3]`)
}

test "an added member stays after the one that it followed, though the next one is removed" {
  expect merge_json(`[1, 2, 3]`, `[1, 2, 9, 3]`, `[2, 1]`, [:set("")]).finish()
    == value(`[2, 9, 1]`)
}

test "deleting the whole set conflicts with changing it" {
  expect open_paths(merge_json(`{"s": [1]}`, `{}`, `{"s": [1, 2]}`, [:set("s")])) == ["s"]
}

test "a record in a set can't be deleted and edited without a conflict" {
  merged = merge_json(`[{"a": 1}]`, `[]`, `[{"a": 2}]`, [:set("")])
  expect merged.conflicts().map(conflict => conflict.kind) == [:misfit]
}
