import ./helpers/merging { merge_json, open_paths, value }

test "changes to different fields all survive, at any depth" {
  merged = merge_json(
    `{"name": "Ada", "fax": "1", "prefs": {"theme": "light", "lang": "en"}}`,
    `{"name": "Ada L", "prefs": {"theme": "dark", "lang": "en"}}`,
    `{"name": "Ada", "fax": "1", "prefs": {"theme": "light", "lang": "fr"}, "vip": true}`,
  )

  expect merged.conflicts().is_empty()
  expect merged.draft().json() == `{"name":"Ada L","prefs":{"theme":"dark","lang":"fr"},"vip":true}`
}

test "the same change on both sides is no conflict" {
  merged = merge_json(`{"a": 1, "b": 1}`, `{"a": 2, "c": [1]}`, `{"c": [1], "a": 2.0}`)
  expect merged.conflicts().is_empty()
  expect merged.draft() == value(`{"a": 2, "c": [1]}`)
}

test "different changes to one field conflict, and the draft keeps the original there" {
  merged =
    merge_json(`{"a": {"b": 1}, "c": 1}`, `{"a": {"b": 2}, "c": 5}`, `{"a": {"b": 3}, "c": 1}`)
  [conflict] = merged.conflicts() else panic("expected one conflict")
  expect conflict.steps == [:field("a"), :field("b")] and conflict.kind == :both_changed
  expect "{conflict}" == "a.b: was 1, ours is 2, theirs is 3"
  expect merged.draft() == value(`{"a": {"b": 1}, "c": 5}`)
}

test "deleting a record that the other side edited is a conflict" {
  original = `{"boss": {"desk": {"floor": 1}}}`
  edited = each(`{"boss": {"desk": {"floor": 2}}}`, `{"boss": {"desk": {}}}`, `{"boss": {}}`)
  merged = if each(true, false) {
    merge_json(original, `{}`, edited)
  } else {
    merge_json(original, edited, `{}`)
  }

  expect open_paths(merged) == ["boss"]
  expect merged.conflicts()[0].kind == :deleted_and_edited
  expect merged.draft() == value(original)
}

test "so is replacing it with null" {
  merged = merge_json(`{"boss": {"id": 1}}`, `{"boss": null}`, `{"boss": {"id": 2}}`)
  expect open_paths(merged) == ["boss"]
}

test "a record that both sides added is merged field by field" {
  original = each(`{}`, `{"p": null}`)
  merged = merge_json(original, `{"p": {"a": 1, "b": 1}}`, `{"p": {"b": 2, "c": 1}}`)
  expect "{merged.conflicts()[0]}" == "p.b: was absent, ours is 1, theirs is 2"
  expect merged.draft() == value(`{"p": {"a": 1, "c": 1}}`)
}

test "a list with no policy is one value" {
  merged = merge_json(`[1]`, `[1, 2]`, `[0, 1]`)
  expect "{merged.conflicts()[0]}" == "the whole value: was [1], ours is [1,2], theirs is [0,1]"
}

test "a field with a dot in its name has a path of its own" {
  merged = merge_json(`{}`, `{"a.b": 1, "a": {"b": 1}}`, `{"a.b": 2, "a": {"b": 2}}`)
  expect open_paths(merged) == [`"a.b"`, "a.b"]
}
