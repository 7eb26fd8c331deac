// Profiles that have a list of phones, and a merge in which both sides have added a phone 2.

import recordmerge { Merge, Policy }
import ./merging { merge_json, renumbered_in, value }

pub const numbered_phones: Policy = :numbered("phones", "id")

pub const old_phones = `[{"id":1,"tel":"a"}]`
pub const our_phones = `[{"id":1,"tel":"a"},{"id":2,"tel":"b"}]`
pub const their_phones = `[{"id":1,"tel":"a"},{"id":2,"ext":"9"}]`

// `rest` has the profile's other fields.
pub fn with_phones(phones: Str, rest: Str = "") -> Text {
  "\{\"phones\":{phones}{if rest.is_empty() { "" } else { "," }}{rest}}"
}

// Takes each version's other fields.
pub fn merge_rest(original: Str, ours: Str, theirs: Str, more: List<Policy>) -> Merge {
  merge_json(
    with_phones(old_phones, original),
    with_phones(our_phones, ours),
    with_phones(their_phones, theirs),
    more + [numbered_phones],
  )
}

// Their phone 2 was given this id, nothing else was renumbered, and the other fields are `rest`.
pub fn expect_renumbered(merged: Merge, new_id: Int, rest: Str) {
  phones = `[{"id":1,"tel":"a"},{"id":2,"tel":"b"},{"id":` + "{new_id}" + `,"ext":"9"}]`
  expect merged.finish() == value(with_phones(phones, rest))
  expect renumbered_in(merged) == ["phones: 2 to {new_id}"]
}
