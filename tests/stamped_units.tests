import recordmerge { ConflictKind, Merge, Policy }
import ./helpers/merging { merge_json, open_paths, value }
import ./helpers/phones { with_phones }

const leeds = `{"city":"Leeds","at":1}`

const in_address: List<Policy> = [
  :unit("address"),
  :latest("address.at"),
  :latest("address.checked.at"),
]

fn profile(address: Str) -> Text { `{"address":` + address + "}" }

fn merge_addresses(original: Str, ours: Str, theirs: Str) -> Merge {
  merge_json(profile(original), profile(ours), profile(theirs), in_address)
}

// Tries each of the two as ours.
fn expect_taken(original: Str, kept: Str, dropped: Str) {
  expect merge_addresses(original, kept, dropped).finish() == value(profile(kept))
  expect merge_addresses(original, dropped, kept).finish() == value(profile(kept))
}

// The conflict shows each version as it was saved, and settling it takes that one's stamps too.
fn expect_conflict(original: Str, one: Str, other: Str) {
  for (ours, theirs) in [(one, other), (other, one)] {
    var merged = merge_addresses(original, ours, theirs)
    expect merged.conflicts().map(each => (each.path, each.kind)) == [("address", :both_changed)]
    expect merged.draft() == value(profile(original))
    merged.settle("address", :ours)
    expect merged.finish() == value(profile(ours))
  }
}

test "a unit is taken if the other side made the same edit earlier, or only stamped it" {
  dropped = each(`{"city":"York","at":2}`, `{"city":"Leeds","at":2}`, `{"city":"Leeds","at":3}`)
  original = each(leeds, `{"city":"Leeds"}`, `{"city":"Leeds","at":9}`, `{"city":"Leeds","at":[]}`)
  expect_taken(original, `{"city":"York","at":3}`, dropped)
}

test "different edits still conflict, and so do stamps that can't be compared" {
  ours = each(
    `{"city":"Hull","at":2}`,
    `{"city":"Leeds","flat":4,"at":2}`,
    `{"at":2}`,
    `{"city":"York","at":"2"}`,
    `{"city":"Leeds","at":"2"}`,
    `{"city":"York","at":null}`,
    `{"city":"Leeds"}`,
    "null",
  )

  expect_conflict(leeds, ours, `{"city":"York","at":3}`)
}

test "equal stamps that can't be compared are an ordinary field too" {
  york = `{"city":"York","at":true}`
  expect_taken(leeds, york, york)
  expect_conflict(leeds, york, `{"city":"Leeds","at":true}`)
}

test "one side's edit never gets the other's stamp" {
  expect_conflict(leeds, `{"city":"Leeds","at":4}`, `{"city":"York","at":3}`)
  expect_conflict(leeds, `{"city":"Leeds","at":2}`, `{"city":"York","at":1}`)
  expect_conflict(leeds, `{"city":"Leeds","at":0}`, `{"city":"York","at":1}`)
}

test "with the same edit, a stamp that only one side changed is kept, even if it's earlier" {
  kept = each(`{"city":"York","at":0}`, `{"city":"York","at":2}`)
  expect_taken(leeds, kept, `{"city":"York","at":1}`)
}

test "one side has to have the later of each of a unit's stamps" {
  original = `{"at":1,"checked":{"at":1}}`
  expect_taken(original, `{"at":3,"checked":{"at":3}}`, `{"at":2,"checked":{"at":2}}`)
  expect_conflict(original, `{"at":3,"checked":{"at":2}}`, `{"at":2,"checked":{"at":3}}`)
}

test "adding a record just for its stamp isn't an edit, but any other change to it is" {
  york = `{"city":"York","at":1,"checked":{"at":3}}`
  checked = `{"city":"Leeds","at":1,"checked":{"at":2}}`
  expect_taken(leeds, york, checked)
  expect_conflict(leeds, york, `{"city":"Leeds","at":1,"checked":{}}`)
  expect_conflict(`{"city":"Leeds","at":1,"checked":7}`, york, checked)
  expect_conflict(`{"city":"Leeds","at":1,"checked":{"at":1}}`, leeds, checked)
}

test "deleting a unit that the other side only stamped again is a conflict" {
  merged = merge_json(profile(leeds), `{}`, profile(`{"city":"Leeds","at":2}`), in_address)
  expect merged.conflicts().map(each => each.kind) == [ConflictKind.deleted_and_edited]
}

const basic = `{"plan":"basic","price":5,"priced_at":1}`
const pro = `{"plan":"pro","price":9,"priced_at":4}`
const in_group: List<Policy> = [:together("", ["plan", "price", "priced_at"]), :latest("priced_at")]

test "a group is taken from the side that has the edit and the later stamp" {
  other = each(`{"plan":"pro","price":9,"priced_at":3}`, `{"plan":"basic","price":5,"priced_at":3}`)
  expect merge_json(basic, pro, other, in_group).finish() == value(pro)
  expect merge_json(basic, other, pro, in_group).finish() == value(pro)
}

test "a group conflicts if no side has both" {
  other =
    each(`{"plan":"basic","price":6,"priced_at":3}`, `{"plan":"basic","price":5,"priced_at":5}`)
  expect open_paths(merge_json(basic, pro, other, in_group)) == ["(plan,price,priced_at)"]
}

const two_phones = `[{"id":1,"tel":"a","at":1},{"id":2,"at":1}]`
const keyed: Policy = :keyed("phones", ["id"])
const numbered: Policy = :numbered("phones", "id")

fn merge_phones(ours: Str, theirs: Str, list: Policy) -> Merge {
  merge_json(with_phones(two_phones), with_phones(ours), with_phones(theirs), [
    list,
    :together("", ["phones", "main"]),
    :latest("phones[].at"),
    :latest("phones[].id"),
  ])
}

test "the stamps of a group's items are paired by key" {
  kept = `[{"id":2,"at":1},{"id":1,"tel":"b","at":3}]`
  dropped = each(
    `[{"id":1,"tel":"a","at":2},{"id":2,"at":1}]`,
    `[{"id":2,"at":1},{"id":1,"tel":"b","at":2}]`,
  )
  list = each(keyed, numbered)
  expect merge_phones(kept, dropped, list).finish() == value(with_phones(kept))
  expect merge_phones(dropped, kept, list).finish() == value(with_phones(kept))
}

test "moving, deleting or rekeying an item isn't only stamping, and a later stamp isn't lost" {
  ours = each(
    `[{"id":2,"at":1},{"id":1,"tel":"a","at":2}]`,
    `[{"id":1,"tel":"a","at":2}]`,
    `[{"id":0,"tel":"a","at":1},{"id":2,"at":1}]`,
    `[{"id":1,"tel":"a","at":2},{"id":1,"at":1}]`,
    `[{"id":1,"tel":"a","at":4},{"id":2,"at":1}]`,
    `[{"id":1,"tel":"a","at":2},{"id":2,"at":2}]`,
  )

  merged = merge_phones(ours, `[{"id":1,"tel":"b","at":3}]`, each(keyed, numbered))
  expect open_paths(merged) == ["(phones,main)"]
}

test "two new items' stamps are a pair in a keyed list, but not in a numbered one" {
  (ours, theirs) = (`[{"id":3,"at":2}]`, `[{"id":3,"at":3}]`)
  expect merge_phones(ours, theirs, keyed).finish() == value(with_phones(theirs))
  expect open_paths(merge_phones(ours, theirs, numbered)) == ["(phones,main)"]
}
