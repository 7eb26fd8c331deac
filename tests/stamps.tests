import recordmerge { ConflictKind, Merge, Policies, Policy }
import ./helpers/merging { expect_refusal, merge_json, open_paths, value }

const stamp: Policy = :latest("at")

// An empty text stands for a stamp that's missing.
fn stamped(at: Str) -> Text {
  if at.is_empty() { `{}` } else { `{"at":` + at + "}" }
}

fn merge_stamps(original: Str, ours: Str, theirs: Str) -> Merge {
  merge_json(stamped(original), stamped(ours), stamped(theirs), [stamp])
}

test "both sides' edits are kept, with the later stamp" {
  renamed = `{"name":"B","tel":1,"updated_at":"2027-01-06T08:00Z"}`
  redialed = `{"name":"A","tel":2,"updated_at":"2027-01-05T17:30Z"}`
  (ours, theirs) = each((renamed, redialed), (redialed, renamed))
  original = `{"name":"A","tel":1,"updated_at":"2027-01-01T09:00Z"}`
  expect merge_json(original, ours, theirs, [:latest("updated_at")]).finish()
    == value(`{"name":"B","tel":2,"updated_at":"2027-01-06T08:00Z"}`)
}

test "numbers compare by value and texts by code point, whatever the original was" {
  (earlier, later) = each(
    ("9", "10"),
    ("-10", "-9"),
    ("-1", "0"),
    ("0.25", "0.3"),
    ("10.0", "1e1"),
    ("99999999999999999998", "99999999999999999999"),
    ("9", "1e999999999"),
    (`"10"`, `"9"`),
    (`""`, `"a"`),
    (`"Z"`, `"a"`),
    (`"z"`, `"é"`),
    (`"\uff5e"`, `"\ud83d\ude00"`),
  )

  original = each("5", "50", "true", "", "null", `"1"`)
  expect merge_stamps(original, earlier, later).finish() == value(stamped(later))
  expect merge_stamps(original, later, earlier).finish() == value(stamped(later))
}

test "a stamp that only one side changed is taken, even if it's earlier or isn't a stamp" {
  changed = each("3", "true", "null", "")
  expect merge_stamps("5", "5", changed).finish() == value(stamped(changed))
  expect merge_stamps("5", changed, "5").finish() == value(stamped(changed))
}

test "any other pair is a misfit, and one that's removed or null conflicts as usual" {
  (ours, theirs, kind) = each(
    ("6", `"7"`, ConflictKind.misfit),
    ("6", "[7]", ConflictKind.misfit),
    ("true", "true", ConflictKind.misfit),
    (`{"a":1}`, `{"b":1}`, ConflictKind.misfit),
    ("6", "null", ConflictKind.both_changed),
    ("6", "", ConflictKind.deleted_and_edited),
  )

  expect merge_stamps("5", ours, theirs).conflicts().map(each => (each.path, each.kind))
    == [("at", kind)]
}

test "an item has the later stamp, however its other fields are settled" {
  var merged = merge_json(
    `{"phones":[{"id":1,"tel":"a","at":1}]}`,
    `{"phones":[{"id":1,"tel":"b","at":2}]}`,
    `{"phones":[{"id":1,"tel":"c","at":3}]}`,
    [:keyed("phones", ["id"]), :latest("phones[].at")],
  )

  expect open_paths(merged) == ["phones[id=1].tel"]
  merged.settle("phones[id=1].tel", :ours)
  expect merged.finish() == value(`{"phones":[{"id":1,"tel":"b","at":3}]}`)
}

test "a stamp clashes with any other policy for its place, but can be in a group" {
  other = each(
    Policy.tally("at"),
    Policy.set("at"),
    Policy.unit("at"),
    Policy.keyed("at", ["id"]),
    Policy.numbered("at", "id"),
    Policy.refers("at", "phones"),
  )

  expect_refusal([stamp, other, :numbered("phones", "id")], :clash)
  _ = Policies.of([stamp, :latest("*"), :together("", ["at", "plan"])])
}

test "a policy for a stamp's fields is refused" {
  inner = each(Policy.unit("at.day"), Policy.latest("at.day"), Policy.together("at", ["a", "b"]))
  expect_refusal([stamp, inner], :not_a_record)
}
