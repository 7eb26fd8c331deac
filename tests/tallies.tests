import recordmerge { BadPolicy, Policies, Policy }
import ./helpers/merging { merge_json, open_paths, value }

test "a tally gets both changes, exactly" {
  (original, ours, theirs, expected) = each(
    ("10", "15", "7", "12"),
    ("5", "6", "6", "7"),
    ("1", "0", "0", "-1"),
    ("0", "0.1", "0.2", "0.3"),
    ("19.99", "20", "-0.001", "0.009"),
    ("null", "2", "3", "5"),
    ("0", "9223372036854775807", "9223372036854775807", "18446744073709551614"),
    ("1e40", "2e40", "1e-40", "1" + "0".repeat(40) + "." + "0".repeat(39) + "1"),
  )

  expect merge_json(original, ours, theirs, [:tally("")]).finish() == value(expected)
}

test "it agrees with whole-number arithmetic at any scale" (
  start: i32,
  ours: i32,
  theirs: i32,
  exponent: i8,
) {
  merged =
    merge_json("{start}e{exponent}", "{ours}e{exponent}", "{theirs}e{exponent}", [:tally("")])
  expected = Int(start) + (Int(ours) - start) + (Int(theirs) - start)
  expect merged.finish() == value("{expected}e{exponent}")
}

type Shift = Int where 0 <= it <= 8

test "it does so too when the three have different scales" (
  digits: [i32; 3],
  shifts: [Shift; 3],
  exponent: i8,
) {
  written = List.filled_by(3, at => "{digits[at]}e{Int(exponent) + shifts[at]}")
  whole = List.filled_by(3, at => Int(digits[at]) * Int(10).pow(shifts[at]))
  expected = whole[0] + (whole[1] - whole[0]) + (whole[2] - whole[0])
  merged = merge_json(written[0], written[1], written[2], [:tally("")])
  expect merged.finish() == value("{expected}e{exponent}")
}

test "equal changes both count, even when the two copies are the same all over" {
  copies = `{"visits": {"home": 6, "shop": 1}}`
  merged = merge_json(`{"visits": {"home": 5}}`, copies, copies, [:tally("visits.*")])
  expect merged.finish() == value(`{"visits": {"home": 7, "shop": 2}}`)
}

test "clearing a tally conflicts with changing it, but not with clearing it" {
  cleared = each(`{}`, `{"n": null}`)
  expect open_paths(merge_json(`{"n": 1}`, cleared, `{"n": 2}`, [:tally("n")])) == ["n"]
  expect merge_json(`{"n": 1}`, cleared, cleared, [:tally("n")]).finish() == value(cleared)
}

test "what can't be added up is reported" {
  (original, ours, theirs) =
    each((`"1"`, "2", "2"), ("1", `"2"`, "3"), ("0", "1", "1e999999999"), ("0", "1", "1e-5000"))
  merged = merge_json(original, ours, theirs, [:tally("")])
  expect merged.conflicts().map(conflict => conflict.kind) == [:misfit]
}

test "a tally can have 5,000 digits" {
  merged = merge_json("0", "1", "1e4999", [:tally("")])
  expect merged.finish() == value("1" + "0".repeat(4998) + "1")
}

test "a tally can't be part of a unit" {
  unit = each(Policy.unit("cost"), Policy.unit(""), Policy.together("cost", ["amount", "currency"]))
  tally = Policy.tally(each("cost.amount", "*.amount", "cost.*"))
  expect Policies.of([unit, tally]) fails BadPolicy { problem: :tally_in_unit, .. }
  expect Policies.of([tally, unit]) fails BadPolicy { problem: :tally_in_unit, .. }
  expect Policies.of([:unit("n"), :tally("*")]) fails BadPolicy { problem: :clash, .. }
  _ = Policies.of([:together("cost", ["amount", "currency"]), :tally("cost.changes")])
}
