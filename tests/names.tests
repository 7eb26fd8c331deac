// Tries each short text as a name in a group and as a list's key. It has to mean the one field that
// it would in a path, or else be refused.

import json
import recordmerge { BadPolicy, KeyField, Policies, Policy, Step }
import ./helpers/merging { expect_refusal, merge_json }

// The field that a name stands for, going by README.md.
fn field_named(written: Str) -> Text? {
  if written.starts_with(`"`) and written.ends_with(`"`) { return json.unquote(written) }
  is_bare = written.chars.all(c => c >= ' ' and not `.,*="[]()`.contains("{c}"))
  if is_bare and not written.is_empty() { written } else { none }
}

fn conflict_steps(policy: Policy, record: fn(Int, Int) -> Text) -> List<List<Step>> {
  merged = merge_json(record(0, 0), record(1, 2), record(2, 0), [policy])
  merged.conflicts().map(conflict => conflict.steps)
}

// The message has to show the name.
fn expect_malformed(policy: Policy, written: Str) {
  expect_refusal([policy], :malformed_path)
  _ = Policies.of([policy]) catch BadPolicy(refused) { expect "{refused}".contains(written) }
}

fn try_name(written: Str) {
  group = Policy.together("", ["other", written])
  keyed = Policy.keyed("", ["other", written])
  name = field_named(written) else {
    expect_malformed(group, written)
    expect_malformed(keyed, written)
    return
  }

  expect conflict_steps(group, (a, b) => json.object().int(name, a).int("other", b).finish())
    == [[:fields(["other", name])]]

  key: List<KeyField> = [
    KeyField { name: "other", value: :text("x") },
    KeyField { name, value: :text("y") },
  ]
  item = json.object().text("other", "x").text(name, "y")
  expect conflict_steps(keyed, (n, _) => "[{(copy item).int("count", n).finish()}]")
    == [[:item(key), :field("count")]]
}

// Each text that has this many of these characters.
fn texts_of(size: Int) -> List<Text> {
  if size == 0 { return [""] }
  characters = "a é\t\\.,*=\"[]()".char_list()
  texts_of(size - 1).flat_map(rest => characters.map(c => "{c}{rest}"))
}

test "a name that's accepted has its effect, and one that could be taken for a path is refused" {
  for text in texts_of(each(0..=3)) {
    try_name(text)
    try_name("\"{text}\"")
    try_name(json.quote(text))
  }
}
