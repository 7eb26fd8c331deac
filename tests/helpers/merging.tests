// Merges JSON texts, and reads what came of that.

import recordmerge { BadPolicy, Merge, Policies, Policy, PolicyProblem, Value, merge }

pub fn value(source: Str) -> Value { Value.from_json(source) }

pub fn field(record: Value?, name: Str) -> Value? {
  if record is some(:record(fields)) { fields.get(name) } else { none }
}

pub fn merge_json(original: Str, ours: Str, theirs: Str, declared: [Policy] = []) -> Merge {
  merge(value(original), value(ours), value(theirs), Policies.of(declared))
}

pub fn open_paths(merged: Merge) -> List<Text> { merged.conflicts().map(conflict => conflict.path) }

// Tries the policies from each starting point, in both directions.
pub fn expect_refusal(declared: [Policy], problem: PolicyProblem) {
  for start in 0..declared.size {
    turned = copy declared[start..] + declared[..start]
    expect problem_with(turned) == problem and problem_with(turned.reversed()) == problem
  }
}

fn problem_with(declared: [Policy]) -> PolicyProblem? {
  _ = Policies.of(declared) catch BadPolicy(refused) { return refused.problem }
  none
}

// Where both sides added to one gap in a list, ours comes first, so some comparisons ignore order.
pub fn unordered(tree: Value) -> Text {
  match tree {
    :list(items) => "{items.map(item => unordered(item)).sorted()}"
    :record(fields) => "{fields.map((name, field) => "{name}:{unordered(field)}").sorted()}"
    else => tree.json()
  }
}

pub fn renumbered_in(merged: Merge) -> List<Text> {
  merged.renumbered().map(item => "{item.path}: {item.old_id} to {item.new_id}")
}
