import recordmerge { Merge, Policies, Policy, Value, merge }

pub fn value(source: Str) -> Value { Value.from_json(source) }

pub fn merge_json(original: Str, ours: Str, theirs: Str, declared: [Policy] = []) -> Merge {
  merge(value(original), value(ours), value(theirs), Policies.of(declared))
}

pub fn open_paths(merged: Merge) -> List<Text> { merged.conflicts().map(conflict => conflict.path) }

// Where both sides added to one gap in a list, ours comes first, so some comparisons ignore order.
pub fn unordered(tree: Value) -> Text {
  match tree {
    :list(items) => "{items.map(item => unordered(item)).sorted()}"
    :record(fields) => "{fields.map((name, field) => "{name}:{unordered(field)}").sorted()}"
    else => tree.json()
  }
}
