import recordmerge { Merge, Policies, Policy, Value, merge }

pub fn value(source: Str) -> Value { Value.from_json(source) }

pub fn merge_json(original: Str, ours: Str, theirs: Str, declared: [Policy] = []) -> Merge {
  merge(value(original), value(ours), value(theirs), Policies.of(declared))
}

pub fn open_paths(merged: Merge) -> List<Text> { merged.conflicts().map(conflict => conflict.path) }
