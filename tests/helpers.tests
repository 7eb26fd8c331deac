import recordmerge { Merge, Value, merge }

pub fn value(source: Str) -> Value { Value.from_json(source) }

pub fn merge_json(original: Str, ours: Str, theirs: Str) -> Merge {
  merge(value(original), value(ours), value(theirs))
}

pub fn open_paths(merged: Merge) -> List<Text> { merged.conflicts().map(conflict => conflict.path) }
