// Declares a policy beside or inside a list or a tally, in each way that short paths allow, and
// then merges a value that has the shape which the policy's path describes.

import recordmerge { BadPolicy, Policies, Policy, Value, merge }
import ./helpers/merging { value }
import ./helpers/shapes { joined }

type Outer = keyed | set | tally
type Inner = unit | together | tally

// Each path that has this many fields.
fn paths_of(size: Int) -> List<List<Text>> {
  if size == 0 { return [[]] }
  names: List<Text> = ["a", "b", "*"]
  paths_of(size - 1).flat_map(rest => names.map(name => copy rest + [name]))
}

fn spelled(segments: [Text]) -> Text {
  var path = ""
  for segment in segments {
    path = if segment == "[]" { "{path}[]" } else { joined(path, segment) }
  }

  path
}

// Puts a value at the path. A star stands for a field that no policy names.
fn put_at(segments: [Text], source: Str) -> Text {
  first = segments.first() else return source
  inside = put_at(segments[1..], source)
  if first == "[]" { return `[{"id": 1, ` + inside[1..] + "]" }
  "\{\"{first.replace("*", "other")}\": {inside}}"
}

// Whether two changes to a unit conflict as one, or two changes to a tally both count.
fn has_effect(inner: Inner, segments: [Text], policies: Policies) -> Bool {
  (original, ours, theirs) = match inner {
    :unit | :together => (`{"x": 0, "y": 0}`, `{"x": 1, "y": 0}`, `{"x": 0, "y": 1}`)
    :tally => ("5", "6", "6")
  }

  tree = [original, ours, theirs].map(source => value(put_at(segments, source)))
  merged = merge(tree[0], tree[1], tree[2], policies)
  if inner is :tally { return merged.draft() == value(put_at(segments, "7")) }
  merged.conflicts().map(conflict => conflict.kind) == [:both_changed]
}

fn try_pair(outer: Outer, outer_path: [Text], inner: Inner, inner_path: [Text]) {
  (outside, inside) = (spelled(outer_path), spelled(inner_path))
  var declared: List<Policy> = [
    match outer {
      :keyed => :keyed(outside, ["id"])
      :set => :set(outside)
      :tally => :tally(outside)
    },
    match inner {
      :unit => :unit(inside)
      :together => :together(inside, ["x", "y"])
      :tally => :tally(inside)
    },
  ]

  if outer_path.has("[]") { declared.push(:keyed("", ["id"])) }
  for in_order in [declared, declared.reversed()] {
    policies = Policies.of(in_order) catch BadPolicy(refused) {
      // Every place that the inner path matches has to go through one that the outer path does.
      for at, segment in outer_path { expect segment == "*" or segment == inner_path[at] }
      expect refused.path == inside
      continue
    }

    if not has_effect(inner, inner_path, policies) { panic("one of {in_order} is ignored") }
  }
}

test "a policy that's accepted has its effect, and only one that can't have it is refused" {
  (outer, inner) = (each(Outer.all), each(Inner.all))
  start: List<Text> = if each(false, true) { ["[]"] } else { [] }
  depth = each(0..=2)

  // A unit or a tally at the outer policy's own place is a clash, which other tests cover.
  for extra in (if inner is :together { 0 } else { 1 })..=2 {
    for outer_path in paths_of(depth) {
      for inner_path in paths_of(depth + extra) {
        try_pair(outer, copy start + outer_path, inner, copy start + inner_path)
      }
    }
  }
}
