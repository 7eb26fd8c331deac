// Merges two edited copies of a nested value against their original.

pub module

import ./core/compare { compare }
import ./core/conflicts
import ./core/locations
import ./core/outcomes { Outcome }
import ./core/values

pub type Value = values.Value
pub type Number = values.Number
pub type Step = locations.Step
pub type Conflict = conflicts.Conflict
pub type ConflictKind = conflicts.ConflictKind

// The merged tree and its conflicts, which are keyed by their paths.
pub type Merge { outcome: Outcome, found: Map<Text, Conflict> }

// Merges all that can be merged. What can't is in the result's `conflicts`.
pub fn merge(original: Value, ours: Value, theirs: Value) -> Merge {
  outcome = compare(original, ours, theirs)
  var steps = List<Step>(), listed = List<Conflict>(), found = Map<Text, Conflict>()
  outcome.list_conflicts(edit steps, edit listed)
  for conflict in take listed {
    if found.put(conflict.path, conflict) is not none { panic("no two conflicts have one path") }
  }

  Merge { outcome, found }
}

// Returns the conflicts, in the order of the merged tree.
pub fn Merge.conflicts(self) -> List<Conflict> { @found.values() }

// Returns the merged tree, which has the original wherever there's a conflict.
pub fn Merge.draft(self) -> Value { @outcome.build() else panic("the root is never removed") }
