// Merges two edited copies of a nested value against their original.

pub module

import decimal
import ./core/compare { compare }
import ./core/conflicts { Choices, Conflicts, are_accepted, are_filed, path_to }
import ./core/harm { does_no_harm, merging_does_no_harm }
import ./core/identities
import ./core/locations
import ./core/one_place { Settlement, differ_only_at, settling_changes_one_place }
import ./core/outcomes { Outcome }
import ./core/policies as policy_module
import ./core/renumbering { differ_only_in_ids, renumber }
import ./core/promise_proofs { builds_what_is_ruled, is_outcome_of, raises_what_is_called_for }
import ./core/promises { Versions, is_called_for, is_merged }
import ./core/values

pub type Value = values.Value
pub type Number = values.Number
pub type Scalar = values.Scalar

pub type Policy = policy_module.Policy
pub type Policies = policy_module.Policies
pub type BadPolicy = policy_module.BadPolicy
pub type PolicyProblem = policy_module.PolicyProblem

pub type Step = locations.Step
pub type KeyField = identities.KeyField
pub type Conflict = conflicts.Conflict
pub type ConflictKind = conflicts.ConflictKind
pub type Choice = conflicts.Choice
pub type Refusal = conflicts.Refusal
pub type Renumbered = renumbering.Renumbered

// The merged tree, its conflicts, and the choices that have been made. Both maps are keyed by path.
// `versions` is what `merge` was given, with their copy renumbered. The claims measure the tree and
// the conflicts against it.
pub type Merge {
  outcome: Outcome,
  found: Conflicts,
  choices: Choices,
  renumbered_items: List<Renumbered>,
  versions: ProofOnly<Versions>,
}
  claim is_outcome_of(@outcome, @versions) and are_accepted(@choices, @found)
  claim @versions.original is not none
    and @versions.ours is not none
    and @versions.theirs is not none
  claim are_filed(@found) and @outcome.is_listed([], @found)
  claim every _, conflict in @found {
    @outcome.raises(conflict, 0) and is_called_for(conflict, @versions, 0)
  }

pub data CannotSettle { path: Text, refusal: Refusal }

pub CannotSettle is Shown {
  fn text(self) -> Text { "can't settle '{@path}': {@refusal.reason}" }
}

pub data Unsettled { paths: List<Text> }

pub Unsettled is Shown {
  fn text(self) -> Text {
    "conflicts are still open at {@paths.map(path => "'{path}'").join(", ")}"
  }
}

// Merges all that can be merged. What can't is in the result's `conflicts`.
pub fn merge(original: Value, ours: Value, theirs: Value, policies: Policies) -> Merge {
  // Only their copy is ever rewritten, and only if an item is listed as renumbered.
  claim identical(result.versions, Versions {
    policies,
    original,
    ours,
    theirs: result.versions.theirs,
  })

  claim if result.renumbered_items.is_empty() { identical(result.versions.theirs, some(theirs)) }

  // Even then, just its numbered items' ids and its declared references differ from what was given.
  claim differ_only_in_ids(policies, theirs, result.versions.theirs)

  // It lists as many conflicts as the comparison found, and all of them start out open.
  claim result.found.size == result.outcome.dispute_count() and result.choices.is_empty()

  rewritten = renumber(policies, original, ours, theirs)
  their_copy = if rewritten is some(done) { done.theirs } else { theirs }
  outcome = compare(policies, original, ours, their_copy)
  var steps = List<Step>(), found = Conflicts()
  outcome.list_conflicts(edit steps, edit found)
  spec versions = Versions { policies, original, ours, theirs: their_copy }
  prove every _, conflict in found { is_called_for(conflict, versions, 0) } by {
    raises_what_is_called_for(outcome, versions, conflict, 0)
  }

  Merge {
    outcome,
    found,
    choices: Map(),
    renumbered_items: rewritten?.items else [],
    versions: proof_only(versions),
  }
}

// Returns each of their items that was given a new id. One list's are in order of new id.
pub fn Merge.renumbered(self) -> List<Renumbered> { @renumbered_items }

// Returns the conflicts that are still open. They follow the order of our fields and items, and
// then of those that only they have.
pub fn Merge.conflicts(self) -> List<Conflict> {
  claim every path, conflict in @found {
    if @is_open(path) {
      any listed in result { identical(listed, conflict) }
    }
  }

  claim every conflict in result { @is_open(conflict.path) }

  // Each is listed once, and has its own place's path, kind and three versions.
  claim result.all_distinct(conflict => conflict.path)
  claim every conflict in result {
    path_to(conflict.steps) == some(conflict.path) and is_called_for(conflict, @versions, 0)
  }

  @found.values().filter(conflict => not @choices.has(conflict.path))
}

// Whether there's a conflict at this path that hasn't been settled.
pub fn Merge.is_open(self, path: Str) -> Bool { @found.has(path) and not @choices.has(path) }

// Settles the conflict at this path. Settling it again replaces the earlier choice.
pub fn Merge.settle(edit self, path: Str, take choice: Choice) fails CannotSettle {
  // It's refused only if there's no such conflict or the choice doesn't fit, and then does nothing.
  claim succeeds
    == ((old @found).get(path) is some(conflict) and conflict.refusal(old choice) is none)
  claim if fails { identical(self, old self) }

  // It records this choice for this conflict, and touches nothing else.
  claim if succeeds {
    not @is_open(path) and identical(@choices.get(path), some(old choice))
  }

  claim identical(self, Merge { ..old self, choices: @choices })
  claim every other: Text {
    other == path or identical(@choices.get(other), (old @choices).get(other))
  }

  // In the merged tree, nothing changes outside this conflict's own place.
  claim if succeeds and (old self).draft() returns before and @draft() returns after {
    differ_only_at(before, after, @found[path], 0)
  } by {
    spec settlement = Settlement {
      found: @found,
      conflict: @found[path],
      before: old @choices,
      after: @choices,
    }

    settling_changes_one_place(settlement, @outcome)
  }

  conflict = @found.get(path) else fail CannotSettle { path, refusal: :no_such_conflict }
  if conflict.refusal(choice) is some(refusal) { fail CannotSettle { path, refusal } }
  @choices[path] = choice
}

// Returns the merged tree so far, which has the original wherever a conflict is still open.
pub fn Merge.draft(self) -> Value {
  claim is_merged(result, @versions, [], @found, @choices)
  claim does_no_harm(result, @versions, @found)
  claim @outcome.builds(result, [], @found, @choices)

  // No choice that was accepted can make it panic. std writes the numbers in an item's path.
  claim never panics except ["deep recursion", decimal.Unbounded.text]

  var steps = List<Step>()
  tree = @outcome.build(edit steps, @choices, proof_only(@found))
  proof builds_what_is_ruled(@outcome, tree, @versions, [], @found, @choices)
  proof merging_does_no_harm(tree, @versions, @found, @choices)
  tree else panic("the root is never removed")
}

// Returns the merged tree, once every conflict has been settled.
pub fn Merge.finish(self) -> Value fails Unsettled {
  claim fails == any path, _ in @found { @is_open(path) }
  claim if succeeds {
    identical(result, @draft()) and is_merged(result, @versions, [], @found, @choices)
  }

  paths = @found.keys().filter(path => @is_open(path))
  if not paths.is_empty() { fail Unsettled { paths } }
  @draft()
}
