// Compares three versions of a value, and decides all that can be decided without asking.

part keyed_lists, compare_terms

import ./conflicts { ConflictKind, Dispute }
import ./identities { Identity, Items, Keying, Slot, is_made_of, item_at, keyless_in }
import ./locations { Step }
import ./matching { Lists }
import ./ordering { Orders }
import ./outcomes { Contents, ItemOrder, Lead, Outcome, Part, are_apart, are_sound, keeps_key }
import ./policies { Policies }
import ./promises { Versions }
import ./rulings { Ruling, can_match_items, policies_for_item, ruling, unit_ruling, whole_ruling }
import ./sets
import ./stamps { is_later, supersedes }
import ./tallies
import ./values { Fields, Value, alike, field_at, fields_of, is_only, only, same }

// A version is none if it has nothing at this place.
pub fn compare(
  policies: Policies,
  original: read Value?,
  ours: read Value?,
  theirs: read Value?,
) -> Outcome {
  claim is_as_ruled(result, policies, original, ours, theirs)
  claim result.is_sound()

  if same(theirs, original) { return :decided(ours) }
  if same(ours, original) { return :decided(theirs) }

  if ours is some(our_value)
      and our_value is not :null
      and theirs is some(their_value)
      and their_value is not :null {
    // allow(may-not-terminate): each call of `compare` is a level deeper in the caller's trees.
    if combine(policies, original, our_value, their_value) is some(outcome) { return outcome }

    // Even equal changes are reported, since taking just one of them could lose a tally's count.
    return :disputed(Dispute { kind: :misfit, original, ours, theirs })
  }

  compare_whole(original, ours, theirs)
}

// Merges a value that both sides changed and kept. Returns none if it doesn't suit its policy.
fn combine(policies: Policies, original: read Value?, ours: Value, theirs: Value) -> Outcome? {
  proved require not alike(theirs, original) and not alike(ours, original)
  proved require ours is not :null and theirs is not :null
  claim if result is some(outcome) {
    is_as_ruled(outcome, policies, original, ours, theirs) and outcome.is_sound()
  } else {
    ruling(policies, original, ours, theirs) is :conflict(:misfit)
  }

  match policies.treatment() {
    :usual if ours is :record(our_fields) and theirs is :record(their_fields) => {
      // If both sides put a record where there was none, each of them added all of its fields.
      Outcome.record(compare_fields(policies, fields_of(original), our_fields, their_fields))
    }
    :usual => compare_whole(original, ours, theirs)
    :unit => compare_unit(policies, original, ours, theirs)
    // Both numbers may include a count that the item had under its old key, even if they're equal.
    :tally if policies.may_be_renamed and ours is :number(_) and theirs is :number(_) =>
      Outcome.disputed(Dispute { kind: :both_changed, original, ours, theirs })
    :tally => Outcome.decided(try tallies.merge_tally(original, ours, theirs))
    :set => Outcome.decided(try sets.merge_set(original, ours, theirs))
    :latest => Outcome.decided(if try is_later(theirs, ours) { theirs } else { ours })
    :keyed(keying) =>
      compare_items(policies.for_merging_items(keying.keys()), keying, original, ours, theirs)
  }
}

// A unit or a group is taken whole, but its stamps needn't make it conflict.
fn compare_unit(
  policies: Policies,
  original: read Value?,
  ours: read Value?,
  theirs: read Value?,
) -> Outcome {
  claim follows(result, unit_ruling(policies, original, ours, theirs), original, ours, theirs)

  outcome = compare_whole(original, ours, theirs)
  if outcome is :disputed(_) {
    if supersedes(policies, original, ours, theirs) { return :decided(ours) }
    if supersedes(policies, original, theirs, ours) { return :decided(theirs) }
  }

  outcome
}

// Takes one side's value as it is, or neither.
fn compare_whole(original: read Value?, ours: read Value?, theirs: read Value?) -> Outcome {
  claim follows(result, whole_ruling(original, ours, theirs), original, ours, theirs)

  if same(theirs, original) { return :decided(ours) }
  if same(ours, original) { return :decided(theirs) }
  if same(ours, theirs) { return :decided(ours) }

  kind: ConflictKind = if ours is none or theirs is none {
    :deleted_and_edited
  } else {
    :both_changed
  }

  :disputed(Dispute { kind, original, ours, theirs })
}

// A field that only the original has was deleted by both sides, so it needs no part.
fn compare_fields(
  policies: Policies,
  original: Fields,
  ours: Fields,
  theirs: Fields,
) -> List<Part> {
  claim covers_fields(result, policies, ours) and covers_fields(result, policies, theirs)
  claim every part in result { field_is_as_ruled(part, policies, original, ours, theirs) }
  claim are_sound(result)

  steps = steps_into(policies, ours, theirs)
  var parts = List<Part>()
  for at, step in steps {
    invariant parts.size == at and every i in 0..at { parts[i].step == steps[i] }

    // This is the induction: `compare` has made each part as ruled, one level down.
    invariant every part in parts { field_is_as_ruled(part, policies, original, ours, theirs) }
    invariant every part in parts { part.outcome.is_sound() and part.outcome.fits(part.step) }

    outcome = match step {
      :field(name) => {
        compare(policies.for_field(name), original.get(name), ours.get(name), theirs.get(name))
      }
      :fields(names) =>
        compare_unit(policies, only(original, names), only(ours, names), only(theirs, names))
      :item(_) => panic("a record has no items")
    }

    parts.push(Part { step, outcome })
  }

  prove every at, part in parts {
    every earlier in 0..at { are_apart(parts[earlier].step, part.step) }
  }

  parts
}

fn steps_into(policies: Policies, ours: Fields, theirs: Fields) -> List<Step> {
  claim result.all_distinct(step => step)
  claim every name, _ in ours { result.has(step_to(policies, name)) }
  claim every name, _ in theirs { result.has(step_to(policies, name)) }
  claim every step in result { is_step_of(step, policies) }

  Set.of((ours.keys() + theirs.keys()).map(name => step_to(policies, name))).keys()
}

fn step_to(policies: Policies, name: Str) -> Step {
  if policies.tied_with(name) is some(names) { :fields(names) } else { :field(name) }
}
