// Compares three versions of a value, and decides all that can be decided without asking.

import ./conflicts { ConflictKind, Dispute }
import ./locations { Step }
import ./outcomes { Outcome, Part }
import ./policies { Policies }
import ./sets
import ./tallies
import ./values { Value }

type Fields = Map<Text, Value>

const no_fields: Fields = Map()

// A version is none if it has nothing at this place.
pub fn compare(
  policies: Policies,
  original: read Value?,
  ours: read Value?,
  theirs: read Value?,
) -> Outcome {
  if theirs == original { return :decided(ours) }
  if ours == original { return :decided(theirs) }

  if ours is some(our_value) and theirs is some(their_value) and ours != :null and theirs != :null {
    if combine(policies, original, our_value, their_value) is some(outcome) { return outcome }

    // Even equal changes are reported, since taking just one of them could lose a tally's count.
    return :disputed(Dispute { kind: :misfit, original, ours, theirs })
  }

  compare_whole(original, ours, theirs)
}

// Merges a value that both sides changed and kept. Returns none if it doesn't suit its policy.
fn combine(policies: Policies, original: read Value?, ours: Value, theirs: Value) -> Outcome? {
  match policies.treatment() {
    :usual if ours is :record(our_fields) and theirs is :record(their_fields) => {
      Outcome.record(compare_fields(policies, fields_of(original), our_fields, their_fields))
    }
    :usual | :unit => compare_whole(original, ours, theirs)
    :tally => Outcome.decided(try tallies.merge_tally(original, ours, theirs))
    :set => Outcome.decided(try sets.merge_set(original, ours, theirs))
  }
}

// Takes one side's value as it is, or neither.
fn compare_whole(original: read Value?, ours: read Value?, theirs: read Value?) -> Outcome {
  if theirs == original { return :decided(ours) }
  if ours == original { return :decided(theirs) }
  if ours == theirs { return :decided(ours) }

  kind: ConflictKind = if ours is none or theirs is none {
    :deleted_and_edited
  } else {
    :both_changed
  }

  :disputed(Dispute { kind, original, ours, theirs })
}

// If both sides put a record where there was none, each of them added all of its fields.
fn fields_of(original: read Value?) -> read Fields {
  if original is some(:record(fields)) { fields } else { no_fields }
}

// A field that only the original has was deleted by both sides, so it needs no part.
fn compare_fields(
  policies: Policies,
  original: Fields,
  ours: Fields,
  theirs: Fields,
) -> List<Part> {
  var steps = Set<Step>()
  for name in ours.keys() + theirs.keys() {
    steps.add(if policies.tied_with(name) is some(names) { :fields(names) } else { :field(name) })
  }

  steps.map(step => {
    outcome = match step {
      :field(name) => {
        compare(policies.for_field(name), original.get(name), ours.get(name), theirs.get(name))
      }
      :fields(names) => compare_whole(only(original, names), only(ours, names), only(theirs, names))
    }

    Part { step, outcome }
  })
}

// Gathers fields that travel together into one value, which is none if they're all missing.
fn only(fields: Fields, names: [Text]) -> Value? {
  var found = Fields()
  for name in names {
    if fields.get(name) is some(value) { found[name] = value }
  }

  if found.is_empty() { none } else { :record(found) }
}
