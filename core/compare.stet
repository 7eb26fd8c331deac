// Compares three versions of a value, and decides all that can be decided without asking.

import ./conflicts { ConflictKind, Dispute }
import ./outcomes { Outcome, Part }
import ./values { Value }

type Fields = Map<Text, Value>

const no_fields: Fields = Map()

// A version is none if it has nothing at this place.
pub fn compare(original: read Value?, ours: read Value?, theirs: read Value?) -> Outcome {
  if theirs == original { return :decided(ours) }
  if ours == original { return :decided(theirs) }

  if ours is some(:record(our_fields)) and theirs is some(:record(their_fields)) {
    return :record(compare_fields(fields_of(original), our_fields, their_fields))
  }

  compare_whole(original, ours, theirs)
}

// Takes one side's value as it is, or neither.
fn compare_whole(original: read Value?, ours: read Value?, theirs: read Value?) -> Outcome {
  if theirs == original { return :decided(ours) }
  if ours == original { return :decided(theirs) }
  if ours == theirs { return :decided(ours) }

  kind: ConflictKind = if ours is none or theirs is none {
    :deleted_and_edited
  } else {
    :both_changed
  }

  :disputed(Dispute { kind, original, ours, theirs })
}

// If both sides put a record where there was none, each of them added all of its fields.
fn fields_of(original: read Value?) -> read Fields {
  if original is some(:record(fields)) { fields } else { no_fields }
}

// A field that only the original has was deleted by both sides, so it needs no part.
fn compare_fields(original: Fields, ours: Fields, theirs: Fields) -> List<Part> {
  names = ours.keys() + theirs.keys().filter(name => not ours.has(name))
  names.map(name => Part {
    step: :field(name),
    outcome: compare(original.get(name), ours.get(name), theirs.get(name)),
  })
}
