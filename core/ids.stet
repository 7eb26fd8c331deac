// The ids of a numbered list's items.

import ./values { Number, Value }

const max_id = 999_999_999_999_999_999

pub type Id = Int where 0 <= it <= max_id

pub fn id_of(version: read Value?) -> Id? {
  some(:number(number)) = version else return none
  Id.of(try number.int())
}

pub fn id_value(id: Id) -> Value { :number(Number.of_int(id)) }

// The new id for each old one, in order of new id.
pub type NewIds = Map<Id, Id>

// Takes each version's ids in its own order, and replaces those of theirs that are new on both
// sides. Returns none if the ids would run out.
pub fn new_ids_for(original: Set<Id>, ours: Set<Id>, theirs: Set<Id>) -> NewIds? {
  var largest = (original.keys() + ours.keys() + theirs.keys()).max() else return NewIds()
  var new_ids = NewIds()
  for id in theirs {
    if original.has(id) or not ours.has(id) { continue }
    largest = try Id.of(largest + 1)
    new_ids[id] = largest
  }

  new_ids
}
