// The ids of a numbered list's items.

import ./values { Number, Value }

const max_id = 999_999_999_999_999_999

pub type Id = Int where 0 <= it <= max_id

pub fn id_of(version: read Value?) -> Id? {
  some(:number(number)) = version else return none
  Id.of(try number.int())
}

pub fn id_value(id: Id) -> Value { :number(Number.of_int(id)) }

// The new id for each old one, in order of new id.
pub type NewIds = Map<Id, Id>

// Takes each version's ids in its own order, and replaces those of theirs that are new on both
// sides. `held` has the ids that references to the list hold. Returns none if the ids would run
// out.
pub fn new_ids_for(original: Set<Id>, ours: Set<Id>, theirs: Set<Id>, held: Set<Id>) -> NewIds? {
  claim if result is some(replaced) {
    every id: Id {
      replaced.has(id) == (theirs.has(id) and ours.has(id) and not original.has(id))
    }
  }

  // No new id is in use, is held by a reference, or is given out twice.
  claim if result is some(replaced) {
    every id, new_id in replaced {
      not (original.has(new_id) or ours.has(new_id) or theirs.has(new_id) or held.has(new_id))
        and every other, its_id in replaced { other == id or its_id != new_id }
    }
  }

  largest_used = (original.keys() + ours.keys() + theirs.keys()).max() else return NewIds()
  prove every id: Id {
    if original.has(id) or ours.has(id) or theirs.has(id) { id <= largest_used }
  }

  var new_ids = NewIds(), largest = largest_used
  for id in theirs {
    // Each new id is above all those before it, and is one that no reference holds.
    invariant largest_used <= largest
      and every _, given in new_ids { largest_used < given <= largest and not held.has(given) }

    // So no two are the same.
    invariant every one, given in new_ids {
      every other, its_id in new_ids { other == one or its_id != given }
    }

    if original.has(id) or not ours.has(id) { continue }
    largest = try Id.of(largest + 1)
    while held.has(largest) { largest = try Id.of(largest + 1) }
    new_ids[id] = largest
  }

  new_ids
}
