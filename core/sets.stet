// Merges lists in which only membership counts.

import ./ordering { Orders }
import ./values { Scalar, Value }

// Returns none if a version isn't a list of plain values. A record can't be a member, because an
// edit of it would look like a removal and an addition, and so would undo the other side's removal.
pub fn merge_set(original: read Value?, ours: Value, theirs: Value) -> Value? {
  var orders = Orders {
    original: try members_of(try values.items_of(original)),
    ours: try members_of(try values.items_of(ours)),
    theirs: try members_of(try values.items_of(theirs)),
  }

  removed = orders.original.difference(orders.ours.intersection(orders.theirs))
  orders.drop(member => removed.has(member))

  // A set's order is kept where that's possible, but isn't worth a conflict.
  Value.list(orders.arranged(orders.lead() else :ours).map(member => member.value()))
}

fn members_of(items: [Value]) -> Set<Scalar>? {
  var members = Set<Scalar>()
  for item in items { members.add(try item.scalar()) }
  members
}
