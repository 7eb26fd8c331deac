// Merges lists in which only membership counts.

import ./ordering { Orders }
import ./values { Scalar, Value, is_gone, is_plain, is_scalar, items_in }

// A set that's missing or null has no members.
pub spec fn is_set(version: Value?) -> Bool {
  is_gone(version) or (version is some(:list(items)) and every item in items { is_plain(item) })
}

pub spec fn has_member(version: Value?, member: Scalar) -> Bool {
  any item in items_in(version) { is_scalar(item, member) }
}

// A member that either side added is there, and one that either removed isn't. The rest are as they
// were.
pub spec fn has_both_memberships(
  merged: Value?,
  original: Value?,
  ours: Value?,
  theirs: Value?,
) -> Bool {
  merged is some(:list(_)) and is_set(merged) and every member: Scalar {
    has_member(merged, member)
      == if has_member(original, member) {
        has_member(ours, member) and has_member(theirs, member)
      } else {
        has_member(ours, member) or has_member(theirs, member)
      }
  }
}

// Returns none if a version isn't a list of plain values. A record can't be a member, because an
// edit of it would look like a removal and an addition, and so would undo the other side's removal.
pub fn merge_set(original: read Value?, ours: Value, theirs: Value) -> Value? {
  claim (result is not none) == (is_set(original) and is_set(ours) and is_set(theirs))
  claim result is none or has_both_memberships(result, original, ours, theirs)

  members = try members_of(try values.items_of(original))
  our_members = try members_of(try values.items_of(ours))
  their_members = try members_of(try values.items_of(theirs))
  removed = members.difference(our_members.intersection(their_members))
  orders = Orders.of(members, our_members, their_members, member => removed.has(member))

  // A set's order is kept where that's possible, but isn't worth a conflict.
  Value.list(orders.arranged(orders.lead() else :ours).map(member => member.value()))
}

fn members_of(items: [Value]) -> Set<Scalar>? {
  claim (result is not none) == every item in items { is_plain(item) }
  claim if result is some(members) {
    every member: Scalar {
      members.has(member) == any item in items { is_scalar(item, member) }
    }
  }

  var members = Set<Scalar>()
  for item in items { members.add(try item.scalar()) }
  members
}
