// Finds the changes that following references would hide. That takes a stale reference: if the
// original's order still has a deleted phone 3, and they point it at their new phone 2, making that
// 3 looks like no edit at all. If we deleted the order, it would go with no conflict.

import ./identities { Keying, identity_of }
import ./policies { Policies }
import ./sets { members_of }
import ./stamps { supersedes }
import ./values { Value, fields_of, items_of, only, same }

// `saved` is their version as it was given, and `followed` is the same once it's been renumbered.
pub fn hides_a_change(
  policies: Policies,
  original: read Value?,
  ours: read Value?,
  saved: Value,
  followed: Value,
) -> Bool {
  if not policies.has_reference() or same(ours, original) or same(saved, followed) { return false }
  our_value = ours else Value.null
  if our_value is :null {
    return saved is (:record(_) | :list(_)) and same(followed, original)
  }

  if hides_an_edit_of_a_unit(policies, original, our_value, saved, followed) { return true }
  if saved is :record(fields) {
    // allow(may-not-terminate): each call is a level deeper in the caller's trees.
    return fields.any(
      (name, field) => hides_a_change(
        policies.for_field(name),
        fields_of(original).get(name),
        fields_of(ours).get(name),
        field,
        fields_of(followed)[name],
      )
    )
  }

  is_hidden = match policies.treatment() {
    :keyed(keying) =>
      hides_an_item(policies.for_items(keying.keys()), keying, original, our_value, saved, followed)
    :set => hides_a_member(original, our_value, saved, followed)
    :usual | :unit | :tally | :latest => some(false)
  }

  // A misfit is reported, unless they now seem not to have changed it.
  is_hidden else same(followed, original)
}

// Whether their edit of this unit, or of one of this record's groups, would pass for a new stamp.
fn hides_an_edit_of_a_unit(
  policies: Policies,
  original: read Value?,
  ours: Value,
  saved: Value,
  followed: Value,
) -> Bool {
  if not policies.has_stamp() { return false }
  if policies.treatment() is :unit {
    return now_gives_way(policies, original, ours, saved, followed)
  }

  fields_of(saved).any((name, _) => {
    policies.tied_with(name) is some(names)
      and now_gives_way(
        policies,
        only(fields_of(original), names),
        only(fields_of(ours), names),
        only(fields_of(saved), names),
        only(fields_of(followed), names),
      )
  })
}

// Whether stamps decide the unit for us, but only once theirs has been renumbered.
fn now_gives_way(
  policies: Policies,
  original: read Value?,
  ours: read Value?,
  saved: read Value?,
  followed: read Value?,
) -> Bool {
  if same(ours, original) or same(followed, original) or same(ours, followed) { return false }
  supersedes(policies, original, ours, followed) and not supersedes(policies, original, ours, saved)
}

// `policies` are those for each item. Returns none if the list is a misfit.
fn hides_an_item(
  policies: Policies,
  keying: Keying,
  original: read Value?,
  ours: Value,
  saved: Value,
  followed: Value,
) -> Bool? {
  lists = try keying.lists(original, ours, followed)
  keys = keying.keys()
  saved_items = try items_of(saved)
  for at, item in try items_of(followed) {
    key = identity_of(item, keys) else continue
    was = lists.original.by_key.get(key)
    our_item = lists.ours.by_key.get(key)
    if hides_a_change(policies, was, our_item, saved_items[at], item) { return true }

    saved_key = identity_of(saved_items[at], keys) else panic("only numbers are replaced")
    if saved_key == key { continue }

    // It would stand in for an item that they deleted and we edited.
    if was is not none and our_item is not none and not same(our_item, was) { return true }

    // They edited it and we deleted it, but it would pass for a new one.
    if lists.original.by_key.get(saved_key) is some(before)
        and not lists.ours.by_key.has(saved_key)
        and not same(saved_items[at], before) {
      return true
    }
  }

  false
}

// Whether one of their members would pass for one that we removed. Returns none for a misfit.
fn hides_a_member(original: read Value?, ours: Value, saved: Value, followed: Value) -> Bool? {
  members = try members_of(try items_of(original))
  removed = members.difference(try members_of(try items_of(ours)))
  saved_members = try items_of(saved)
  for at, member in try items_of(followed) {
    if member != saved_members[at] and removed.has(try member.scalar()) { return true }
  }

  false
}
