// What has to happen at one place, given its policy and its three versions. Only claims use this.

import ./conflicts { ConflictKind }
import ./identities { Identity, Keying, is_made_of, item_at, keyless_in }
import ./policies { Policies }
import ./sets { has_both_memberships, is_set }
import ./stamps { can_compare, is_after, stands_for_both }
import ./tallies { can_add_up, has_both_changes }
import ./values { Value, alike, is_gone }

pub type Ruling =
  | take_ours
  | take_theirs
  | add_changes
  | merge_members
  | conflict(ConflictKind)
  // Each field or item has a ruling of its own.
  | by_field
  | by_item(List<Text>)

pub spec fn ruling(policies: Policies, original: Value?, ours: Value?, theirs: Value?) -> Ruling {
  // A policy only matters if both sides changed the value and kept it.
  if alike(theirs, original) or alike(ours, original) or is_gone(ours) or is_gone(theirs) {
    return whole_ruling(original, ours, theirs)
  }

  match policies.treatment() {
    :usual if ours is some(:record(_)) and theirs is some(:record(_)) => :by_field
    :usual => whole_ruling(original, ours, theirs)
    :unit => unit_ruling(policies, original, ours, theirs)
    :tally if policies.may_be_renamed and ours is some(:number(_)) and theirs is some(:number(_)) =>
      :conflict(:both_changed)
    :tally if can_add_up(original, ours, theirs) => :add_changes
    :set if is_set(original) and is_set(ours) and is_set(theirs) => :merge_members
    :keyed(keying) if can_match_items(policies, keying, original, ours, theirs) =>
      :by_item(keying.keys())
    :latest if is_after(theirs, ours) => :take_theirs
    :latest if can_compare(theirs, ours) => :take_ours
    else => :conflict(:misfit)
  }
}

// A numbered list's new items are never matched, so no two of them may have one id. In an item
// that may only have a new key, two that have no id may also be one old item.
pub spec fn can_match_items(
  policies: Policies,
  keying: Keying,
  original: Value?,
  ours: Value?,
  theirs: Value?,
) -> Bool {
  keying.suits(original, ours, theirs)
    and not (keying is :by_number(_) and both_added_an_item(keying.keys(), original, ours, theirs))
    and not (policies.may_be_renamed and both_lack_an_id(keying.keys(), ours, theirs))
}

spec fn both_lack_an_id(keys: [Text], ours: Value?, theirs: Value?) -> Bool {
  not keyless_in(ours, keys).is_empty() and not keyless_in(theirs, keys).is_empty()
}

pub spec fn both_added_an_item(
  keys: [Text],
  original: Value?,
  ours: Value?,
  theirs: Value?,
) -> Bool {
  any item: Identity {
    is_made_of(item, keys)
      and item_at(original, item) is none
      and item_at(ours, item) is not none
      and item_at(theirs, item) is not none
  }
}

// The policies for one item of a keyed list, given those for each item and the list's versions. If
// both sides deleted an item, any that the original lacks may be that one under a new key.
pub spec fn policies_for_item(
  policies: Policies,
  item: Identity,
  keys: [Text],
  original: Value?,
  ours: Value?,
  theirs: Value?,
) -> Policies {
  if item_at(original, item) is none and both_deleted_an_item(keys, original, ours, theirs) {
    policies.for_renamed()
  } else {
    policies
  }
}

pub spec fn both_deleted_an_item(
  keys: [Text],
  original: Value?,
  ours: Value?,
  theirs: Value?,
) -> Bool {
  any item: Identity {
    is_made_of(item, keys)
      and item_at(original, item) is not none
      and item_at(ours, item) is none
      and item_at(theirs, item) is none
  }
}

// For a unit or a group, whose stamps may spare it a conflict.
pub spec fn unit_ruling(
  policies: Policies,
  original: Value?,
  ours: Value?,
  theirs: Value?,
) -> Ruling {
  match whole_ruling(original, ours, theirs) {
    :conflict(_) if stands_for_both(policies, original, ours, theirs) => :take_ours
    :conflict(_) if stands_for_both(policies, original, theirs, ours) => :take_theirs
    ruled => ruled
  }
}

// For a value that's never taken apart.
pub spec fn whole_ruling(original: Value?, ours: Value?, theirs: Value?) -> Ruling {
  if alike(theirs, original) { return :take_ours }
  if alike(ours, original) { return :take_theirs }
  if alike(ours, theirs) { return :take_ours }
  :conflict(if ours is none or theirs is none { :deleted_and_edited } else { :both_changed })
}

// Whether the ruling decides the place, and this is a value that it can have.
pub spec fn Ruling.gives(
  self,
  merged: Value?,
  original: Value?,
  ours: Value?,
  theirs: Value?,
) -> Bool {
  match self {
    :take_ours => identical(merged, ours)
    :take_theirs => identical(merged, theirs)
    :add_changes => has_both_changes(merged, original, ours, theirs)
    :merge_members => has_both_memberships(merged, original, ours, theirs)
    :conflict(_) | :by_field | :by_item(_) => false
  }
}
