// Lines up the three versions of a keyed list, and says which of their items are the same ones.
// Comparing and renumbering both go by this.

import ./identities { Identity, Items, KeyField, Keying }
import ./policies { Policies }
import ./rulings { both_added_an_item, both_deleted_an_item, can_match_items }
import ./values { Value }

pub type Lists {
  pub readonly original: Items,
  pub readonly ours: Items,
  pub readonly theirs: Items,
  // Both sides deleted the same item.
  has_lost_an_item: Bool,
}

pub spec fn Lists.are_those_of(
  self,
  keys: [Text],
  original: Value?,
  ours: Value?,
  theirs: Value?,
) -> Bool {
  @original.are_those_of(original, keys)
    and @ours.are_those_of(ours, keys)
    and @theirs.are_those_of(theirs, keys)
    and @has_lost_an_item == both_deleted_an_item(keys, original, ours, theirs)
}

// Returns none if a version doesn't suit the keying.
pub fn Lists.of(
  keying: Keying,
  original: read Value?,
  ours: read Value?,
  theirs: read Value?,
) -> Lists? {
  from original, ours, theirs
  claim (result is not none) == keying.suits(original, ours, theirs)
  claim if result is some(lists) { lists.are_those_of(keying.keys(), original, ours, theirs) }

  old_items = try keying.old_items(original)
  our_items = try keying.items(ours)
  their_items = try keying.items(theirs)
  has_lost_an_item = old_items.by_key.any(
    (item, _) => not our_items.by_key.has(item) and not their_items.by_key.has(item)
  )

  Lists { original: old_items, ours: our_items, theirs: their_items, has_lost_an_item }
}

// The same, but it also returns none if the sides' new items can't be kept apart. The list is then
// a misfit, so the merge doesn't go into its items.
pub fn Lists.matched(
  policies: Policies,
  keying: Keying,
  original: read Value?,
  ours: read Value?,
  theirs: read Value?,
) -> Lists? {
  from original, ours, theirs
  claim (result is not none) == can_match_items(policies, keying, original, ours, theirs)
  claim if result is some(lists) { lists.are_those_of(keying.keys(), original, ours, theirs) }

  lists = try Lists.of(keying, original, ours, theirs)
  prove lists.share_a_new_key() == both_added_an_item(keying.keys(), original, ours, theirs)
  if keying is :by_number(_) and lists.share_a_new_key() { return none }

  // Under a new key, an old item with no id looks like one that each side added.
  if policies.may_be_renamed and lists.both_have_keyless_items() { return none }
  lists
}

fn Lists.share_a_new_key(self) -> Bool {
  @ours.by_key.any((item, _) => not @original.by_key.has(item) and @theirs.by_key.has(item))
}

fn Lists.both_have_keyless_items(self) -> Bool {
  not @ours.keyless.is_empty() and not @theirs.keyless.is_empty()
}

// Returns our items that have keys, and then those that only they have. One that only the original
// has was deleted by both sides, so there's nothing to merge.
pub fn Lists.kept_items(self) -> Set<Identity> {
  claim every item: Identity {
    result.has(item) == (@ours.by_key.has(item) or @theirs.by_key.has(item))
  }

  var items = Set<Identity>()
  items.reserve(@ours.by_key.size)
  for item, _ in @ours.by_key { items.add(item) }
  for item, _ in @theirs.by_key { items.add(item) }
  items
}

// If both sides deleted an item, any that the original lacks may be that one under a new key. What
// looks new inside it may then have been there before, so nothing there is added up or renumbered.
pub fn Lists.may_be_renamed(self, item: [KeyField]) -> Bool {
  @has_lost_an_item and not @original.by_key.has(item)
}
