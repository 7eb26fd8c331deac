// Chooses between two sides' stamps, and between units that would only conflict over their stamps.

part stamp_terms

import ./identities { Keying, identity_of, item_at }
import ./policies { Policies }
import ./values { Value, alike, field_at, fields_of, height, is_gone, same }

// Returns none unless they're two numbers or two texts. UTF-8 sorts by code point.
pub fn is_later(stamp: read Value?, other: read Value?) -> Bool? {
  claim result == if can_compare(stamp, other) { some(is_after(stamp, other)) } else { none }

  match (stamp, other) {
    (some(:number(this)), some(:number(that))) => this.compare(that) > 0
    (some(:text(this)), some(:text(that))) => this > that
    else => none
  }
}

// Whether one side's unit can be taken whole, because the other side made the same edit or only
// stamped it again. A unit is never mixed, so `kept` has to have each of the later stamps itself.
pub fn supersedes(
  policies: Policies,
  original: read Value?,
  kept: read Value?,
  dropped: read Value?,
) -> Bool {
  claim result == stands_for_both(policies, original, kept, dropped)

  policies.has_stamp()
    and (only_restamps(kept, policies, original, kept, dropped)
      or only_restamps(original, policies, original, kept, dropped))
}

// Whether `dropped` is the same as `base`, apart from stamps that give way to those of `kept`.
fn only_restamps(
  base: read Value?,
  policies: Policies,
  original: read Value?,
  kept: read Value?,
  dropped: read Value?,
) -> Bool {
  claim result == is_restamp_of(base, policies, original, kept, dropped)

  if same(dropped, base) { return true }

  // A change that only one side made never gives way, even if it's to an earlier stamp.
  if not policies.has_stamp() or same(kept, original) { return false }
  match policies.treatment() {
    :latest =>
      is_later(dropped, kept) is some(is_newer) and (not is_newer or same(dropped, original))
    // allow(may-not-terminate): each call is a level deeper in the caller's trees.
    :usual | :unit => only_restamps_fields(base, policies, original, kept, dropped)
    :keyed(keying) => only_restamps_items(
      base,
      policies.for_merging_items(keying.keys()),
      keying,
      original,
      kept,
      dropped,
    )
    :tally | :set => false
  }
}

fn only_restamps_fields(
  base: read Value?,
  policies: Policies,
  original: read Value?,
  kept: read Value?,
  dropped: read Value?,
) -> Bool {
  claim result == is_restamped_record(base, policies, original, kept, dropped)

  some(:record(kept_fields)) = kept else return false
  some(:record(fields)) = dropped else return false

  // A record may have been added just to hold its stamps.
  is_added = base is (none | some(:null)) and not fields.is_empty()
  if base is not some(:record(_)) and not is_added { return false }
  for name in Set.of(fields.keys() + fields_of(base).keys()) {
    if not only_restamps(
      fields_of(base).get(name),
      policies.for_field(name),
      fields_of(original).get(name),
      kept_fields.get(name),
      fields.get(name),
    ) {
      return false
    }
  }

  true
}

// `policies` are those for each item. Moving an item is an edit of its unit.
fn only_restamps_items(
  base: read Value?,
  policies: Policies,
  keying: Keying,
  original: read Value?,
  kept: read Value?,
  dropped: read Value?,
) -> Bool {
  claim result == is_restamped_list(base, policies, keying, original, kept, dropped)

  some(:list(base_items)) = base else return false
  some(:list(items)) = dropped else return false
  if kept is not some(:list(_)) or items.size != base_items.size { return false }
  old_items = keying.old_items(original) else return false
  kept_items = keying.items(kept) else return false
  if keying.items(dropped) is none { return false }
  keys = keying.keys()
  for at, item in items {
    if same(item, base_items[at]) { continue }
    key = identity_of(item, keys) else return false
    was = old_items.by_key.get(key)

    // A numbered list's new items are never matched, so their stamps aren't a pair.
    if keying is :by_number(_) and was is none { return false }
    if not only_restamps(base_items[at], policies, was, kept_items.by_key.get(key), item) {
      return false
    }
  }

  true
}
