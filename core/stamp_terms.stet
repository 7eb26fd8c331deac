// The words that the claims in stamps.stet use.

part of stamps

pub spec fn can_compare(stamp: Value?, other: Value?) -> Bool {
  (stamp, other) is ((some(:number(_)), some(:number(_))) | (some(:text(_)), some(:text(_))))
}

pub spec fn is_after(stamp: Value?, other: Value?) -> Bool {
  (stamp is some(:number(this)) and other is some(:number(that)) and this.compare(that) > 0)
    or (stamp is some(:text(later)) and other is some(:text(earlier)) and earlier < later)
}

// The two sides made the same edit of a unit, or `dropped` made none, apart from its stamps.
pub spec fn stands_for_both(
  policies: Policies,
  original: Value?,
  kept: Value?,
  dropped: Value?,
) -> Bool {
  policies.has_stamp()
    and (is_restamp_of(kept, policies, original, kept, dropped)
      or is_restamp_of(original, policies, original, kept, dropped))
}

// Wherever `dropped` differs from `base`, it has a stamp, and merging that would give `kept`'s.
pub spec fn is_restamp_of(
  base: Value?,
  policies: Policies,
  original: Value?,
  kept: Value?,
  dropped: Value?,
) -> Bool {
  decreases (height(dropped), 1)

  if alike(dropped, base) { return true }
  if not policies.has_stamp() or alike(kept, original) { return false }
  match policies.treatment() {
    :latest =>
      can_compare(dropped, kept) and (alike(dropped, original) or not is_after(dropped, kept))
    :usual | :unit => is_restamped_record(base, policies, original, kept, dropped)
    :keyed(keying) => is_restamped_list(
      base,
      policies.for_merging_items(keying.keys()),
      keying,
      original,
      kept,
      dropped,
    )
    :tally | :set => false
  }
}

spec fn is_restamped_record(
  base: Value?,
  policies: Policies,
  original: Value?,
  kept: Value?,
  dropped: Value?,
) -> Bool {
  decreases (height(dropped), 0)

  kept is some(:record(_))
    and dropped is some(:record(fields))
    and (base is some(:record(_)) or (is_gone(base) and not fields.is_empty()))
    and every name: Text {
      is_restamp_of(
        field_at(base, name),
        policies.for_field(name),
        field_at(original, name),
        field_at(kept, name),
        field_at(dropped, name),
      )
    }
}

spec fn is_restamped_list(
  base: Value?,
  policies: Policies,
  keying: Keying,
  original: Value?,
  kept: Value?,
  dropped: Value?,
) -> Bool {
  decreases (height(dropped), 0)

  kept is some(:list(_))
    and dropped is some(:list(items))
    and base is some(:list(base_items))
    and items.size == base_items.size
    and keying.suits(original, kept, dropped)
    and every at, item in items {
      alike(item, base_items[at])
        or (identity_of(item, keying.keys()) is some(key)
          and not (keying is :by_number(_) and item_at(original, key) is none)
          and is_restamp_of(
            base_items[at],
            policies,
            item_at(original, key),
            item_at(kept, key),
            item,
          ))
    }
}

pub proof fn only_one_is_later(stamp: Value?, other: Value?) {
  claim not (is_after(stamp, other) and is_after(other, stamp))
}
