// The spec's three promises, in the words that the claims in compare.stet use.

part of compare

// The promises hold at this place, and at every place inside it that the merge went into.
pub spec fn keeps_promises(
  outcome: Outcome,
  policies: Policies,
  original: read Value?,
  ours: read Value?,
  theirs: read Value?,
) -> Bool {
  // A change that only one side made is taken.
  if same(theirs, original) { return takes(outcome, ours) }
  if same(ours, original) { return takes(outcome, theirs) }

  // Deleting what the other side edited is a conflict, whatever the policies say.
  if is_gone(ours) != is_gone(theirs) { return reports(outcome, original, ours, theirs) }

  // A unit is never mixed.
  if policies.treatment() is :unit { return is_whole(outcome, original, ours, theirs) }

  is_whole(outcome, original, ours, theirs)
    or is_merged_by_policy(outcome, policies, original, ours, theirs)
}

// `unit` is a record of just those of the named fields that exist, or none if none does.
spec fn is_only(unit: Value?, fields: Fields, names: [Text]) -> Bool {
  (if any name in names { fields.has(name) } { unit is some(:record(_)) } else { unit is none })
    and every name: Text {
      identical(field_at(unit, name), if names.has(name) { fields.get(name) } else { none })
    }
}

spec fn takes(outcome: Outcome, version: read Value?) -> Bool {
  outcome is :decided(value) and identical(value, version)
}

spec fn reports(
  outcome: Outcome,
  original: read Value?,
  ours: read Value?,
  theirs: read Value?,
) -> Bool {
  outcome is :disputed(dispute)
    and identical(dispute.original, original)
    and identical(dispute.ours, ours)
    and identical(dispute.theirs, theirs)
}

// It's one side's value, and the other side has no change that it lacks. Or else it's a conflict,
// and both sides did change it.
spec fn is_whole(
  outcome: Outcome,
  original: read Value?,
  ours: read Value?,
  theirs: read Value?,
) -> Bool {
  if same(theirs, original) { return takes(outcome, ours) }
  if same(ours, original) { return takes(outcome, theirs) }
  reports(outcome, original, ours, theirs) or (same(ours, theirs) and takes(outcome, ours))
}

spec fn is_merged_by_policy(
  outcome: Outcome,
  policies: Policies,
  original: read Value?,
  ours: read Value?,
  theirs: read Value?,
) -> Bool {
  match outcome {
    :record(parts) => policies.treatment() is :usual
      and ours is some(:record(our_fields))
      and theirs is some(:record(their_fields))
      and covers_fields(parts, policies, our_fields)
      and covers_fields(parts, policies, their_fields)
      and every part in parts {
        field_keeps_promises(part, policies, fields_of(original), our_fields, their_fields)
      }
    :list(parts, _) => policies.treatment() is :keyed(keys)
      and items_by_key(original, keys) is some(original_items)
      and items_by_key(ours, keys) is some(our_items)
      and items_by_key(theirs, keys) is some(their_items)
      and items_keep_promises(
        parts,
        policies.for_items(keys),
        original_items,
        our_items,
        their_items,
      )
    :decided(_) | :disputed(_) => is_whole(outcome, original, ours, theirs)
      or (outcome is :decided(_) and policies.treatment() is (:tally | :set))
  }
}

spec fn covers_fields(parts: [Part], policies: Policies, fields: Fields) -> Bool {
  every name, _ in fields {
    any part in parts { part.step == step_to(policies, name) }
  }
}

spec fn field_keeps_promises(
  part: Part,
  policies: Policies,
  original: Fields,
  ours: Fields,
  theirs: Fields,
) -> Bool {
  match part.step {
    :field(name) => policies.tied_with(name) is none
      and keeps_promises(
        part.outcome,
        policies.for_field(name),
        original.get(name),
        ours.get(name),
        theirs.get(name),
      )
    :fields(names) =>
      is_whole(part.outcome, only(original, names), only(ours, names), only(theirs, names))
    :item(_) => false
  }
}

spec fn items_keep_promises(
  parts: [Part],
  policies: Policies,
  original: Index,
  ours: Index,
  theirs: Index,
) -> Bool {
  covers_items(parts, ours)
    and covers_items(parts, theirs)
    and every part in parts { item_keeps_promises(part, policies, original, ours, theirs) }
}

spec fn covers_items(parts: [Part], items: Index) -> Bool {
  every identity, _ in items {
    any part in parts { part.step == :item(identity) }
  }
}

spec fn item_keeps_promises(
  part: Part,
  policies: Policies,
  original: Index,
  ours: Index,
  theirs: Index,
) -> Bool {
  part.step is :item(item)
    and keeps_promises(part.outcome, policies, original.get(item), ours.get(item), theirs.get(item))
}
