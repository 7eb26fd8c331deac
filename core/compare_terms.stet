// How a comparison follows the rulings, in the words that the claims in compare.stet use.

part of compare

// The outcome is as ruled at this place, and at every place inside it that the merge goes into.
pub spec fn is_as_ruled(
  outcome: Outcome,
  policies: Policies,
  original: Value?,
  ours: Value?,
  theirs: Value?,
) -> Bool {
  match ruling(policies, original, ours, theirs) {
    :by_field => outcome is :record(parts)
      and covers_fields(parts, policies, fields_of(ours))
      and covers_fields(parts, policies, fields_of(theirs))
      and every part in parts {
        field_is_as_ruled(part, policies, fields_of(original), fields_of(ours), fields_of(theirs))
      }
    :by_item(keys) => outcome is :list(contents, _)
      and identical(contents.keyless, keyless_in(ours, keys) + keyless_in(theirs, keys))
      and items_are_as_ruled(
        contents.parts,
        policies.for_merging_items(keys),
        keys,
        original,
        ours,
        theirs,
      )
    other => follows(outcome, other, original, ours, theirs)
  }
}

// The same, for a place that the merge doesn't go into.
pub spec fn follows(
  outcome: Outcome,
  ruled: Ruling,
  original: Value?,
  ours: Value?,
  theirs: Value?,
) -> Bool {
  match ruled {
    :conflict(kind) => outcome is :disputed(dispute)
      and dispute.kind == kind
      and identical(dispute.original, original)
      and identical(dispute.ours, ours)
      and identical(dispute.theirs, theirs)
    else => outcome is :decided(value) and ruled.gives(value, original, ours, theirs)
  }
}

// Fields that travel together share one step, and each of the others has its own.
spec fn is_step_of(step: Step, policies: Policies) -> Bool {
  match step {
    :field(name) => policies.tied_with(name) is none
    :fields(names) => every name in names { policies.tied_with(name) == some(names) }
    :item(_) => false
  }
}

spec fn covers_fields(parts: [Part], policies: Policies, fields: Fields) -> Bool {
  every name, _ in fields {
    any part in parts { part.step == step_to(policies, name) }
  }
}

pub spec fn field_is_as_ruled(
  part: Part,
  policies: Policies,
  original: Fields,
  ours: Fields,
  theirs: Fields,
) -> Bool {
  is_step_of(part.step, policies) and match part.step {
    :field(name) => is_as_ruled(
      part.outcome,
      policies.for_field(name),
      original.get(name),
      ours.get(name),
      theirs.get(name),
    )
    :fields(names) => {
      (was, our_unit, their_unit) = (only(original, names), only(ours, names), only(theirs, names))
      is_only(was, original, names)
        and is_only(our_unit, ours, names)
        and is_only(their_unit, theirs, names)
        and follows(
          part.outcome,
          unit_ruling(policies, was, our_unit, their_unit),
          was,
          our_unit,
          their_unit,
        )
    }
    :item(_) => false
  }
}

// `policies` are those for each item.
spec fn items_are_as_ruled(
  parts: [Part],
  policies: Policies,
  keys: [Text],
  original: Value?,
  ours: Value?,
  theirs: Value?,
) -> Bool {
  covers_items(parts, keys, ours) and covers_items(parts, keys, theirs) and every part in parts {
    item_is_as_ruled(part, policies, keys, original, ours, theirs)
  }
}

spec fn covers_items(parts: [Part], keys: [Text], version: Value?) -> Bool {
  every identity: Identity {
    if is_made_of(identity, keys) and item_at(version, identity) is not none {
      any part in parts { part.step == :item(identity) }
    }
  }
}

spec fn item_is_as_ruled(
  part: Part,
  policies: Policies,
  keys: [Text],
  original: Value?,
  ours: Value?,
  theirs: Value?,
) -> Bool {
  part.step is :item(item)
    and is_made_of(item, keys)
    and is_as_ruled(
      part.outcome,
      policies_for_item(policies, item, keys, original, ours, theirs),
      item_at(original, item),
      item_at(ours, item),
      item_at(theirs, item),
    )
}

pub proof fn identities_are_apart(a: Identity, b: Identity, keys: [Text]) {
  require is_made_of(a, keys), is_made_of(b, keys), a != b
  claim are_apart(:item(a), :item(b))
}

// Key fields are exempt from policies, and the versions agree on them, so they're taken as they
// are.
proof fn items_keep_their_keys(
  outcome: Outcome,
  policies: Policies,
  identity: Identity,
  original: Value?,
  ours: Value?,
  theirs: Value?,
) {
  require is_as_ruled(outcome, policies, original, ours, theirs)
  require every key in identity { policies.is_key(key.name) }
  require Step.item(identity).admits(original),
    Step.item(identity).admits(ours),
    Step.item(identity).admits(theirs)
  claim outcome.fits(:item(identity))

  if ruling(policies, original, ours, theirs) is :by_field and outcome is :record(parts) {
    prove every key in identity { keeps_key(parts, key) } by {
      prove policies.tied_with(key.name) is none
      prove policies.for_field(key.name).treatment() is :usual
      prove alike(field_at(ours, key.name), field_at(theirs, key.name))
      prove any part in parts { part.step == :field(key.name) }
    }
  }
}
