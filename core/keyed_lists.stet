// Compares three versions of a keyed list, item by item, and works out the merged list's order.

part of compare

// `policies` are those for each item. Returns none if the list is a misfit.
fn compare_items(
  policies: Policies,
  keying: Keying,
  original: read Value?,
  ours: Value,
  theirs: Value,
) -> Outcome? {
  proved require every name in keying.keys() { policies.is_key(name) }
  claim if result is some(outcome) { outcome.is_sound() }
  claim (result is not none) == can_match_items(policies, keying, original, ours, theirs)
  claim if result is some(outcome) {
    outcome is :list(contents, _)
      and identical(
        contents.keyless,
        keyless_in(ours, keying.keys()) + keyless_in(theirs, keying.keys()),
      )
      and items_are_as_ruled(contents.parts, policies, keying.keys(), original, ours, theirs)
  }

  lists = try Lists.matched(policies, keying, original, ours, theirs)
  items = lists.kept_items()
  spec versions = Versions { policies, original, ours, theirs }
  contents = Contents {
    parts: compare_each(policies, lists, items, proof_only(keying.keys()), proof_only(versions)),
    keyless: copy lists.ours.keyless + lists.theirs.keyless,
  }

  order = order_of(lists, items, contents)
  Outcome.list(contents, Box.of(order))
}

// Returns a part for each of `items`, in their order. The last two are only there for the claims.
fn compare_each(
  policies: Policies,
  lists: Lists,
  items: Set<Identity>,
  keys: ProofOnly<List<Text>>,
  list: ProofOnly<Versions>,
) -> List<Part> {
  proved require lists.are_those_of(keys, list.original, list.ours, list.theirs)
  proved require every name in keys { policies.is_key(name) }
  proved require every item in items { is_made_of(item, keys) }
  claim result.size == items.size
    and every at, part in result { part.step == :item(items.key_at(at)) }
  claim every part in result {
    item_is_as_ruled(part, policies, keys, list.original, list.ours, list.theirs)
  }

  claim are_sound(result)

  if_renamed = policies.for_renamed()
  var parts = List<Part>()
  parts.reserve(items.size)
  for at in 0..items.size {
    invariant parts.size == at and every i in 0..at { parts[i].step == :item(items.key_at(i)) }
    invariant every part in parts { part.outcome.is_sound() and part.outcome.fits(part.step) }
    invariant every part in parts {
      item_is_as_ruled(part, policies, keys, list.original, list.ours, list.theirs)
    }

    item = items.key_at(at)
    own_policies = if lists.may_be_renamed(item) { if_renamed } else { policies }
    prove identical(
      own_policies,
      policies_for_item(policies, item, keys, list.original, list.ours, list.theirs),
    )
    outcome = compare(
      own_policies,
      lists.original.by_key.get(item),
      lists.ours.by_key.get(item),
      lists.theirs.by_key.get(item),
    )
    proof items_keep_their_keys(
      outcome,
      own_policies,
      item,
      item_at(list.original, item),
      item_at(list.ours, item),
      item_at(list.theirs, item),
    )
    parts.push(Part { step: :item(item), outcome })
  }

  prove every at, part in parts {
    every earlier in 0..at { are_apart(parts[earlier].step, part.step) }
  } by {
    identities_are_apart(items.key_at(earlier), items.key_at(at), keys)
  }

  parts
}

// `contents` has a part for each of `items`, and our items that have no key before theirs.
fn order_of(lists: Lists, items: Set<Identity>, contents: Contents) -> ItemOrder {
  proved require lists.original.are_slotted()
    and lists.ours.are_slotted()
    and lists.theirs.are_slotted()
  proved require contents.parts.size == items.size
    and contents.keyless.size == lists.ours.keyless.size + lists.theirs.keyless.size
  proved require every item in items {
    lists.ours.by_key.has(item) or lists.theirs.by_key.has(item)
  }

  claim contents.are_placed_by(result.orders)
  claim if result.lead is :disputed(dispute) { dispute.kind is :order }

  orders = Orders.of(
    merged_slots(lists.original, items),
    merged_slots(lists.ours, items),
    merged_slots(lists.theirs, items, keyless_before: lists.ours.keyless.size),
    slot => contents.is_deleted(slot),
  )

  lead: Lead = if orders.lead() is some(version) {
    :decided(version)
  } else {
    :disputed(order_dispute(orders, items))
  }

  ItemOrder { orders, lead }
}

// Returns the slot that each of a version's items has in the merged list's contents, in that
// version's order. `keyless_before` counts the items with no key that the other side put there.
fn merged_slots(version: Items, items: Set<Identity>, keyless_before: Size = 0) -> Set<Slot> {
  proved require version.are_slotted()
  claim every slot: Slot {
    result.has(slot) == match slot {
      :by_key(at) => 0 <= at < items.size and version.by_key.has(items.key_at(at))
      :keyless(at) => keyless_before <= at < keyless_before + version.keyless.size
    }
  }

  Set.of(version.slots.filter_map(slot => match slot {
    :by_key(at) => some(Slot.by_key(try items.position(version.by_key.key_at(at))))
    :keyless(at) => some(Slot.keyless(keyless_before + at))
  }))
}

fn order_dispute(orders: Orders<Slot>, items: Set<Identity>) -> Dispute {
  Dispute {
    kind: :order,
    original: keys_in_order(orders.shared(:original), items),
    ours: keys_in_order(orders.shared(:ours), items),
    theirs: keys_in_order(orders.shared(:theirs), items),
  }
}

fn keys_in_order(order: [Slot], items: Set<Identity>) -> Value {
  :list(order.map(slot => {
    :by_key(at) = slot else panic("an item with no key is only on one side")
    identities.as_record(items.key_at(at))
  }))
}
