// Lemmas about the list that an outcome builds, for promise_proofs.stet and one_place.stet.

import ./conflicts { Choices, Conflicts, are_accepted, are_filed }
import ./identities {
  KeyField, Slot, first_with, has_distinct_keys, has_identity, has_keys, have_one_key, is_made_of,
  item_at, keyless_in,
}
import ./locations { Step }
import ./outcomes { Contents, Outcome, Part, are_listed, builds_what_fits }
import ./values { Value, items_in }

pub spec fn identity_in(part: Part) -> [KeyField] {
  if part.step is :item(identity) { identity } else { [] }
}

pub spec fn is_among(item: Value, items: [Value]) -> Bool {
  any other in items { identical(item, other) }
}

pub spec fn is_made_from(list: Value?, contents: Contents) -> Bool {
  (every item in contents.keyless { is_among(item, items_in(list)) })
    and every item in items_in(list) {
      is_among(item, contents.keyless)
        or any part in contents.parts { identical(item_at(list, identity_in(part)), some(item)) }
    }
}

// Each item of a built list is some part's, and is found by that part's identity.
pub proof fn finds_parts(
  outcome: Outcome,
  tree: Value?,
  place: [Step],
  found: Conflicts,
  choices: Choices,
) {
  require outcome is :list(_, _), outcome.is_sound(), outcome.is_listed(place, found)
  require are_filed(found),
    are_accepted(choices, found),
    outcome.builds(tree, place, found, choices)
  claim outcome is :list(contents, _) and every part in contents.parts {
    part.outcome.builds(item_at(tree, identity_in(part)), place + [part.step], found, choices)
  }

  claim outcome is :list(contents, _) and is_made_from(tree, contents)

  if outcome is :list(contents, order) {
    spec sequence = order.orders.arranged(order.leader(place, found, choices))
    finds_each_item(contents, sequence, sequence.size, items_in(tree), place, found, choices)
  }
}

// A built list has no two items with one key, and has each item that has no key once.
pub proof fn repeats_no_item(
  outcome: Outcome,
  tree: Value?,
  keys: [Text],
  place: [Step],
  found: Conflicts,
  choices: Choices,
) {
  require outcome.is_sound(), outcome.is_listed(place, found)
  require are_filed(found),
    are_accepted(choices, found),
    outcome.builds(tree, place, found, choices)
  require outcome is :list(contents, _)
    and (every part in contents.parts { is_made_of(identity_in(part), keys) })
    and every item in contents.keyless { not has_keys(item, keys) }
  claim has_distinct_keys(tree, keys)
  claim outcome is :list(contents, _) and is_permutation(keyless_in(tree, keys), contents.keyless)

  if outcome is :list(contents, order) {
    spec sequence = order.orders.arranged(order.leader(place, found, choices))
    spec items = items_in(tree)
    finds_each_item(contents, sequence, sequence.size, items, place, found, choices)
    keys_stay_distinct(contents.parts, items, keys)
    keeps_keyless_items(contents, sequence, sequence.size, items, keys, place, found, choices)
    picks_each_once(contents.keyless, sequence)
  }
}

// Searching the built list for a part's identity finds what that part came to, and only that.
proof fn finds_each_item(
  contents: Contents,
  order: [Slot],
  count: Int,
  items: [Value],
  place: [Step],
  found: Conflicts,
  choices: Choices,
) {
  spec parts = contents.parts

  require contents.are_sound(), are_listed(parts, place, found)
  require are_filed(found), are_accepted(choices, found)
  require 0 <= count <= order.size, order.all_distinct(slot => slot)
  require contents.build_in_order(order, count, items, place, found, choices)

  claim every item in items {
    is_among(item, contents.keyless) or any part in parts { has_identity(item, identity_in(part)) }
  }

  claim every at, item in contents.keyless {
    if order[..count].has(:keyless(at)) { is_among(item, items) }
  }

  claim every at, part in parts {
    if order[..count].has(:by_key(at)) {
      part.outcome.builds(first_with(items, identity_in(part)), place + [part.step], found, choices)
    } else {
      first_with(items, identity_in(part)) is none
    }
  }

  claim every part in parts {
    every at, item in items {
      every earlier in 0..at {
        not (has_identity(item, identity_in(part))
          and has_identity(items[earlier], identity_in(part)))
      }
    }
  }

  decreases count

  if count == 0 { return }
  spec (last, before) = contents.last_built(order, count, items, place, found, choices)
  finds_each_item(contents, order, count - 1, before, place, found, choices)
  if order[count - 1] is :by_key(own) and last is some(newest) {
    builds_what_fits(parts[own], newest, place, found, choices)
    prove every at, part in parts { has_identity(newest, identity_in(part)) == (at == own) }
  }
}

proof fn keys_stay_distinct(parts: [Part], items: [Value], keys: [Text]) {
  require every part in parts { is_made_of(identity_in(part), keys) }
  require every item in items {
    if has_keys(item, keys) {
      any part in parts { has_identity(item, identity_in(part)) }
    }
  }

  require every part in parts {
    every at, item in items {
      every earlier in 0..at {
        not (has_identity(item, identity_in(part))
          and has_identity(items[earlier], identity_in(part)))
      }
    }
  }

  claim every at, item in items {
    every earlier in 0..at { not have_one_key(items[earlier], item, keys) }
  }
}

// The positions among the items with no key that these slots have, in their order.
spec fn keyless_positions(order: [Slot]) -> [Int] {
  order.filter(slot => slot is :keyless(_)).map(slot => if slot is :keyless(at) { at } else { 0 })
}

spec fn picked(keyless: [Value], order: [Slot]) -> [Value] {
  keyless_positions(order).map(at => keyless.get(at) else Value.null)
}

// The built list's items that have no key are just those that the order picks.
proof fn keeps_keyless_items(
  contents: Contents,
  order: [Slot],
  count: Int,
  items: [Value],
  keys: [Text],
  place: [Step],
  found: Conflicts,
  choices: Choices,
) {
  require contents.are_sound(), are_listed(contents.parts, place, found)
  require are_filed(found), are_accepted(choices, found)
  require every part in contents.parts { is_made_of(identity_in(part), keys) }
  require every item in contents.keyless { not has_keys(item, keys) }
  require 0 <= count <= order.size
  require contents.build_in_order(order, count, items, place, found, choices)
  claim identical(
    items.filter(item => not has_keys(item, keys)),
    picked(contents.keyless, order[..count]),
  )
  decreases count

  if count == 0 { return }
  spec (last, before) = contents.last_built(order, count, items, place, found, choices)
  keeps_keyless_items(contents, order, count - 1, before, keys, place, found, choices)
  if order[count - 1] is :by_key(at) {
    builds_what_fits(contents.parts[at], last, place, found, choices)
  }
}

proof fn counts_positions(order: [Slot], wanted: Int) {
  require order.all_distinct(slot => slot)
  claim keyless_positions(order).count_of(wanted) == if order.has(:keyless(wanted)) { 1 } else { 0 }

  if not order.is_empty() { counts_positions(order[..order.size - 1], wanted) }
}

proof fn is_there_once(order: [Int], wanted: Int) {
  require order.all_distinct(at => at)
  claim order.count_of(wanted) == if order.has(wanted) { 1 } else { 0 }

  if not order.is_empty() { is_there_once(order[..order.size - 1], wanted) }
}

proof fn picks_each_once(keyless: [Value], order: [Slot]) {
  require order.all_distinct(slot => slot)
  require every at: Int { order.has(:keyless(at)) == (0 <= at < keyless.size) }
  claim is_permutation(picked(keyless, order), keyless)

  spec positions = keyless_positions(order)
  spec all = range_list(0, keyless.size)

  // Both lists have each position once, so they pick out the same items.
  prove every at in positions + all { positions.count_of(at) == 1 and all.count_of(at) == 1 } by {
    counts_positions(order, at)
    prove 0 <= at < keyless.size and all[at] == at
    is_there_once(all, at)
  }

  prove is_permutation(positions, all)
  prove identical(all.map(at => keyless.get(at) else Value.null), keyless)
}
