// Joins what's proved of comparing, listing and building into what promises.stet promises.

import ./compare { field_is_as_ruled, is_as_ruled }
import ./conflicts { Choices, Conflict, Conflicts, are_accepted, are_filed }
import ./identities {
  Identity, KeyField, Slot, first_with, has_identity, has_keys, is_made_of, item_at, keyless_in,
  have_one_key,
}
import ./locations { Step }
import ./outcomes { Contents, Outcome, Part, are_listed, builds_what_fits }
import ./policies
import ./promises { Versions, is_called_for, is_merged, is_unit_merged }
import ./values { Value, field_at, fields_of }

pub spec fn is_outcome_of(outcome: Outcome, versions: Versions) -> Bool {
  is_as_ruled(outcome, versions.policies, versions.original, versions.ours, versions.theirs)
    and outcome.is_sound()
}

pub proof fn raises_what_is_called_for(
  outcome: Outcome,
  versions: Versions,
  conflict: Conflict,
  depth: Int,
) {
  require is_outcome_of(outcome, versions), outcome.raises(conflict, depth)
  claim is_called_for(conflict, versions, depth)

  if outcome is (:record(parts) | :list(Contents { parts, .. }, _))
      and conflict.steps.get(depth) is some(step) {
    prove every part in parts {
      if part.step == step and part.outcome.raises(conflict, depth + 1) {
        is_called_for(conflict, versions, depth)
      }
    } by {
      if step is not :fields(_) {
        raises_what_is_called_for(part.outcome, versions.at(step), conflict, depth + 1)
      }
    }
  }
}

pub proof fn builds_what_is_ruled(
  outcome: Outcome,
  tree: Value?,
  versions: Versions,
  place: [Step],
  found: Conflicts,
  choices: Choices,
) {
  require is_outcome_of(outcome, versions), outcome.is_listed(place, found)
  require are_filed(found),
    are_accepted(choices, found),
    outcome.builds(tree, place, found, choices)
  claim is_merged(tree, versions, place, found, choices)

  if outcome is :record(parts) {
    prove versions.ruling() is :by_field
    prove every part in parts {
      if part.step is :field(name) {
        is_merged(
          field_at(tree, name),
          versions.at(:field(name)),
          place + [:field(name)],
          found,
          choices,
        )
      }
    } by {
      if part.step is :field(name) {
        builds_what_is_ruled(
          part.outcome,
          field_at(tree, name),
          versions.at(:field(name)),
          place + [part.step],
          found,
          choices,
        )
      }
    }

    prove every part in parts {
      if part.step is :fields(names) {
        is_unit_merged(tree, versions, :fields(names), place, found, choices)
      }
    } by {
      if part.step is :fields(_) {
        builds_a_unit_whole(part, tree, versions, place, found, choices)
      }
    }

    prove every name: Text {
      if versions.policies.tied_with(name) is none {
        is_merged(
          field_at(tree, name),
          versions.at(:field(name)),
          place + [:field(name)],
          found,
          choices,
        )
      }
    } by {
      if not parts.any(part => part.step == :field(name)) {
        prove field_at(tree, name) is none
          and field_at(versions.ours, name) is none
          and field_at(versions.theirs, name) is none
      }
    }

    prove every name: Text {
      if versions.policies.tied_with(name) is some(names) {
        is_unit_merged(tree, versions, :fields(names), place, found, choices)
      }
    } by {
      if versions.policies.tied_with(name) is some(names)
          and not parts.any(part => part.step == :fields(names)) {
        prove every other in names {
          field_at(tree, other) is none
            and field_at(versions.ours, other) is none
            and field_at(versions.theirs, other) is none
        } by {
          policies.ties_are_mutual(versions.policies, name, other)
        }
      }
    }
  }

  if outcome is :list(contents, order)
      and versions.ruling() is :by_item(keys)
      and tree is some(:list(items)) {
    spec sequence = order.orders.arranged(order.leader(place, found, choices))
    spec parts = contents.parts
    finds_each_item(contents, sequence, sequence.size, items, place, found, choices)
    prove every part in parts { part.step is :item(identity) and is_made_of(identity, keys) }
    prove every item in contents.keyless { not has_keys(item, keys) }
    prove every item in items {
      if has_keys(item, keys) {
        any part in parts { has_identity(item, identity_in(part)) }
      }
    }

    keys_stay_distinct(parts, items, keys)
    keeps_keyless_items(contents, sequence, sequence.size, items, keys, place, found, choices)
    picks_each_once(contents.keyless, sequence)
    prove is_permutation(keyless_in(tree, keys), contents.keyless)
    prove every at, part in parts {
      part.outcome.builds(item_at(tree, identity_in(part)), place + [part.step], found, choices)
    } by {
      cases sequence.has(:by_key(at))
    }

    prove every part in parts {
      if part.step is :item(identity) {
        is_merged(
          item_at(tree, identity),
          versions.at(:item(identity)),
          place + [:item(identity)],
          found,
          choices,
        )
      }
    } by {
      if part.step is :item(identity) {
        prove identity_in(part) == identity and place + [part.step] == place + [:item(identity)]
        prove is_outcome_of(part.outcome, versions.at(:item(identity)))
        builds_what_is_ruled(
          part.outcome,
          item_at(tree, identity),
          versions.at(:item(identity)),
          place + [part.step],
          found,
          choices,
        )
      }
    }

    prove every identity: Identity {
      if is_made_of(identity, keys) {
        is_merged(
          item_at(tree, identity),
          versions.at(:item(identity)),
          place + [:item(identity)],
          found,
          choices,
        )
      }
    } by {
      if not parts.any(part => part.step == :item(identity)) {
        prove every part in parts { outcomes.are_apart(part.step, :item(identity)) } by {
          if part.step is :item(own) { compare.identities_are_apart(own, identity, keys) }
        }

        prove item_at(tree, identity) is none
          and item_at(versions.ours, identity) is none
          and item_at(versions.theirs, identity) is none
      }
    }
  }
}

proof fn builds_a_unit_whole(
  part: Part,
  tree: Value?,
  record: Versions,
  place: [Step],
  found: Conflicts,
  choices: Choices,
) {
  require part.step is :fields(_),
    tree is some(:record(fields)) and part.is_built_in(fields, place, found, choices),
    part.outcome.is_listed(place + [part.step], found)
  require field_is_as_ruled(
    part,
    record.policies,
    fields_of(record.original),
    fields_of(record.ours),
    fields_of(record.theirs),
  )
  claim is_unit_merged(tree, record, part.step, place, found, choices)
}

pub spec fn identity_in(part: Part) -> [KeyField] {
  if part.step is :item(identity) { identity } else { [] }
}

pub spec fn is_among(item: Value, items: [Value]) -> Bool {
  any other in items { identical(item, other) }
}

// Searching the built list for a part's identity finds what that part came to, and only that.
pub proof fn finds_each_item(
  contents: Contents,
  order: [Slot],
  count: Int,
  items: [Value],
  place: [Step],
  found: Conflicts,
  choices: Choices,
) {
  spec parts = contents.parts

  require contents.are_sound(), are_listed(parts, place, found)
  require are_filed(found), are_accepted(choices, found)
  require 0 <= count <= order.size, order.all_distinct(slot => slot)
  require contents.build_in_order(order, count, items, place, found, choices)

  claim every item in items {
    is_among(item, contents.keyless) or any part in parts { has_identity(item, identity_in(part)) }
  }

  claim every at, item in contents.keyless {
    if order[..count].has(:keyless(at)) { is_among(item, items) }
  }

  claim every at, part in parts {
    if order[..count].has(:by_key(at)) {
      part.outcome.builds(first_with(items, identity_in(part)), place + [part.step], found, choices)
    } else {
      first_with(items, identity_in(part)) is none
    }
  }

  claim every part in parts {
    every at, item in items {
      every earlier in 0..at {
        not (has_identity(item, identity_in(part))
          and has_identity(items[earlier], identity_in(part)))
      }
    }
  }

  decreases count

  if count == 0 { return }
  spec (last, before) = contents.last_built(order, count, items, place, found, choices)
  finds_each_item(contents, order, count - 1, before, place, found, choices)
  if order[count - 1] is :by_key(own) and last is some(newest) {
    builds_what_fits(parts[own], newest, place, found, choices)
    prove every at, part in parts { has_identity(newest, identity_in(part)) == (at == own) }
  }
}

proof fn keys_stay_distinct(parts: [Part], items: [Value], keys: [Text]) {
  require every part in parts { is_made_of(identity_in(part), keys) }
  require every item in items {
    if has_keys(item, keys) {
      any part in parts { has_identity(item, identity_in(part)) }
    }
  }

  require every part in parts {
    every at, item in items {
      every earlier in 0..at {
        not (has_identity(item, identity_in(part))
          and has_identity(items[earlier], identity_in(part)))
      }
    }
  }

  claim every at, item in items {
    every earlier in 0..at { not have_one_key(items[earlier], item, keys) }
  }
}

// The positions among the items with no key that these slots have, in their order.
spec fn keyless_positions(order: [Slot]) -> [Int] {
  order.filter(slot => slot is :keyless(_)).map(slot => if slot is :keyless(at) { at } else { 0 })
}

spec fn picked(keyless: [Value], order: [Slot]) -> [Value] {
  keyless_positions(order).map(at => keyless.get(at) else Value.null)
}

// The built list's items that have no key are just those that the order picks.
proof fn keeps_keyless_items(
  contents: Contents,
  order: [Slot],
  count: Int,
  items: [Value],
  keys: [Text],
  place: [Step],
  found: Conflicts,
  choices: Choices,
) {
  require contents.are_sound(), are_listed(contents.parts, place, found)
  require are_filed(found), are_accepted(choices, found)
  require every part in contents.parts { is_made_of(identity_in(part), keys) }
  require every item in contents.keyless { not has_keys(item, keys) }
  require 0 <= count <= order.size
  require contents.build_in_order(order, count, items, place, found, choices)
  claim identical(
    items.filter(item => not has_keys(item, keys)),
    picked(contents.keyless, order[..count]),
  )
  decreases count

  if count == 0 { return }
  spec (last, before) = contents.last_built(order, count, items, place, found, choices)
  keeps_keyless_items(contents, order, count - 1, before, keys, place, found, choices)
  if order[count - 1] is :by_key(at) {
    builds_what_fits(contents.parts[at], last, place, found, choices)
  }
}

proof fn counts_positions(order: [Slot], wanted: Int) {
  require order.all_distinct(slot => slot)
  claim keyless_positions(order).count_of(wanted) == if order.has(:keyless(wanted)) { 1 } else { 0 }

  if not order.is_empty() { counts_positions(order[..order.size - 1], wanted) }
}

proof fn is_there_once(order: [Int], wanted: Int) {
  require order.all_distinct(at => at)
  claim order.count_of(wanted) == if order.has(wanted) { 1 } else { 0 }

  if not order.is_empty() { is_there_once(order[..order.size - 1], wanted) }
}

proof fn picks_each_once(keyless: [Value], order: [Slot]) {
  require order.all_distinct(slot => slot)
  require every at: Int { order.has(:keyless(at)) == (0 <= at < keyless.size) }
  claim is_permutation(picked(keyless, order), keyless)

  spec positions = keyless_positions(order)
  spec all = range_list(0, keyless.size)

  // Both lists have each position once, so they pick out the same items.
  prove every at in positions + all { positions.count_of(at) == 1 and all.count_of(at) == 1 } by {
    counts_positions(order, at)
    prove 0 <= at < keyless.size and all[at] == at
    is_there_once(all, at)
  }

  prove is_permutation(positions, all)
  prove identical(all.map(at => keyless.get(at) else Value.null), keyless)
}
