// Joins what's proved of comparing, listing and building into the promises of trees.stet.

import ./compare { field_keeps_promises, keeps_promises }
import ./conflicts { Choices, Conflict, Conflicts, are_accepted, are_filed }
import ./identities {
  Identity, KeyField, first_with, has_identity, has_keys, is_made_of, item_at, share_keys,
  suits_keys,
}
import ./locations { Step }
import ./outcomes { Outcome, Part, are_listed, are_sound, build_in_order, builds_what_fits }
import ./policies
import ./trees { Versions, is_called_for, is_merged, is_unit_merged }
import ./values { Value, field_at, fields_of }

pub spec fn is_outcome_of(outcome: Outcome, versions: Versions) -> Bool {
  keeps_promises(outcome, versions.policies, versions.original, versions.ours, versions.theirs)
    and outcome.is_sound()
}

pub proof fn raises_what_is_called_for(
  outcome: Outcome,
  versions: Versions,
  conflict: Conflict,
  depth: Int,
) {
  require is_outcome_of(outcome, versions), outcome.raises(conflict, depth)
  claim is_called_for(conflict, versions, depth)

  if outcome is (:record(parts) | :list(parts, _)) and conflict.steps.get(depth) is some(step) {
    prove every part in parts {
      if part.step == step and part.outcome.raises(conflict, depth + 1) {
        is_called_for(conflict, versions, depth)
      }
    } by {
      if step is not :fields(_) {
        raises_what_is_called_for(part.outcome, versions.at(step), conflict, depth + 1)
      }
    }
  }
}

pub proof fn builds_what_is_ruled(
  outcome: Outcome,
  tree: Value?,
  versions: Versions,
  place: [Step],
  found: Conflicts,
  choices: Choices,
) {
  require is_outcome_of(outcome, versions), outcome.is_listed(place, found)
  require are_filed(found),
    are_accepted(choices, found),
    outcome.builds(tree, place, found, choices)
  claim is_merged(tree, versions, place, found, choices)

  if outcome is :record(parts) {
    prove versions.ruling() is :by_field
    prove every part in parts {
      if part.step is :field(name) {
        is_merged(
          field_at(tree, name),
          versions.at(:field(name)),
          place + [:field(name)],
          found,
          choices,
        )
      }
    } by {
      if part.step is :field(name) {
        builds_what_is_ruled(
          part.outcome,
          field_at(tree, name),
          versions.at(:field(name)),
          place + [part.step],
          found,
          choices,
        )
      }
    }

    prove every part in parts {
      if part.step is :fields(names) {
        is_unit_merged(tree, versions, :fields(names), place, found, choices)
      }
    } by {
      if part.step is :fields(_) {
        builds_a_unit_whole(part, tree, versions, place, found, choices)
      }
    }

    prove every name: Text {
      if versions.policies.tied_with(name) is none {
        is_merged(
          field_at(tree, name),
          versions.at(:field(name)),
          place + [:field(name)],
          found,
          choices,
        )
      }
    } by {
      if not parts.any(part => part.step == :field(name)) {
        prove field_at(tree, name) is none
          and field_at(versions.ours, name) is none
          and field_at(versions.theirs, name) is none
      }
    }

    prove every name: Text {
      if versions.policies.tied_with(name) is some(names) {
        is_unit_merged(tree, versions, :fields(names), place, found, choices)
      }
    } by {
      if versions.policies.tied_with(name) is some(names)
          and not parts.any(part => part.step == :fields(names)) {
        prove every other in names {
          field_at(tree, other) is none
            and field_at(versions.ours, other) is none
            and field_at(versions.theirs, other) is none
        } by {
          policies.ties_are_mutual(versions.policies, name, other)
        }
      }
    }
  }

  if outcome is :list(parts, order)
      and versions.ruling() is :by_item(keys)
      and tree is some(:list(items)) {
    spec sequence = order.orders.arranged(order.leader(place, found, choices))
    finds_each_item(parts, order.keyless, sequence, sequence.size, items, place, found, choices)
    prove every part in parts { part.step is :item(identity) and is_made_of(identity, keys) }
    prove every item in items {
      any part in parts { has_identity(item, identity_in(part)) }
    }

    prove every item in items { has_keys(item, keys) }
    prove every at, item in items {
      every earlier in 0..at { not share_keys(items[earlier], item, keys) }
    }

    prove suits_keys(tree, keys)
    prove every at, part in parts {
      part.outcome.builds(item_at(tree, identity_in(part)), place + [part.step], found, choices)
    } by {
      cases sequence.has(at)
    }

    prove every part in parts {
      if part.step is :item(identity) {
        is_merged(
          item_at(tree, identity),
          versions.at(:item(identity)),
          place + [:item(identity)],
          found,
          choices,
        )
      }
    } by {
      if part.step is :item(identity) {
        prove identity_in(part) == identity and place + [part.step] == place + [:item(identity)]
        prove is_outcome_of(part.outcome, versions.at(:item(identity)))
        builds_what_is_ruled(
          part.outcome,
          item_at(tree, identity),
          versions.at(:item(identity)),
          place + [part.step],
          found,
          choices,
        )
      }
    }

    prove every identity: Identity {
      if is_made_of(identity, keys) {
        is_merged(
          item_at(tree, identity),
          versions.at(:item(identity)),
          place + [:item(identity)],
          found,
          choices,
        )
      }
    } by {
      if not parts.any(part => part.step == :item(identity)) {
        prove every part in parts { outcomes.are_apart(part.step, :item(identity)) } by {
          if part.step is :item(own) { compare.identities_are_apart(own, identity, keys) }
        }

        prove item_at(tree, identity) is none
          and item_at(versions.ours, identity) is none
          and item_at(versions.theirs, identity) is none
      }
    }
  }
}

proof fn builds_a_unit_whole(
  part: Part,
  tree: Value?,
  record: Versions,
  place: [Step],
  found: Conflicts,
  choices: Choices,
) {
  require part.step is :fields(_),
    tree is some(:record(fields)) and part.is_built_in(fields, place, found, choices),
    part.outcome.is_listed(place + [part.step], found)
  require field_keeps_promises(
    part,
    record.policies,
    fields_of(record.original),
    fields_of(record.ours),
    fields_of(record.theirs),
  )
  claim is_unit_merged(tree, record, part.step, place, found, choices) by {
    cases record.at(part.step).whole_ruling()
  }
}

pub spec fn identity_in(part: Part) -> [KeyField] {
  if part.step is :item(identity) { identity } else { [] }
}

// Searching the built list for a part's identity finds what that part came to, and only that.
pub proof fn finds_each_item(
  parts: [Part],
  keyless: [Value],
  order: [Int],
  count: Int,
  items: [Value],
  place: [Step],
  found: Conflicts,
  choices: Choices,
) {
  require are_sound(parts),
    are_listed(parts, place, found),
    every part in parts { part.step is :item(_) }
  require are_filed(found), are_accepted(choices, found)
  require 0 <= count <= order.size, order.all_distinct(at => at)
  require build_in_order(parts, keyless, order, count, items, place, found, choices)
  claim every item in items {
    any part in parts { has_identity(item, identity_in(part)) }
  }

  claim every at, part in parts {
    if order[..count].has(at) {
      part.outcome.builds(first_with(items, identity_in(part)), place + [part.step], found, choices)
    } else {
      first_with(items, identity_in(part)) is none
    }
  }

  claim every part in parts {
    every at, item in items {
      every earlier in 0..at {
        not (has_identity(item, identity_in(part))
          and has_identity(items[earlier], identity_in(part)))
      }
    }
  }

  decreases count

  if count == 0 { return }
  spec last = parts[order[count - 1]]

  if last.outcome.builds(none, place + [last.step], found, choices)
      and build_in_order(parts, keyless, order, count - 1, items, place, found, choices) {
    finds_each_item(parts, keyless, order, count - 1, items, place, found, choices)
  } else {
    spec before = items[..items.size - 1]
    spec newest = items[items.size - 1]
    finds_each_item(parts, keyless, order, count - 1, before, place, found, choices)
    builds_what_fits(last, newest, place, found, choices)
    prove every at, part in parts {
      has_identity(newest, identity_in(part)) == (at == order[count - 1])
    }
  }
}

// If both sides changed an item's key from `before` to `after`, nothing in it is added up.
pub proof fn renaming_adds_nothing_up(list: Versions, before: Identity, after: Identity) {
  require list.ruling() is :by_item(keys) and is_made_of(before, keys) and is_made_of(after, keys)
  require item_at(list.original, before) is not none, item_at(list.original, after) is none
  require item_at(list.ours, before) is none, item_at(list.theirs, before) is none
  claim every steps: List<Step> { not is_added_up(list.at(:item(after)), steps) } by {
    adds_nothing_up_below(list.at(:item(after)), steps)
  }
}

proof fn adds_nothing_up_below(versions: Versions, steps: [Step]) {
  require versions.policies.may_be_renamed
  claim not is_added_up(versions, steps)
  decreases steps.size

  if steps.first() is some(step) { adds_nothing_up_below(versions.at(step), steps[1..]) }
}

// Whether the place that these steps lead to gets the sum of the two sides' changes.
spec fn is_added_up(versions: Versions, steps: [Step]) -> Bool {
  decreases steps.size

  step = steps.first() else return versions.ruling() is :add_changes
  is_added_up(versions.at(step), steps[1..])
}
