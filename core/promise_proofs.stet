// Joins what's proved of comparing, listing and building into what promises.stet promises.

import ./built_lists {
  finds_each_item, identity_in, keeps_keyless_items, keys_stay_distinct, picks_each_once,
}
import ./compare { field_is_as_ruled, is_as_ruled }
import ./conflicts { Choices, Conflict, Conflicts, are_accepted, are_filed }
import ./identities { Identity, has_identity, has_keys, is_made_of, item_at, keyless_in }
import ./locations { Step }
import ./outcomes { Contents, Outcome, Part }
import ./policies
import ./promises { Versions, is_called_for, is_merged, is_unit_merged }
import ./values { Value, field_at, fields_of }

pub spec fn is_outcome_of(outcome: Outcome, versions: Versions) -> Bool {
  is_as_ruled(outcome, versions.policies, versions.original, versions.ours, versions.theirs)
    and outcome.is_sound()
}

pub proof fn raises_what_is_called_for(
  outcome: Outcome,
  versions: Versions,
  conflict: Conflict,
  depth: Int,
) {
  require is_outcome_of(outcome, versions), outcome.raises(conflict, depth)
  claim is_called_for(conflict, versions, depth)

  if outcome is (:record(parts) | :list(Contents { parts, .. }, _))
      and conflict.steps.get(depth) is some(step) {
    prove every part in parts {
      if part.step == step and part.outcome.raises(conflict, depth + 1) {
        is_called_for(conflict, versions, depth)
      }
    } by {
      if step is not :fields(_) {
        raises_what_is_called_for(part.outcome, versions.at(step), conflict, depth + 1)
      }
    }
  }
}

pub proof fn builds_what_is_ruled(
  outcome: Outcome,
  tree: Value?,
  versions: Versions,
  place: [Step],
  found: Conflicts,
  choices: Choices,
) {
  require is_outcome_of(outcome, versions), outcome.is_listed(place, found)
  require are_filed(found),
    are_accepted(choices, found),
    outcome.builds(tree, place, found, choices)
  claim is_merged(tree, versions, place, found, choices)

  if outcome is :record(parts) {
    prove versions.ruling() is :by_field
    prove every part in parts {
      if part.step is :field(name) {
        is_merged(
          field_at(tree, name),
          versions.at(:field(name)),
          place + [:field(name)],
          found,
          choices,
        )
      }
    } by {
      if part.step is :field(name) {
        builds_what_is_ruled(
          part.outcome,
          field_at(tree, name),
          versions.at(:field(name)),
          place + [part.step],
          found,
          choices,
        )
      }
    }

    prove every part in parts {
      if part.step is :fields(names) {
        is_unit_merged(tree, versions, :fields(names), place, found, choices)
      }
    } by {
      if part.step is :fields(_) {
        builds_a_unit_whole(part, tree, versions, place, found, choices)
      }
    }

    prove every name: Text {
      if versions.policies.tied_with(name) is none {
        is_merged(
          field_at(tree, name),
          versions.at(:field(name)),
          place + [:field(name)],
          found,
          choices,
        )
      }
    } by {
      if not parts.any(part => part.step == :field(name)) {
        prove field_at(tree, name) is none
          and field_at(versions.ours, name) is none
          and field_at(versions.theirs, name) is none
      }
    }

    prove every name: Text {
      if versions.policies.tied_with(name) is some(names) {
        is_unit_merged(tree, versions, :fields(names), place, found, choices)
      }
    } by {
      if versions.policies.tied_with(name) is some(names)
          and not parts.any(part => part.step == :fields(names)) {
        prove every other in names {
          field_at(tree, other) is none
            and field_at(versions.ours, other) is none
            and field_at(versions.theirs, other) is none
        } by {
          policies.ties_are_mutual(versions.policies, name, other)
        }
      }
    }
  }

  if outcome is :list(contents, order)
      and versions.ruling() is :by_item(keys)
      and tree is some(:list(items)) {
    spec sequence = order.orders.arranged(order.leader(place, found, choices))
    spec parts = contents.parts
    finds_each_item(contents, sequence, sequence.size, items, place, found, choices)
    prove every part in parts { part.step is :item(identity) and is_made_of(identity, keys) }
    prove every item in contents.keyless { not has_keys(item, keys) }
    prove every item in items {
      if has_keys(item, keys) {
        any part in parts { has_identity(item, identity_in(part)) }
      }
    }

    keys_stay_distinct(parts, items, keys)
    keeps_keyless_items(contents, sequence, sequence.size, items, keys, place, found, choices)
    picks_each_once(contents.keyless, sequence)
    prove is_permutation(keyless_in(tree, keys), contents.keyless)
    prove every at, part in parts {
      part.outcome.builds(item_at(tree, identity_in(part)), place + [part.step], found, choices)
    } by {
      cases sequence.has(:by_key(at))
    }

    prove every part in parts {
      if part.step is :item(identity) {
        is_merged(
          item_at(tree, identity),
          versions.at(:item(identity)),
          place + [:item(identity)],
          found,
          choices,
        )
      }
    } by {
      if part.step is :item(identity) {
        prove identity_in(part) == identity and place + [part.step] == place + [:item(identity)]
        prove is_outcome_of(part.outcome, versions.at(:item(identity)))
        builds_what_is_ruled(
          part.outcome,
          item_at(tree, identity),
          versions.at(:item(identity)),
          place + [part.step],
          found,
          choices,
        )
      }
    }

    prove every identity: Identity {
      if is_made_of(identity, keys) {
        is_merged(
          item_at(tree, identity),
          versions.at(:item(identity)),
          place + [:item(identity)],
          found,
          choices,
        )
      }
    } by {
      if not parts.any(part => part.step == :item(identity)) {
        prove every part in parts { outcomes.are_apart(part.step, :item(identity)) } by {
          if part.step is :item(own) { compare.identities_are_apart(own, identity, keys) }
        }

        prove item_at(tree, identity) is none
          and item_at(versions.ours, identity) is none
          and item_at(versions.theirs, identity) is none
      }
    }
  }
}

proof fn builds_a_unit_whole(
  part: Part,
  tree: Value?,
  record: Versions,
  place: [Step],
  found: Conflicts,
  choices: Choices,
) {
  require part.step is :fields(_),
    tree is some(:record(fields)) and part.is_built_in(fields, place, found, choices),
    part.outcome.is_listed(place + [part.step], found)
  require field_is_as_ruled(
    part,
    record.policies,
    fields_of(record.original),
    fields_of(record.ours),
    fields_of(record.theirs),
  )
  claim is_unit_merged(tree, record, part.step, place, found, choices)
}
