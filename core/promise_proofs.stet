// Joins what's proved of comparing, listing and building into what promises.stet promises.

import ./built_lists { finds_parts, identity_in, repeats_no_item }
import ./compare { field_is_as_ruled, is_as_ruled }
import ./conflicts { Choices, Conflict, Conflicts, are_accepted, are_filed }
import ./identities { Identity, has_keys, is_made_of, item_at }
import ./locations { Step }
import ./outcomes { Contents, Outcome, Part }
import ./policies
import ./promises { Versions, is_called_for, is_merged, is_unit_merged, value_at }
import ./values { Value, field_at, fields_of }

pub spec fn is_outcome_of(outcome: Outcome, versions: Versions) -> Bool {
  is_as_ruled(outcome, versions.policies, versions.original, versions.ours, versions.theirs)
    and outcome.is_sound()
}

pub proof fn raises_what_is_called_for(
  outcome: Outcome,
  versions: Versions,
  conflict: Conflict,
  depth: Int,
) {
  require is_outcome_of(outcome, versions), outcome.raises(conflict, depth)
  claim is_called_for(conflict, versions, depth)

  if outcome is (:record(parts) | :list(Contents { parts, .. }, _))
      and conflict.steps.get(depth) is some(step) {
    prove every part in parts {
      if part.step == step and part.outcome.raises(conflict, depth + 1) {
        is_called_for(conflict, versions, depth)
      }
    } by {
      if step is not :fields(_) {
        raises_what_is_called_for(part.outcome, versions.at(step), conflict, depth + 1)
      }
    }
  }
}

// This is the induction. The two lemmas below put a record or a list together from its parts.
pub proof fn builds_what_is_ruled(
  outcome: Outcome,
  tree: Value?,
  versions: Versions,
  place: [Step],
  found: Conflicts,
  choices: Choices,
) {
  require is_outcome_of(outcome, versions), outcome.is_listed(place, found)
  require are_filed(found),
    are_accepted(choices, found),
    outcome.builds(tree, place, found, choices)
  claim is_merged(tree, versions, place, found, choices)

  if outcome is (:record(parts) | :list(Contents { parts, .. }, _)) {
    if outcome is :list(_, _) { finds_parts(outcome, tree, place, found, choices) }
    prove every part in parts {
      part.step is :fields(_) or is_merged_at(part.step, tree, versions, place, found, choices)
    } by {
      if part.step is not :fields(_) {
        spec (inner, own) = (versions.at(part.step), value_at(tree, part.step))
        prove is_outcome_of(part.outcome, inner)
        builds_what_is_ruled(part.outcome, own, inner, place + [part.step], found, choices)
      }
    }

    if outcome is :record(_) {
      builds_a_record(parts, tree, versions, place, found, choices)
    } else {
      builds_a_list(outcome, tree, versions, place, found, choices)
    }
  }
}

spec fn is_merged_at(
  step: Step,
  tree: Value?,
  versions: Versions,
  place: [Step],
  found: Conflicts,
  choices: Choices,
) -> Bool {
  is_merged(value_at(tree, step), versions.at(step), place + [step], found, choices)
}

// Each part's place is merged, unless it's a group. A group is taken whole, so it needs no
// induction.
spec fn are_merged(
  parts: [Part],
  tree: Value?,
  versions: Versions,
  place: [Step],
  found: Conflicts,
  choices: Choices,
) -> Bool {
  every part in parts {
    part.step is :fields(_) or is_merged_at(part.step, tree, versions, place, found, choices)
  }
}

proof fn builds_a_record(
  parts: List<Part>,
  tree: Value?,
  record: Versions,
  place: [Step],
  found: Conflicts,
  choices: Choices,
) {
  spec outcome = Outcome.record(parts)

  require is_outcome_of(outcome, record), outcome.is_listed(place, found)
  require outcome.builds(tree, place, found, choices)
  require are_merged(parts, tree, record, place, found, choices)

  claim is_merged(tree, record, place, found, choices)

  prove record.ruling() is :by_field

  // A field that has no part is on neither side, and isn't in the tree.
  prove every name: Text {
    parts.any(part => part.step.covers(name))
      or (field_at(tree, name) is none
        and field_at(record.ours, name) is none
        and field_at(record.theirs, name) is none)
  }

  prove every name: Text {
    if record.policies.tied_with(name) is none {
      is_merged_at(:field(name), tree, record, place, found, choices)
    }
  }

  prove every part in parts {
    if part.step is :fields(_) {
      is_unit_merged(tree, record, part.step, place, found, choices)
    }
  } by {
    builds_a_unit_whole(part, tree, record, place, found, choices)
  }

  prove every name: Text {
    if record.policies.tied_with(name) is some(names) {
      is_unit_merged(tree, record, :fields(names), place, found, choices)
    }
  } by {
    if record.policies.tied_with(name) is some(names)
        and not parts.any(part => part.step == :fields(names)) {
      prove every other in names { not parts.any(part => part.step.covers(other)) } by {
        policies.ties_are_mutual(record.policies, name, other)
      }
    }
  }
}

proof fn builds_a_list(
  outcome: Outcome,
  tree: Value?,
  list: Versions,
  place: [Step],
  found: Conflicts,
  choices: Choices,
) {
  require is_outcome_of(outcome, list), outcome.is_listed(place, found)
  require are_filed(found),
    are_accepted(choices, found),
    outcome.builds(tree, place, found, choices)
  require outcome is :list(contents, _)
    and are_merged(contents.parts, tree, list, place, found, choices)
  claim is_merged(tree, list, place, found, choices)

  prove list.ruling() is :by_item(_)

  if outcome is :list(contents, _) and list.ruling() is :by_item(keys) {
    prove every part in contents.parts { is_made_of(identity_in(part), keys) }
    prove every item in contents.keyless { not has_keys(item, keys) }
    finds_parts(outcome, tree, place, found, choices)
    repeats_no_item(outcome, tree, keys, place, found, choices)
    prove every identity: Identity {
      if is_made_of(identity, keys) {
        is_merged_at(:item(identity), tree, list, place, found, choices)
      }
    } by {
      // An item that has no part is on neither side, and isn't in the tree.
      if not contents.parts.any(part => part.step == :item(identity)) {
        prove every part in contents.parts { outcomes.are_apart(part.step, :item(identity)) } by {
          compare.identities_are_apart(identity_in(part), identity, keys)
        }

        prove item_at(list.ours, identity) is none and item_at(list.theirs, identity) is none
        prove item_at(tree, identity) is none
      }
    }
  }
}

proof fn builds_a_unit_whole(
  part: Part,
  tree: Value?,
  record: Versions,
  place: [Step],
  found: Conflicts,
  choices: Choices,
) {
  require part.step is :fields(_),
    tree is some(:record(fields)) and part.is_built_in(fields, place, found, choices),
    part.outcome.is_listed(place + [part.step], found)
  require field_is_as_ruled(
    part,
    record.policies,
    fields_of(record.original),
    fields_of(record.ours),
    fields_of(record.theirs),
  )
  claim is_unit_merged(tree, record, part.step, place, found, choices)
}
