// What a caller is promised about the merged tree and the conflicts, in terms of what they passed
// in. Nothing here mentions how the merge is worked out. Only claims use this.

import ./conflicts { Choices, Conflict, Conflicts, conflict_at }
import ./identities { Identity, has_distinct_keys, is_made_of, item_at, keyless_in }
import ./locations { Step }
import ./policies { Policies }
import ./rulings { Ruling, policies_for_item, ruling, unit_ruling }
import ./values { Value, field_at, fields_of, height, is_only, only }

// One place's policies, and its three versions.
pub spec data Versions { policies: Policies, original: Value?, ours: Value?, theirs: Value? }

pub spec fn Versions.ruling(self) -> Ruling { ruling(@policies, @original, @ours, @theirs) }

// The same, one step further down.
pub spec fn Versions.at(self, step: Step) -> Versions {
  policies = match step {
    :field(name) => @policies.for_field(name)
    :item(item) if @ruling() is :by_item(keys) =>
      policies_for_item(@policies.for_merging_items(keys), item, keys, @original, @ours, @theirs)
    else => @policies
  }

  Versions {
    policies,
    original: value_at(@original, step),
    ours: value_at(@ours, step),
    theirs: value_at(@theirs, step),
  }
}

pub spec fn value_at(version: Value?, step: Step) -> Value? {
  match step {
    :field(name) => field_at(version, name)
    :fields(names) => only(fields_of(version), names)
    :item(identity) => item_at(version, identity)
  }
}

pub spec fn Versions.unit_ruling(self) -> Ruling {
  unit_ruling(@policies, @original, @ours, @theirs)
}

// Whether the conflict is the one that this ruling calls for, with these three versions.
spec fn Versions.call_for(self, conflict: Conflict, ruled: Ruling) -> Bool {
  ruled is :conflict(kind) and conflict.reports(kind, @original, @ours, @theirs)
}

// `tree` is as ruled at this place, and at every place inside it. Where the ruling is a conflict,
// that's in `found`, and the tree has the original until something else is chosen.
pub spec fn is_merged(
  tree: Value?,
  versions: Versions,
  place: [Step],
  found: Conflicts,
  choices: Choices,
) -> Bool {
  decreases height(tree)

  match versions.ruling() {
    :conflict(kind) => conflict_at(found, place) is some(conflict)
      and versions.call_for(conflict, :conflict(kind))
      and identical(tree, conflict.standing(choices))
    :by_field => tree is some(:record(_)) and every name: Text {
      match versions.policies.tied_with(name) {
        none => is_merged(
          field_at(tree, name),
          versions.at(:field(name)),
          place + [:field(name)],
          found,
          choices,
        )
        some(names) => is_unit_merged(tree, versions, :fields(names), place, found, choices)
      }
    }
    :by_item(keys) => tree is some(:list(_))
      and has_distinct_keys(tree, keys)
      and is_permutation(
        keyless_in(tree, keys),
        keyless_in(versions.ours, keys) + keyless_in(versions.theirs, keys),
      )
      and every identity: Identity {
        if is_made_of(identity, keys) {
          is_merged(
            item_at(tree, identity),
            versions.at(:item(identity)),
            place + [:item(identity)],
            found,
            choices,
          )
        }
      }
    decided => decided.gives(tree, versions.original, versions.ours, versions.theirs)
  }
}

// Fields that travel together all come from one side, or else are all in one conflict.
pub spec fn is_unit_merged(
  tree: Value?,
  record: Versions,
  step: Step,
  place: [Step],
  found: Conflicts,
  choices: Choices,
) -> Bool {
  :fields(names) = step else return false
  if has_fields_of(record.ours, none, names) and has_fields_of(record.theirs, none, names) {
    return has_fields_of(tree, none, names)
  }

  unit = record.at(step)
  is_only(unit.original, fields_of(record.original), names)
    and is_only(unit.ours, fields_of(record.ours), names)
    and is_only(unit.theirs, fields_of(record.theirs), names)
    and match unit.unit_ruling() {
      :take_ours => has_fields_of(tree, record.ours, names)
      :take_theirs => has_fields_of(tree, record.theirs, names)
      other => conflict_at(found, place + [step]) is some(conflict)
        and unit.call_for(conflict, other)
        and has_fields_of(tree, conflict.standing(choices), names)
    }
}

pub spec fn has_fields_of(tree: Value?, source: Value?, names: [Text]) -> Bool {
  every name in names { identical(field_at(tree, name), field_at(source, name)) }
}

// The conflict's steps, from this depth on, lead to a place whose ruling calls for it. Of a
// conflict about order, this only says that its place is a list that's merged item by item.
pub spec fn is_called_for(conflict: Conflict, versions: Versions, depth: Int) -> Bool {
  decreases conflict.steps.size - depth

  ruled = versions.ruling()
  step = conflict.steps.get(depth)
    else return versions.call_for(conflict, ruled)
      or (conflict.kind is :order and ruled is :by_item(_))

  match step {
    :field(name) => ruled is :by_field
      and versions.policies.tied_with(name) is none
      and is_called_for(conflict, versions.at(step), depth + 1)
    :fields(names) => ruled is :by_field
      and (every name in names { versions.policies.tied_with(name) == some(names) })
      and depth + 1 == conflict.steps.size
      and versions.at(step).call_for(conflict, versions.at(step).unit_ruling())
    :item(identity) => ruled is :by_item(keys)
      and is_made_of(identity, keys)
      and is_called_for(conflict, versions.at(step), depth + 1)
  }
}
