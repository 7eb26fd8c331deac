// What a caller is promised about the merged tree and the conflicts, in terms of what they passed
// in. Nothing here mentions how the merge is worked out. Only claims use this.
//
// The claims in recordmerge.stet say that the tree `is_merged`, which means that each place has
// what rulings.stet rules for it, and that each conflict `is_called_for`. The first three proofs
// here say what follows from that. Three more promises have files of their own:
// - `does_no_harm`, in harm.stet, says without the rulings that nobody's work is lost.
// - `differ_only_at`, in one_place.stet, says that settling a conflict changes nothing else.
// - `differ_only_in_ids`, in renumbering_terms.stet, says what renumbering may change.

import ./conflicts { Choices, Conflict, Conflicts, conflict_at }
import ./identities { Identity, has_distinct_keys, is_made_of, item_at, keyless_in }
import ./locations { Step }
import ./policies { Policies }
import ./rulings { Ruling, policies_for_item, ruling, unit_ruling }
import ./values { Value, alike, field_at, fields_of, height, is_gone, is_only, only }

// The rulings keep the spec's three promises, whatever the policies are.
pub proof fn rulings_keep_the_promises(
  policies: Policies,
  original: Value?,
  ours: Value?,
  theirs: Value?,
) {
  spec ruled = ruling(policies, original, ours, theirs)

  // A change that only one side made is taken.
  claim if alike(theirs, original) { ruled is :take_ours }
  claim if alike(ours, original) and not alike(theirs, original) { ruled is :take_theirs }

  // Deleting what the other side edited is a conflict.
  claim if not alike(ours, original)
      and not alike(theirs, original)
      and is_gone(ours) != is_gone(theirs) {
    ruled is :conflict(_)
  }

  // A unit is never mixed.
  claim if policies.treatment() is :unit { ruled is (:take_ours | :take_theirs | :conflict(_)) }
}

// A numbered list has each new item that has an id, just as its side has it.
pub proof fn new_items_stay_whole(
  tree: Value?,
  list: Versions,
  item: Identity,
  place: [Step],
  found: Conflicts,
  choices: Choices,
) {
  require list.policies.treatment() is :keyed(:by_number(_))
  require list.ruling() is :by_item(keys) and is_made_of(item, keys)
  require is_merged(tree, list, place, found, choices), item_at(list.original, item) is none
  claim every side in [list.ours, list.theirs] {
    item_at(side, item) is none or identical(item_at(tree, item), item_at(side, item))
  }

  // Only one side has it, so it's taken as any change of one side's is.
  prove item_at(list.ours, item) is none or item_at(list.theirs, item) is none
  prove is_merged(item_at(tree, item), list.at(:item(item)), place + [:item(item)], found, choices)
}

// If both sides changed an item's key from `before` to `after`, nothing in it is added up.
pub proof fn renaming_adds_nothing_up(list: Versions, before: Identity, after: Identity) {
  require list.ruling() is :by_item(keys) and is_made_of(before, keys) and is_made_of(after, keys)
  require item_at(list.original, before) is not none, item_at(list.original, after) is none
  require item_at(list.ours, before) is none, item_at(list.theirs, before) is none
  claim every steps: List<Step> { not is_added_up(list.at(:item(after)), steps) } by {
    adds_nothing_up_below(list.at(:item(after)), steps)
  }
}

// One place's policies, and its three versions.
pub spec data Versions { policies: Policies, original: Value?, ours: Value?, theirs: Value? }

pub spec fn Versions.ruling(self) -> Ruling { ruling(@policies, @original, @ours, @theirs) }

// The same, one step further down.
pub spec fn Versions.at(self, step: Step) -> Versions {
  policies = match step {
    :field(name) => @policies.for_field(name)
    :item(item) if @ruling() is :by_item(keys) =>
      policies_for_item(@policies.for_merging_items(keys), item, keys, @original, @ours, @theirs)
    else => @policies
  }

  Versions {
    policies,
    original: value_at(@original, step),
    ours: value_at(@ours, step),
    theirs: value_at(@theirs, step),
  }
}

pub spec fn value_at(version: Value?, step: Step) -> Value? {
  match step {
    :field(name) => field_at(version, name)
    :fields(names) => only(fields_of(version), names)
    :item(identity) => item_at(version, identity)
  }
}

pub spec fn Versions.unit_ruling(self) -> Ruling {
  unit_ruling(@policies, @original, @ours, @theirs)
}

// Whether the conflict is the one that this ruling calls for, with these three versions.
spec fn Versions.call_for(self, conflict: Conflict, ruled: Ruling) -> Bool {
  ruled is :conflict(kind) and conflict.reports(kind, @original, @ours, @theirs)
}

// `tree` is as ruled at this place, and at every place inside it. Where the ruling is a conflict,
// that's in `found`, and the tree has the original until something else is chosen.
pub spec fn is_merged(
  tree: Value?,
  versions: Versions,
  place: [Step],
  found: Conflicts,
  choices: Choices,
) -> Bool {
  decreases height(tree)

  match versions.ruling() {
    :conflict(kind) => conflict_at(found, place) is some(conflict)
      and versions.call_for(conflict, :conflict(kind))
      and identical(tree, conflict.standing(choices))
    :by_field => tree is some(:record(_)) and every name: Text {
      match versions.policies.tied_with(name) {
        none => is_merged(
          field_at(tree, name),
          versions.at(:field(name)),
          place + [:field(name)],
          found,
          choices,
        )
        some(names) => is_unit_merged(tree, versions, :fields(names), place, found, choices)
      }
    }
    :by_item(keys) => tree is some(:list(_))
      and has_distinct_keys(tree, keys)
      and is_permutation(
        keyless_in(tree, keys),
        keyless_in(versions.ours, keys) + keyless_in(versions.theirs, keys),
      )
      and every identity: Identity {
        if is_made_of(identity, keys) {
          is_merged(
            item_at(tree, identity),
            versions.at(:item(identity)),
            place + [:item(identity)],
            found,
            choices,
          )
        }
      }
    decided => decided.gives(tree, versions.original, versions.ours, versions.theirs)
  }
}

// Fields that travel together all come from one side, or else are all in one conflict.
pub spec fn is_unit_merged(
  tree: Value?,
  record: Versions,
  step: Step,
  place: [Step],
  found: Conflicts,
  choices: Choices,
) -> Bool {
  :fields(names) = step else return false
  if has_fields_of(record.ours, none, names) and has_fields_of(record.theirs, none, names) {
    return has_fields_of(tree, none, names)
  }

  unit = record.at(step)
  is_only(unit.original, fields_of(record.original), names)
    and is_only(unit.ours, fields_of(record.ours), names)
    and is_only(unit.theirs, fields_of(record.theirs), names)
    and match unit.unit_ruling() {
      :take_ours => has_fields_of(tree, record.ours, names)
      :take_theirs => has_fields_of(tree, record.theirs, names)
      other => conflict_at(found, place + [step]) is some(conflict)
        and unit.call_for(conflict, other)
        and has_fields_of(tree, conflict.standing(choices), names)
    }
}

pub spec fn has_fields_of(tree: Value?, source: Value?, names: [Text]) -> Bool {
  every name in names { identical(field_at(tree, name), field_at(source, name)) }
}

// The conflict's steps, from this depth on, lead to a place whose ruling calls for it. Of a
// conflict about order, this only says that its place is a list that's merged item by item.
pub spec fn is_called_for(conflict: Conflict, versions: Versions, depth: Int) -> Bool {
  decreases conflict.steps.size - depth

  ruled = versions.ruling()
  step = conflict.steps.get(depth)
    else return versions.call_for(conflict, ruled)
      or (conflict.kind is :order and ruled is :by_item(_))

  match step {
    :field(name) => ruled is :by_field
      and versions.policies.tied_with(name) is none
      and is_called_for(conflict, versions.at(step), depth + 1)
    :fields(names) => ruled is :by_field
      and (every name in names { versions.policies.tied_with(name) == some(names) })
      and depth + 1 == conflict.steps.size
      and versions.at(step).call_for(conflict, versions.at(step).unit_ruling())
    :item(identity) => ruled is :by_item(keys)
      and is_made_of(identity, keys)
      and is_called_for(conflict, versions.at(step), depth + 1)
  }
}

proof fn adds_nothing_up_below(versions: Versions, steps: [Step]) {
  require versions.policies.may_be_renamed
  claim not is_added_up(versions, steps)
  decreases steps.size

  if steps.first() is some(step) { adds_nothing_up_below(versions.at(step), steps[1..]) }
}

// Whether the place that these steps lead to gets the sum of the two sides' changes.
spec fn is_added_up(versions: Versions, steps: [Step]) -> Bool {
  decreases steps.size

  step = steps.first() else return versions.ruling() is :add_changes
  is_added_up(versions.at(step), steps[1..])
}
