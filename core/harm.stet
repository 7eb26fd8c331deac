// What must never happen to someone's work, said without the rulings or the policies, so that a
// mistake in those can't hide it. Only the rules of stamps ask what's declared at a path. It covers
// every path that's made of fields' names.

import ./conflicts { Choices, Conflicts }
import ./locations { Step }
import ./policies { Policies }
import ./stamps { can_compare, is_after, is_restamp_of, only_one_is_later }
import ./promises { Versions, is_merged, is_unit_merged }
import ./values { Value, alike, field_at, is_gone, likeness_is_mutual }

pub spec fn does_no_harm(tree: Value?, versions: Versions, found: Conflicts) -> Bool {
  every names: List<Text> {
    is_reported(found, names) or is_unharmed(names, tree, versions)
  }
}

spec fn is_unharmed(names: [Text], tree: Value?, versions: Versions) -> Bool {
  Versions { policies, original, ours, theirs } = versions
  is_safe_along(names, tree, original, ours, theirs)
    and only_stamps_give_way(names, tree, policies, original, ours, theirs)
}

// There's a conflict at this path, or at a place that it's inside.
spec fn is_reported(found: Conflicts, names: [Text]) -> Bool {
  any _, conflict in found {
    conflict.kind is not :order and leads_along(conflict.steps, names)
  }
}

spec fn leads_along(place: [Step], names: [Text]) -> Bool {
  place.size <= names.size and every at, step in place { step.covers(names[at]) }
}

spec fn is_safe_along(
  names: [Text],
  tree: Value?,
  original: Value?,
  ours: Value?,
  theirs: Value?,
) -> Bool {
  if names.first() is some(name) {
    return is_safe_along(
      names[1..],
      field_at(tree, name),
      field_at(original, name),
      field_at(ours, name),
      field_at(theirs, name),
    )
  }

  match (alike(ours, original), alike(theirs, original)) {
    // Nothing changes that nobody changed, and a change that only one side made isn't lost.
    (true, true) => alike(tree, ours) or alike(tree, theirs)
    (false, true) => alike(tree, ours)
    (true, false) => alike(tree, theirs)
    // Neither side deleted what the other edited.
    (false, false) => is_gone(ours) == is_gone(theirs)
  }
}

// Where both sides changed a value, a stamp has the later of the two. Anything else that has no
// way to be merged is what both of them made it.
spec fn only_stamps_give_way(
  names: [Text],
  tree: Value?,
  policies: Policies,
  original: Value?,
  ours: Value?,
  theirs: Value?,
) -> Bool {
  if names.first() is some(name) {
    return name.size <= Size.max_items()
      and only_stamps_give_way(
        names[1..],
        field_at(tree, name),
        policies.for_field(name),
        field_at(original, name),
        field_at(ours, name),
        field_at(theirs, name),
      )
  }

  if alike(ours, original) or alike(theirs, original) { return true }

  // Longer paths cover the fields of two records.
  if ours is some(:record(_)) and theirs is some(:record(_)) { return tree is some(:record(_)) }
  match policies.treatment() {
    :latest if can_compare(ours, theirs) => (identical(tree, ours) or identical(tree, theirs))
      and not is_after(ours, tree)
      and not is_after(theirs, tree)
    :usual | :unit | :latest => alike(tree, ours) and alike(tree, theirs)
    :tally | :set | :keyed(_) => true
  }
}

pub proof fn merging_does_no_harm(
  tree: Value?,
  versions: Versions,
  found: Conflicts,
  choices: Choices,
) {
  require is_merged(tree, versions, [], found, choices)
  claim does_no_harm(tree, versions, found)

  prove every names: List<Text> {
    is_reported(found, names) or is_unharmed(names, tree, versions)
  } by {
    is_safe_below([], names, tree, versions, found, choices)
  }
}

proof fn is_safe_below(
  place: [Step],
  names: [Text],
  tree: Value?,
  versions: Versions,
  found: Conflicts,
  choices: Choices,
) {
  require is_merged(tree, versions, place, found, choices), leads_along(place, names)
  require every name in names { name.size <= Size.max_items() }

  spec rest = names[place.size..]
  claim is_reported(found, names) or is_unharmed(rest, tree, versions)

  decreases names.size - place.size

  if versions.ruling() is (:take_ours | :take_theirs) {
    // The merge stops here, but the path goes on down the side that was taken.
    only_one_is_later(versions.ours, versions.theirs)
    taking_a_side_is_safe(rest, tree, versions)
  } else if versions.ruling() is not :conflict(_) and rest.first() is some(name) {
    if versions.ruling() is :by_field and versions.policies.tied_with(name) is none {
      is_safe_below(
        place + [:field(name)],
        names,
        field_at(tree, name),
        versions.at(:field(name)),
        found,
        choices,
      )
    } else {
      if versions.ruling() is :by_field and versions.policies.tied_with(name) is some(tied) {
        prove tied.has(name)
          and is_unit_merged(tree, versions, :fields(tied), place, found, choices)
        prove leads_along(place + [:fields(tied)], names)
        spec unit = versions.at(:fields(tied))
        if unit.unit_ruling() is :take_ours { takes_its_fields(unit.ours, unit, name) }
        if unit.unit_ruling() is :take_theirs { takes_its_fields(unit.theirs, unit, name) }
      }

      if not is_reported(found, names) {
        taking_a_side_is_safe(rest[1..], field_at(tree, name), versions.at(:field(name)))
      }
    }
  }
}

// `dropped` has nothing that `kept` lacks, except for stamps that give way.
spec fn can_drop(policies: Policies, original: Value?, kept: Value?, dropped: Value?) -> Bool {
  alike(kept, dropped)
    or is_restamp_of(kept, policies, original, kept, dropped)
    or is_restamp_of(original, policies, original, kept, dropped)
}

spec fn takes_a_side(tree: Value?, versions: Versions) -> Bool {
  Versions { policies, original, ours, theirs } = versions
  (identical(tree, ours) and can_drop(policies, original, ours, theirs))
    or (identical(tree, theirs) and can_drop(policies, original, theirs, ours))
}

proof fn takes_its_fields(tree: Value?, versions: Versions, name: Text) {
  require takes_a_side(tree, versions)
  claim takes_a_side(field_at(tree, name), versions.at(:field(name)))
}

// One side can be taken whole, if the other has nothing that it lacks.
proof fn taking_a_side_is_safe(names: [Text], tree: Value?, versions: Versions) {
  require takes_a_side(tree, versions), every name in names { name.size <= Size.max_items() }
  claim is_unharmed(names, tree, versions)
  decreases names.size

  if names.first() is some(name) {
    // What lets a value be dropped also holds of each of its fields.
    takes_its_fields(tree, versions, name)
    taking_a_side_is_safe(names[1..], field_at(tree, name), versions.at(:field(name)))
  } else {
    if alike(versions.ours, versions.theirs) { likeness_is_mutual(versions.ours, versions.theirs) }
  }
}
