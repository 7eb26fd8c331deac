// What the two sides disagree about, and the ways to settle it.

import ./identities
import ./locations { Step }
import ./values { Value }

pub type ConflictKind =
  | both_changed
  | deleted_and_edited
  // Both sides changed the value, and its policy can't merge it. Either a version doesn't suit the
  // policy, or two stamps can't be compared, or a numbered list's new items can't be kept apart.
  // That happens if ids collide and aren't renumbered, or under a new key if each side has an item
  // with no id.
  | misfit
  // The sides put a keyed list's items in different orders. Each version is a list of their keys.
  | order

// A version is none if it has nothing at this path. For fields that travel together, it's a record
// of those that it has.
pub data Conflict {
  path: Text,
  steps: List<Step>,
  kind: ConflictKind,
  original: Value?,
  ours: Value?,
  theirs: Value?,
}

// A conflict that hasn't been given its path yet.
pub data Dispute { kind: ConflictKind, original: Value?, ours: Value?, theirs: Value? }

pub fn Dispute.at(self, steps: [Step]) -> Conflict {
  Conflict {
    path: locations.path_of(steps),
    steps: copy steps,
    kind: @kind,
    original: @original,
    ours: @ours,
    theirs: @theirs,
  }
}

pub spec fn Conflict.reports(
  self,
  kind: ConflictKind,
  original: Value?,
  ours: Value?,
  theirs: Value?,
) -> Bool {
  @kind == kind
    and identical(@original, original)
    and identical(@ours, ours)
    and identical(@theirs, theirs)
}

// A merge's conflicts, by their paths.
pub type Conflicts = Map<Text, Conflict>

// Each one is filed under its own path, and that's the path of its steps.
pub spec fn are_filed(found: Conflicts) -> Bool {
  every path, conflict in found {
    conflict.path == path and path_to(conflict.steps) == some(path)
  }
}

// It's none only for a place whose path wouldn't fit in memory.
pub spec fn path_to(place: [Step]) -> Text? {
  if place.size <= 1 << 48 and locations.path_of(place) returns _ {
    locations.path_of(place)
  } else {
    none
  }
}

pub spec fn conflict_at(found: Conflicts, place: [Step]) -> Conflict? {
  if path_to(place) is some(path)
      and found.get(path) is some(conflict)
      and conflict.steps == place {
    conflict
  } else {
    none
  }
}

// Choosing a version that has nothing at the path removes the value, as `remove` does.
pub type Choice = ours | theirs | original | value(Value) | remove

pub fn Dispute.settled_by(self, choice: Choice) -> Value? {
  match choice {
    :ours => @ours
    :theirs => @theirs
    :original => @original
    :value(value) => value
    :remove => none
  }
}

// What has been chosen for each conflict that's settled, by its path.
pub type Choices = Map<Text, Choice>

pub spec fn are_accepted(choices: Choices, found: Conflicts) -> Bool {
  every path, choice in choices {
    found.get(path) is some(conflict) and conflict.accepts(choice)
  }
}

// What a conflict's place holds: the original while it's open, and then whatever was chosen.
pub spec fn Conflict.standing(self, choices: Choices) -> Value? {
  match choices.get(@path) {
    none | some(:original) => @original
    some(:ours) => @ours
    some(:theirs) => @theirs
    some(:value(value)) => value
    some(:remove) => none
  }
}

pub spec fn Conflict.accepts(self, choice: Choice) -> Bool {
  match choice {
    :ours | :theirs | :original => true
    :remove => @kind is not :order and not @steps.is_empty()
    :value(value) => @kind is not :order and if @steps.last() is some(step) { step.admits(value) }
  }
}

// Returns why this choice can't settle the conflict, or none if it can.
pub fn Conflict.refusal(self, choice: Choice) -> Refusal? {
  claim (result is none) == @accepts(choice)

  if @kind is :order and choice is (:value(_) | :remove) { return :not_an_order }
  last_step = @steps.last() else return if choice is :remove { :removes_root } else { none }
  :value(value) = choice else return none
  match last_step {
    :field(_) => none
    :fields(names) => if has_only(value, names) { none } else { :not_these_fields }
    :item(identity) => {
      keys = identity.map(key => key.name)

      if identities.identity_of(value, keys) == identity { none } else { :not_this_item }
    }
  }
}

fn has_only(value: Value, names: [Text]) -> Bool {
  value is :record(fields) and fields.all((name, _) => names.has(name))
}

pub table Refusal  | reason: Str {
  no_such_conflict | "there's no conflict there"
  removes_root     | "the whole value can't be removed"
  not_these_fields | "the value has to be a record that has only the unit's fields"
  not_this_item    | "the value has to be a record with the item's own key"
  not_an_order     | "an order has to be ours, theirs or the original"
}

pub Conflict is Shown {
  fn text(self) -> Text {
    place = if @path.is_empty() { "the whole value" } else { @path[..] }
    "{place}: was {shown(@original)}, ours is {shown(@ours)}, theirs is {shown(@theirs)}"
  }
}

fn shown(version: Value?) -> Text { version?.json() else "absent" }
