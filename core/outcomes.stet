// What comparing three versions came to, as a tree that still has its conflicts in it.

part outcome_terms

import ./conflicts { Choice, Choices, Conflict, Conflicts, Dispute }
import ./conflicts { are_accepted, are_filed, conflict_at }
import ./identities { KeyField, Slot, has_identity }
import ./locations { Step }
import ./ordering { Orders, Version }
import ./values { Fields, Value, field_at, is_scalar }

// A value that's decided to be none is left out of its record or list.
pub type Outcome =
  | decided(Value?)
  | disputed(Dispute)
  | record(List<Part>)
  | list(Contents, Box<ItemOrder>)

pub data Part { step: Step, outcome: Outcome }

// A merged list's items, in no order. A Slot finds one by its key in `parts`, or else in `keyless`.
// Those are a numbered list's new items that have no id yet, so no step leads to them.
pub data Contents { parts: List<Part>, keyless: List<Value> }

pub fn Contents.is_deleted(self, slot: Slot) -> Bool {
  slot is :by_key(at) and @parts[at].outcome is :decided(none)
}

pub data ItemOrder { orders: Orders<Slot>, lead: Lead }

pub type Lead = decided(Version) | disputed(Dispute)

// Adds each conflict to `found`. `steps` leads to this outcome, and is left as it was.
pub fn Outcome.list_conflicts(self, edit steps: List<Step>, edit found: Conflicts) {
  proved require are_filed(found)
  claim steps == old steps and are_filed(found) and extends(found, old found)
  claim found.size == (old found).size + @dispute_count()
  claim @is_listed(steps, found)
  claim every path, conflict in found {
    (old found).has(path) or (steps.is_prefix_of(conflict.steps) and @raises(conflict, steps.size))
  }

  match self {
    :decided(_) => {}
    :disputed(dispute) => file(dispute, steps, edit found)
    :record(parts) => list_conflicts_in(parts, edit steps, edit found)
    :list(contents, order) => {
      if order.lead is :disputed(dispute) { file(dispute, steps, edit found) }
      list_conflicts_in(contents.parts, edit steps, edit found)
    }
  }
}

fn list_conflicts_in(parts: [Part], edit steps: List<Step>, edit found: Conflicts) {
  proved require are_filed(found)
  claim steps == old steps and are_filed(found) and extends(found, old found)
  claim found.size == (old found).size + parts.sum(part => part.outcome.dispute_count())
  claim are_listed(parts, steps, found)
  claim every path, conflict in found {
    (old found).has(path)
      or (steps.is_prefix_of(conflict.steps) and one_raises(parts, conflict, steps.size))
  }

  for at, part in parts {
    // Nothing that was found is replaced.
    invariant steps == old steps and are_filed(found) and extends(found, old found)

    // So the earlier parts' conflicts are still listed.
    invariant every i in 0..at { parts[i].outcome.is_listed(steps + [parts[i].step], found) }

    spec before = found
    steps.push(part.step)
    part.outcome.list_conflicts(edit steps, edit found)
    _ = steps.pop()
    prove every i in 0..at { parts[i].outcome.is_listed(steps + [parts[i].step], found) } by {
      stays_listed(parts[i].outcome, steps + [parts[i].step], before, found)
    }
  }
}

fn file(dispute: Dispute, steps: [Step], edit found: Conflicts) {
  proved require are_filed(found)
  claim are_filed(found) and extends(found, old found) and found.size == (old found).size + 1
  claim lists(found, steps, dispute)
  claim every path, conflict in found {
    (old found).has(path) or (conflict.steps == steps and is_about(conflict, dispute))
  }

  conflict = dispute.at(steps)
  if found.put(conflict.path, conflict) is not none { panic("no two conflicts have one path") }
}

// Builds the merged value. A conflict that has no choice keeps the original. `found` is only there
// for the claims, and costs nothing.
pub fn Outcome.build(
  self,
  edit steps: List<Step>,
  choices: Choices,
  found: ProofOnly<Conflicts>,
) -> Value? {
  proved require @is_sound()
    and @is_listed(steps, found)
    and are_filed(found)
    and are_accepted(choices, found)
  claim steps == old steps
  claim @builds(result, steps, found, choices)

  match self {
    :decided(value) => value
    :disputed(dispute) => dispute.settled_by(choice_at(steps, choices))
    :record(parts) => Value.record(build_fields(parts, edit steps, choices, found))
    :list(contents, order) => {
      lead = match order.lead {
        :decided(version) => version
        :disputed(_) => lead_for(choice_at(steps, choices))
      }

      arranged = order.orders.arranged(lead)
      Value.list(build_items(contents, arranged, edit steps, choices, found))
    }
  }
}

fn build_fields(
  parts: [Part],
  edit steps: List<Step>,
  choices: Choices,
  found: ProofOnly<Conflicts>,
) -> Fields {
  proved require are_sound(parts)
    and are_listed(parts, steps, found)
    and are_filed(found)
    and are_accepted(choices, found)
  proved require every part in parts { part.step is not :item(_) }
  claim steps == old steps
  claim every part in parts { part.is_built_in(result, steps, found, choices) }
  claim every name, _ in result {
    any part in parts { part.step.covers(name) }
  }

  var fields = Fields()
  for at, part in parts {
    invariant every name: Text {
      if fields.has(name) {
        any i in 0..at { parts[i].step.covers(name) }
      }
    }

    spec before = fields
    value = part.build(edit steps, choices, found)
    prove every name: Text {
      if part.step.covers(name) { not fields.has(name) }
    }

    if take value is some(built) { put_fields(edit fields, part.step, built) }
    prove every name: Text {
      part.step.covers(name) or identical(fields.get(name), before.get(name))
    }

    prove every i in 0..at { parts[i].is_built_in(fields, steps, found, choices) } by {
      prove every name: Text {
        if parts[i].step.covers(name) { identical(fields.get(name), before.get(name)) }
      }
    }
  }

  fields
}

fn put_fields(edit fields: Fields, step: Step, take value: Value) {
  proved require step is not :item(_) and step.admits(value)
  claim every name: Text {
    added = if step is :field(own) {
      if own == name { some(old value) } else { none }
    } else {
      field_at(old value, name)
    }

    identical(fields.get(name), added else (old fields).get(name))
  }

  match step {
    :field(name) => fields[name] = value
    :fields(_) => {
      :record(tied) = take value else panic("tied fields are always held in a record")
      spec unit = tied
      for at, (name, field) in take tied.into_list() {
        invariant every other: Text {
          is_done = unit.position(other) is some(position) and position < at
          identical(
            fields.get(other),
            if is_done { unit.get(other) } else { (old fields).get(other) },
          )
        }

        fields[name] = field
      }
    }
    :item(_) => panic("a record has no items")
  }
}

fn build_items(
  contents: Contents,
  order: [Slot],
  edit steps: List<Step>,
  choices: Choices,
  found: ProofOnly<Conflicts>,
) -> List<Value> {
  proved require are_sound(contents.parts)
    and are_listed(contents.parts, steps, found)
    and are_filed(found)
    and are_accepted(choices, found)
  proved require every slot in order { contents.has(slot) }
  claim steps == old steps
  claim contents.build_in_order(order, order.size, result, steps, found, choices)

  var items = List<Value>()
  items.reserve(order.size)
  for done, slot in order {
    // The items so far are what the slots so far came to.
    invariant steps == old steps
      and contents.build_in_order(order, done, items, steps, found, choices)

    match slot {
      :by_key(at) => {
        if contents.parts[at].build(edit steps, choices, found) is some(item) { items.push(item) }
      }
      :keyless(at) => items.push(contents.keyless[at])
    }
  }

  items
}

fn lead_for(choice: Choice) -> Version {
  proved require choice is (:ours | :theirs | :original)

  match choice {
    :ours => :ours
    :theirs => :theirs
    :original => :original
    :value(_) | :remove => panic("an order is only settled by one of its versions")
  }
}

fn Part.build(
  self,
  edit steps: List<Step>,
  choices: Choices,
  found: ProofOnly<Conflicts>,
) -> Value? {
  proved require @outcome.is_sound()
    and @outcome.fits(@step)
    and @outcome.is_listed(steps + [@step], found)
  proved require are_filed(found) and are_accepted(choices, found)
  claim steps == old steps
  claim @outcome.builds(result, steps + [@step], found, choices) and @step.admits(result)

  // Only a conflict needs its steps.
  if @outcome is :decided(value) { return value }
  steps.push(@step)
  value = @outcome.build(edit steps, choices, found)
  _ = steps.pop()
  value
}

fn choice_at(steps: [Step], choices: Choices) -> Choice {
  choices.get(locations.path_of(steps)) else :original
}
