// What comparing three versions came to, as a tree that still has its conflicts in it.

part outcome_terms

import ./conflicts { Choice, Conflict, Conflicts, Dispute, are_filed, conflict_at }
import ./identities { KeyField, has_identity }
import ./locations { Step }
import ./ordering { Orders, Version }
import ./values { Value, is_scalar }

// A value that's decided to be none is left out of its record or list.
pub type Outcome =
  | decided(Value?)
  | disputed(Dispute)
  | record(List<Part>)
  | list(List<Part>, Box<ItemOrder>)

pub data Part { step: Step, outcome: Outcome }

// The items in `orders` are positions in the list's parts.
pub data ItemOrder { orders: Orders<Int>, lead: Lead }

pub type Lead = decided(Version) | disputed(Dispute)

// Adds each conflict to `found`. `steps` leads to this outcome, and is left as it was.
pub fn Outcome.list_conflicts(self, edit steps: List<Step>, edit found: Conflicts) {
  proved require are_filed(found)
  claim steps == old steps and are_filed(found) and extends(found, old found)
  claim found.size == (old found).size + @dispute_count()
  claim @is_listed(steps, found)
  claim every path, conflict in found {
    (old found).has(path) or (steps.is_prefix_of(conflict.steps) and @raises(conflict, steps.size))
  }

  match self {
    :decided(_) => {}
    :disputed(dispute) => file(dispute, steps, edit found)
    :record(parts) => list_conflicts_in(parts, edit steps, edit found)
    :list(parts, order) => {
      if order.lead is :disputed(dispute) { file(dispute, steps, edit found) }
      list_conflicts_in(parts, edit steps, edit found)
    }
  }
}

fn list_conflicts_in(parts: [Part], edit steps: List<Step>, edit found: Conflicts) {
  proved require are_filed(found)
  claim steps == old steps and are_filed(found) and extends(found, old found)
  claim found.size == (old found).size + parts.sum(part => part.outcome.dispute_count())
  claim are_listed(parts, steps, found)
  claim every path, conflict in found {
    (old found).has(path)
      or (steps.is_prefix_of(conflict.steps) and one_raises(parts, conflict, steps.size))
  }

  for at, part in parts {
    invariant steps == old steps and are_filed(found) and extends(found, old found)
    invariant found.size == (old found).size + parts[..at].sum(each => each.outcome.dispute_count())
    invariant every i in 0..at { parts[i].outcome.is_listed(steps + [parts[i].step], found) }
    invariant every path, conflict in found {
      (old found).has(path)
        or (steps.is_prefix_of(conflict.steps) and one_raises(parts, conflict, steps.size))
    }

    spec before = found
    steps.push(part.step)
    part.outcome.list_conflicts(edit steps, edit found)
    _ = steps.pop()
    prove every i in 0..at { parts[i].outcome.is_listed(steps + [parts[i].step], found) } by {
      stays_listed(parts[i].outcome, steps + [parts[i].step], before, found)
    }
  }
}

fn file(dispute: Dispute, steps: [Step], edit found: Conflicts) {
  proved require are_filed(found)
  claim are_filed(found) and extends(found, old found) and found.size == (old found).size + 1
  claim lists(found, steps, dispute)
  claim every path, conflict in found {
    (old found).has(path) or (conflict.steps == steps and is_about(conflict, dispute))
  }

  conflict = dispute.at(steps)
  if found.put(conflict.path, conflict) is not none { panic("no two conflicts have one path") }
}

// Builds the merged value. `choices` is keyed by path, and a conflict with none keeps the original.
pub fn Outcome.build(self, edit steps: List<Step>, choices: Map<Text, Choice>) -> Value? {
  match self {
    :decided(value) => value
    :disputed(dispute) => dispute.settled_by(choice_at(steps, choices))
    :record(parts) => Value.record(build_fields(parts, edit steps, choices))
    :list(parts, order) => {
      lead = match order.lead {
        :decided(version) => version
        :disputed(_) => lead_for(choice_at(steps, choices))
      }

      Value.list(order.orders.arranged(lead).filter_map(at => parts[at].build(edit steps, choices)))
    }
  }
}

fn build_fields(
  parts: [Part],
  edit steps: List<Step>,
  choices: Map<Text, Choice>,
) -> Map<Text, Value> {
  var fields = Map<Text, Value>()
  for part in parts {
    value = part.build(edit steps, choices) else continue
    match part.step {
      :field(name) => fields[name] = value
      :fields(_) => {
        :record(tied) = take value else panic("tied fields are always held in a record")
        for name, field in take tied { fields[name] = field }
      }
      :item(_) => panic("a record has no items")
    }
  }

  fields
}

fn lead_for(choice: Choice) -> Version {
  match choice {
    :ours => :ours
    :theirs => :theirs
    :original => :original
    :value(_) | :remove => panic("an order is only settled by one of its versions")
  }
}

fn Part.build(self, edit steps: List<Step>, choices: Map<Text, Choice>) -> Value? {
  steps.push(@step)
  value = @outcome.build(edit steps, choices)
  _ = steps.pop()
  value
}

fn choice_at(steps: [Step], choices: Map<Text, Choice>) -> Choice {
  choices.get(locations.path_of(steps)) else :original
}
