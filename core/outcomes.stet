// What comparing three versions came to, as a tree that still has its conflicts in it.

import ./conflicts { Choice, Conflict, Dispute }
import ./locations { Step }
import ./ordering { Orders, Version }
import ./values { Value }

// A value that's decided to be none is left out of its record or list.
pub type Outcome =
  | decided(Value?)
  | disputed(Dispute)
  | record(List<Part>)
  | list(List<Part>, Box<ItemOrder>)

pub data Part { step: Step, outcome: Outcome }

// The items in `orders` are positions in the list's parts.
pub data ItemOrder { orders: Orders<Int>, lead: Lead }

pub type Lead = decided(Version) | disputed(Dispute)

// Adds each conflict to `found`. `steps` leads to this outcome, and is left as it was.
pub fn Outcome.list_conflicts(self, edit steps: List<Step>, edit found: List<Conflict>) {
  claim found.size == (old found).size + @dispute_count()

  match self {
    :decided(_) => {}
    :disputed(dispute) => found.push(dispute.at(steps))
    :record(parts) => list_conflicts_in(parts, edit steps, edit found)
    :list(parts, order) => {
      if order.lead is :disputed(dispute) { found.push(dispute.at(steps)) }
      list_conflicts_in(parts, edit steps, edit found)
    }
  }
}

fn list_conflicts_in(parts: [Part], edit steps: List<Step>, edit found: List<Conflict>) {
  claim found.size == (old found).size + parts.sum(part => part.outcome.dispute_count())

  for part in parts {
    steps.push(part.step)
    part.outcome.list_conflicts(edit steps, edit found)
    _ = steps.pop()
  }
}

pub spec fn Outcome.dispute_count(self) -> Int {
  match self {
    :decided(_) => 0
    :disputed(_) => 1
    :record(parts) => parts.sum(part => part.outcome.dispute_count())
    :list(parts, order) => {
      parts.sum(part => part.outcome.dispute_count())
        + if order.lead is :disputed(_) { 1 } else { 0 }
    }
  }
}

// Builds the merged value. `choices` is keyed by path, and a conflict with none keeps the original.
pub fn Outcome.build(self, edit steps: List<Step>, choices: Map<Text, Choice>) -> Value? {
  match self {
    :decided(value) => value
    :disputed(dispute) => dispute.settled_by(choice_at(steps, choices))
    :record(parts) => Value.record(build_fields(parts, edit steps, choices))
    :list(parts, order) => {
      lead = match order.lead {
        :decided(version) => version
        :disputed(_) => lead_for(choice_at(steps, choices))
      }

      Value.list(order.orders.arranged(lead).filter_map(at => parts[at].build(edit steps, choices)))
    }
  }
}

fn build_fields(
  parts: [Part],
  edit steps: List<Step>,
  choices: Map<Text, Choice>,
) -> Map<Text, Value> {
  var fields = Map<Text, Value>()
  for part in parts {
    value = part.build(edit steps, choices) else continue
    match part.step {
      :field(name) => fields[name] = value
      :fields(_) => {
        :record(tied) = take value else panic("tied fields are always held in a record")
        for name, field in take tied { fields[name] = field }
      }
      :item(_) => panic("a record has no items")
    }
  }

  fields
}

fn lead_for(choice: Choice) -> Version {
  match choice {
    :ours => :ours
    :theirs => :theirs
    :original => :original
    :value(_) | :remove => panic("an order is only settled by one of its versions")
  }
}

fn Part.build(self, edit steps: List<Step>, choices: Map<Text, Choice>) -> Value? {
  steps.push(@step)
  value = @outcome.build(edit steps, choices)
  _ = steps.pop()
  value
}

fn choice_at(steps: [Step], choices: Map<Text, Choice>) -> Choice {
  choices.get(locations.path_of(steps)) else :original
}
