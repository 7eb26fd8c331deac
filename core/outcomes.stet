// What comparing three versions came to, as a tree that still has its conflicts in it.

import ./conflicts { Choice, Conflict, Dispute }
import ./locations { Step }
import ./values { Value }

// A value that's decided to be none is left out of its record.
pub type Outcome = decided(Value?) | disputed(Dispute) | record(List<Part>)

pub data Part { step: Step, outcome: Outcome }

// Adds each conflict to `found`. `steps` leads to this outcome, and is left as it was.
pub fn Outcome.list_conflicts(self, edit steps: List<Step>, edit found: List<Conflict>) {
  match self {
    :decided(_) => {}
    :disputed(dispute) => found.push(dispute.at(steps))
    :record(parts) => for part in parts {
      steps.push(part.step)
      part.outcome.list_conflicts(edit steps, edit found)
      _ = steps.pop()
    }
  }
}

// Builds the merged value. `choices` is keyed by path, and a conflict with none keeps the original.
pub fn Outcome.build(self, edit steps: List<Step>, choices: Map<Text, Choice>) -> Value? {
  match self {
    :decided(value) => value
    :disputed(dispute) => dispute.settled_by(choice_at(steps, choices))
    :record(parts) => {
      var fields = Map<Text, Value>()
      for part in parts {
        value = part.build(edit steps, choices) else continue
        match part.step {
          :field(name) => fields[name] = value
          :fields(_) => {
            :record(tied) = take value else panic("tied fields are always held in a record")
            for name, field in take tied { fields[name] = field }
          }
        }
      }

      Value.record(fields)
    }
  }
}

fn Part.build(self, edit steps: List<Step>, choices: Map<Text, Choice>) -> Value? {
  steps.push(@step)
  value = @outcome.build(edit steps, choices)
  _ = steps.pop()
  value
}

fn choice_at(steps: [Step], choices: Map<Text, Choice>) -> Choice {
  choices.get(locations.path_of(steps)) else :original
}
