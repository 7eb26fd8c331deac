// What comparing three versions came to, as a tree that still has its conflicts in it.

import ./conflicts { Conflict, Dispute }
import ./locations { Step }
import ./values { Value }

// A value that's decided to be none is left out of its record.
pub type Outcome = decided(Value?) | disputed(Dispute) | record(List<Part>)

pub data Part { step: Step, outcome: Outcome }

// Adds each conflict to `found`. `steps` leads to this outcome, and is left as it was.
pub fn Outcome.list_conflicts(self, edit steps: List<Step>, edit found: List<Conflict>) {
  match self {
    :decided(_) => {}
    :disputed(dispute) => found.push(dispute.at(steps))
    :record(parts) => for part in parts {
      steps.push(part.step)
      part.outcome.list_conflicts(edit steps, edit found)
      _ = steps.pop()
    }
  }
}

// Builds the merged value, which has the original wherever there's a conflict.
pub fn Outcome.build(self) -> Value? {
  match self {
    :decided(value) => value
    :disputed(dispute) => dispute.original
    :record(parts) => {
      var fields = Map<Text, Value>()
      for part in parts {
        value = part.outcome.build() else continue
        match part.step {
          :field(name) => fields[name] = value
        }
      }

      Value.record(fields)
    }
  }
}
