// What the two sides disagree about.

import ./locations { Step }
import ./values { Value }

pub type ConflictKind = both_changed | deleted_and_edited

// A version is none if it has nothing at this path.
pub data Conflict {
  path: Text,
  steps: List<Step>,
  kind: ConflictKind,
  original: Value?,
  ours: Value?,
  theirs: Value?,
}

// A conflict that hasn't been given its path yet.
pub data Dispute { kind: ConflictKind, original: Value?, ours: Value?, theirs: Value? }

pub fn Dispute.at(self, steps: [Step]) -> Conflict {
  Conflict {
    path: locations.path_of(steps),
    steps: copy steps,
    kind: @kind,
    original: @original,
    ours: @ours,
    theirs: @theirs,
  }
}

pub Conflict is Shown {
  fn text(self) -> Text {
    place = if @path.is_empty() { "the whole value" } else { @path[..] }
    "{place}: was {shown(@original)}, ours is {shown(@ours)}, theirs is {shown(@theirs)}"
  }
}

fn shown(version: Value?) -> Text { version?.json() else "absent" }
