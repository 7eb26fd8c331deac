// Chooses between two sides' stamps.

import ./values { Value }

// Returns none unless they're two numbers or two texts. UTF-8 sorts by code point.
pub fn is_later(stamp: read Value?, other: read Value?) -> Bool? {
  match (stamp, other) {
    (some(:number(this)), some(:number(that))) => this.compare(that) > 0
    (some(:text(this)), some(:text(that))) => this > that
    else => none
  }
}
