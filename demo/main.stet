// Two people open the same customer's profile, and save different changes.

import recordmerge { Policies, Value, merge }

const original: Str = embed "original.json"
const ours: Str = embed "ours.json"
const theirs: Str = embed "theirs.json"

fn main() {
  policies =
    Policies.of([:tally("points"), :set("tags"), :unit("address"), :keyed("phones", ["id"])])
  var merged =
    merge(Value.from_json(original), Value.from_json(ours), Value.from_json(theirs), policies)

  // A real program would show these to someone, and ask.
  for conflict in merged.conflicts() { Console.print("{conflict}") }
  merged.settle("address", :theirs)
  merged.settle("phones[id=2]", :ours)

  Console.print("merged: {merged.finish()}")
}
