# recordmerge
A Stet package that merges two edited copies of a nested value against their original. You say which lists have identities, which numbers add up and which fields form a unit. You get back a merged tree and its conflicts by path, and settle those one at a time.

Add it to your program with `stet add PATH/TO/THIS/FOLDER local/recordmerge`.

```stet
import local/recordmerge { Policies, Value, merge }

fn main() {
  policies = Policies.of([:tally("points"), :unit("address")])
  original = Value.from_json(`{"points": 100, "address": {"street": "1 Elm St", "city": "Leeds"}}`)
  ours = Value.from_json(`{"points": 125, "address": {"street": "1a Elm St", "city": "Leeds"}}`)
  theirs = Value.from_json(`{"points": 60, "address": {"street": "1 Elm St", "city": "York"}}`)

  var merged = merge(original, ours, theirs, policies)
  for conflict in merged.conflicts() {
    Console.print("{conflict}")  // address: was {…}, ours is {…}, theirs is {…}
    merged.settle(conflict.path, :theirs)
  }

  // {"points":85,"address":{"street":"1 Elm St","city":"York"}}
  Console.print(merged.finish().json())
}
```

demo/main.stet is a fuller example, which `stet run demo/main.stet` builds and runs.

## Values
A `Value` is `:null`, `:bool`, `:number`, `:text`, `:list` or `:record`. Build one directly, by `Value.from_json(text)`, or from a Json type of your own by `Value.of(customer)`. Go back by `json()` or `decode<Customer>()`. Numbers are exact decimals, and the order of a record's fields means nothing. JSON may be 100 levels deep, unless you pass `json.Options` that allow more.

## Policies
With no policy, a record is merged field by field, and anything else, a list included, is one value that conflicts if the sides changed it differently.

| Policy | When both sides have changed it |
|-|-|
| `:keyed("phones", ["id"])` | The list's records are matched by these fields, and merged one by one. One side's reordering is kept. |
| `:set("tags")` | The list of plain values gets both sides' additions and removals. |
| `:tally("points")` | The number gets what each side added or took away. |
| `:unit("address")` | The value conflicts as a whole, unless the two changes are the same. |
| `:together("billing", ["plan", "price"])` | These fields of the record are a unit, and its others are merged as usual. |

In a path, dots join fields, `*` is any field and `[]` is any item of a keyed list, as in `orders[].counts.*`. The root is `""`. A name that's empty or has any of `.,*="[]()` goes in JSON's quotes. `Policies.of` fails with `BadPolicy` if a path is malformed or the policies contradict each other. One `Policies` serves any number of merges.

## Conflicts
A `Conflict` has a `path` such as `phones[id=2].number` or `billing.(plan,price)`, the same as `steps`, the `original`, `ours` and `theirs` values (none where there's nothing), and a `kind`:

| Kind | What happened |
|-|-|
| `:both_changed` | The sides changed a value or a unit in different ways. |
| `:deleted_and_edited` | One side deleted what the other edited. |
| `:order` | The sides disagree about a keyed list's order. Its items are still merged. |
| `:misfit` | Both sides changed a value that doesn't suit its policy, such as a keyed list with a repeated id, a set of records or a tally that's text. |

| Call | What it does |
|-|-|
| `conflicts()` | Lists those that are still open. `is_open(path)` asks about one. |
| `settle(path, choice)` | Settles one by `:ours`, `:theirs`, `:original`, `:value(v)` or `:remove`. An order takes only the first three. It fails with `CannotSettle` if there's no such conflict or the choice doesn't fit. |
| `draft()` | Returns the tree so far, with the original wherever a conflict is open. |
| `finish()` | Returns the merged tree, or fails with `Unsettled` while a conflict is open. |

NOTES.md has the finer rules. Time grows with a tree's size times its depth. Reading, merging and settling 100,000 items with a conflict in each takes about a second.

## What's proved
A merge compares the three versions, which gives a decision or a conflict for each place, and then builds the tree from those. For calls that return, this is proved of the comparison, at every depth that it goes into (core/promises.stet):
- No field, unit or keyed item that either side has is passed over, and where only one side changed it, that side's value is taken.
- If one side deleted a value or made it null, and the other changed it to anything else that isn't null, that's a conflict, which holds all three versions.
- A unit is one side's whole value, or else one conflict.

These are proved too:
- As many conflicts are listed as the comparison found, and `conflicts()` returns just the open ones.
- Settling records that choice for that conflict and touches no other. If it's refused, nothing changes.
- `finish` fails exactly when a conflict is open.
- A tally's total is the original plus both changes, once the three are scaled to whole numbers.

The rest is only tested: finding the policy for a path, gathering a unit's fields, finding items by their keys, building the tree from the decisions and choices, which choices are refused, sets, order, scaling decimals, JSON, and that there are no needless conflicts. Besides examples, tests/model.tests checks whole merges of random profiles against a separate model, after each settlement. That no two conflicts share a path is checked on every call.
