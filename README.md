# recordmerge
Two people open the same customer profile and save different changes. This Stet package merges their two copies against the original. It keeps each change that only one of them made, and lists the places where they disagree, so that you can settle those one at a time.

It works on any tree of records, lists and plain values. You give it *policies* for what the data doesn't show, such as which lists have keys, which numbers add up and which fields belong together.

## Merge and settle
Add the package to your program with `stet add PATH/TO/THIS/FOLDER local/recordmerge`. The two edited copies are called *ours* and *theirs*.

```stet
import local/recordmerge { Policies, Value, merge }

fn main() {
  policies = Policies.of([:tally("points"), :unit("address")])
  original = Value.from_json(`{"points": 100, "address": {"street": "1 Elm St", "city": "Leeds"}}`)
  ours = Value.from_json(`{"points": 125, "address": {"street": "1a Elm St", "city": "Leeds"}}`)
  theirs = Value.from_json(`{"points": 60, "address": {"street": "1 Elm St", "city": "York"}}`)

  var merged = merge(original, ours, theirs, policies)
  for conflict in merged.conflicts() {
    Console.print("conflict at {conflict.path}")
    merged.settle(conflict.path, :theirs)  // A real program would ask someone.
  }

  Console.print(merged.finish().json())
}
```
```text
conflict at address
{"points":85,"address":{"street":"1 Elm St","city":"York"}}
```

We added 25 points and they spent 40, so 85 are left. We both changed the address, and it's a unit, so the merge asks which one to keep. `stet run demo/main.stet` runs a fuller example.

`merge` returns a `Merge`, which has these calls:

| Call | What it does |
|-|-|
| `conflicts()` | It lists the conflicts that are still open. `is_open(path)` asks about one. |
| `settle(path, choice)` | It settles one by `:ours`, `:theirs`, `:original`, `:value(v)` or `:remove`. It fails with `CannotSettle` if there's no such conflict or the choice doesn't fit. |
| `draft()` | It returns the tree so far, with the original wherever a conflict is open. |
| `finish()` | It returns the merged tree, or fails with `Unsettled` while a conflict is open. |

A `Conflict` has a `path`, such as `phones[id=2].number` or `billing.(plan,price)`, and the same place as a list of `steps`. It has the `original`, `ours` and `theirs` values, each of which is none if that version has nothing there. Its `kind` says what happened:

| Kind | What happened |
|-|-|
| `:both_changed` | The sides changed a value or a unit in different ways. |
| `:deleted_and_edited` | One side deleted what the other edited. |
| `:order` | The sides disagree about a keyed list's order. Its items are still merged, and only `:ours`, `:theirs` or `:original` settles it. |
| `:misfit` | Both sides changed a value, and its policy can't merge it. It may be a keyed list with a repeated key, a set of records, a tally that's text, two stamps that can't be compared or new ids that collide. |

A `Value` is `:null`, `:bool`, `:number`, `:text`, `:list` or `:record`. You can build one directly, read one by `Value.from_json(text)`, or convert a Json type of your own by `Value.of(customer)`. Go back by `json()` or `decode<Customer>()`. Numbers are exact decimals, and the order of a record's fields means nothing.

Please read [Limits](#limits) before you merge real data.

## Policies
With no policy, a record is merged field by field. Anything else, a list included, is one value, which conflicts if the sides changed it differently.

| Policy | What happens when both sides have changed it |
|-|-|
| `:keyed("phones", ["id"])` | The list's records are matched by these fields, and merged one by one. One side's reordering is kept, unless both added an item and put it in different places. |
| `:numbered("phones", "id")` | The list is keyed by a whole number, and the two sides' new items are kept apart. |
| `:refers("main", "phones")` | The value is an id from that numbered list, or a list of them. It follows an item that's renumbered, even if only they changed it. |
| `:set("tags")` | The list of plain values gets both sides' additions and removals. |
| `:tally("points")` | The number gets what each side added or took away. |
| `:latest("updated_at")` | The value is a *stamp*, and gets the later of the two. |
| `:unit("address")` | The value conflicts as a whole, unless the two changes are the same or its stamps decide it. |
| `:together("billing", ["plan", "price"])` | These fields of the record are a unit, called a *group*. Its other fields are merged as usual. |

In a path, dots join fields, `*` is any field and `[]` is any item of a keyed or numbered list, as in `orders[].counts.*`. The root is `""`. Put a name in JSON's quotes if it's empty, or has a control character or any of `.,*="[]()`. Each name of a key or in a group is one field, written the same way, as in ``:together("", [`"a.b"`, "c"])``.

`Policies.of` fails with `BadPolicy` if a path or a name is malformed, or if the policies contradict each other. For example, it refuses `phones.number` when `phones` is keyed, since that needs `phones[].number`. One `Policies` serves any number of merges.

### Variants
**Declare each variant a unit,** and likewise any record in which one field says what the others mean. Otherwise it's merged field by field. Say that a discount at `off` is `{"kind":"cents","n":10}`, and we make it 90 cents while they make it 10 percent. With no policy, the result is `{"kind":"percent","n":90}`, which neither of us chose, and there's no conflict. With `:unit("off")`, it's one `:both_changed` conflict. A variant with no tag field can even come out with two cases at once, as in `{"card":…,"bank":…}`, which `decode` refuses.

### Stamps
Use `:latest` for a value that each save sets, such as `updated_at`. Two numbers compare by value, and two texts by code point.

A stamp can be inside a unit or a group, at any depth. If both sides made the same edit, or one only stamped it again, the unit is taken from the side that has both the edit and the later stamp. Say that the original is `{"city":"Leeds","at":1}` and theirs is `{"city":"York","at":3}`. If ours is Leeds at 2, theirs is taken. If ours is Leeds at 4, it's a conflict, since York at 4 would mix the two sides. So **stamp a unit only when it's edited,** and not on every save.

### Numbered lists
Use `:numbered` where each copy gives a new item the next id. If both sides have a new item with one id, theirs gets another, and the references that you've declared follow it. **Pass the copy that's already stored as ours,** since only theirs is ever renumbered.

```stet
import local/recordmerge { Policies, Value, merge }

fn main() {
  policies = Policies.of([:numbered("phones", "id"), :refers("main", "phones")])
  original = Value.from_json(`{"phones": [{"id": 1}], "main": 1}`)
  stored = Value.from_json(`{"phones": [{"id": 1}, {"id": 2, "tel": "b"}], "main": 1}`)
  incoming = Value.from_json(`{"phones": [{"id": 1}, {"id": 2, "tel": "c"}], "main": 2}`)

  merged = merge(original, stored, incoming, policies)
  Console.print(merged.finish().json())
  for item in merged.renumbered() { Console.print("{item.path}: {item.old_id} to {item.new_id}") }
}
```
```text
{"phones":[{"id":1},{"id":2,"tel":"b"},{"id":3,"tel":"c"}],"main":3}
phones: 2 to 3
```

The merge goes on as if they had saved their copy that way, so conflicts show the new ids. A new item that has no id is kept without one. NOTES.md has the finer rules, for these lists and for the other policies.

## Limits
### Values
- JSON may be 100 levels deep, unless you pass `json.Options` that allow more. A tree that's built in code with tens of thousands of levels can use up the stack.
- Time grows with a tree's size times its depth. Reading, merging and settling 100,000 items with a conflict in each takes about a second.
- `json()` keeps a number's value, but not its spelling. `2.0` comes back as `2`, and `100000000000000000000000` as `1e23`.
- `Value.of` refuses a type that can leave out a field because of `omits_defaults = true`, even inside another type, since the merge would take the default for no value at all. **It can't see into JSON that you write yourself,** as with your own `put_to`, a `json.RawJson` or the text that you give `from_json`. Write every field there, since a tally that's missing from the original starts from zero, and a missing reference doesn't follow its item.
- `Value.of` writes an `i128` as text. So as a stamp, 9 beats 10, and as a tally it's a misfit.

### Policies and stamps
- `Policies.of` can't know your data, so a misspelled name matches nothing.
- A group ties only the fields of one record. To tie `billing.country` to `tax_id`, tie `billing` to it.
- A unit can't hold a tally, so keep tallies outside your variants.
- **Text isn't read as a date, so times need one format and one zone.** `"9"` is later than `"10"`, and `"10:00+02:00"` is later than `"09:00Z"`. Even a `time.Timestamp` is written with varying decimals, so `08:00:05Z` beats `08:00:05.5Z`.
- A unit is never mixed, even for a stamp. So it conflicts if one side only stamped it and the other edited it without stamping it, or if it has two stamps and each side has the later of one.

### Changed keys
- An item whose key was changed looks like one item deleted and another added. So if both sides deleted the same item from a keyed list, any item that both added may be that one under a new key, and nothing inside it is added up or renumbered. Two numbers for a tally there are a `:both_changed` conflict. A numbered list there is a `:misfit` if it has one id on both sides, or an item with no id on each. Neither conflict has an original, and both arise even if the sides are equal.
- **A tally or a numbered item counts twice** if both sides renamed its field, or moved its item to another list. It can also be miscounted if the item's new key was already in the original list, or a side gave its old key to another item.

### Numbered lists and references
- An id is a whole number from 0 to 999,999,999,999,999,999. A list that both sides changed is a misfit if an id is of another sort or repeated, an item isn't a record, an original item has no id, or the ids would run out.
- New items are never matched, so one that both sides added appears twice, even if the two are equal. So does an old item that both gave the same new id.
- A reused id looks like an edit. If a side deletes an item and gives its id to a new one, they're taken for one item.
- Only a list that's merged item by item is renumbered, so one in a unit or a group isn't. Nor is a value that you settle with.
- A reference has to name a `:numbered` policy's own path, with no `*` or `[]`. Only a number follows its item, so the text `"2"` is left alone.
- **`:refers` is accepted and does nothing** on a numbered item's own id. So is `*[].phone` in a list that isn't keyed, if another list is. A path that names the list, such as `orders[].phone`, is refused unless that list is keyed or numbered.
- A reference to a deleted item isn't reported. A renumbered item never gets its id, but if a side gives that id to a new item, the reference points at it.
- If the original has such a stale reference as an item's key or a set's member, and its id would be renumbered, nobody can tell which item it means. Say that `calls` is keyed by phone and still has a deleted phone 2, and each side adds a new phone 2. Then nothing in the merge is renumbered, and each list whose new ids collide is a misfit. **References to a colliding id are then merged as one item's,** so the calls to our phone 2 and to theirs become one item, and its tallies add up, however you settle the list. No other stale reference stops renumbering.

## What's proved, and what's only tested
These are proved of the tree that `draft` and `finish` return, for any values, policies and choices. A value that's taken or reported whole, such as a unit, counts as one value. If anything was renumbered, "theirs" means their renumbered copy.
- A change that only one side made is kept, unless it's part of a conflict. Moving an item doesn't count as a change here.
- Deleting a value that the other side edited is a conflict.
- A unit or a group comes whole from one side, or else is one conflict.
- Where both sides changed and kept a value, and it isn't a conflict, a tally has both changes, a set has both sides' additions and removals, and a stamp is the later one. No tally is added up in an item that may only have a new key.
- A list that's merged item by item never has two items with one key, and a numbered one has each side's new items once, just as they were.
- `conflicts()` lists each open conflict once, and `finish` fails exactly when one is open. Apart from conflicts about order, there are none that the rules don't call for.
- Settling a conflict changes no value outside its own place, and a choice that's refused changes nothing.
- Renumbering changes nothing but ids and declared references, and only in their copy.

core/promises.stet has the exact wording, and says where to find the rest. The proofs are about calls that return, and `merge` isn't proved never to panic. That no two conflicts share a path is checked on every call.

These are only tested, by examples and by random merges in tests/:
- Renumbering picks the right lists and numbers, and references follow. So it's also only tested that it never loses a change, brings back what was deleted or repeats a key.
- A list or a set comes out in the right order, and a set has no repeats. Conflicts about order are raised and settled rightly, and conflicts are listed in order.
- A stamp in a unit is noticed, which spares the unit a needless conflict.
- Paths are read and spelled rightly, good policies are accepted, and those with no place to apply are refused. Each refusal gives the right reason.
- Numbers, texts and ids are read and compared rightly, a tally's decimals are lined up exactly, JSON is read and written faithfully, and `Value.of` refuses the right types.
