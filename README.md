# recordmerge
A Stet package that merges two edited copies of a nested value against their original. You say which lists have identities, which numbers add up, which values are stamps and which fields form a unit. You get back a merged tree and its conflicts by path, and settle those one at a time.

Add it to your program with `stet add PATH/TO/THIS/FOLDER local/recordmerge`.

```stet
import local/recordmerge { Policies, Value, merge }

fn main() {
  policies = Policies.of([:tally("points"), :unit("address")])
  original = Value.from_json(`{"points": 100, "address": {"street": "1 Elm St", "city": "Leeds"}}`)
  ours = Value.from_json(`{"points": 125, "address": {"street": "1a Elm St", "city": "Leeds"}}`)
  theirs = Value.from_json(`{"points": 60, "address": {"street": "1 Elm St", "city": "York"}}`)

  var merged = merge(original, ours, theirs, policies)
  for conflict in merged.conflicts() {
    Console.print("{conflict}")  // address: was {…}, ours is {…}, theirs is {…}
    merged.settle(conflict.path, :theirs)
  }

  // {"points":85,"address":{"street":"1 Elm St","city":"York"}}
  Console.print(merged.finish().json())
}
```

demo/main.stet is a fuller example, which `stet run demo/main.stet` builds and runs.

## Values
A `Value` is `:null`, `:bool`, `:number`, `:text`, `:list` or `:record`. Build one directly, by `Value.from_json(text)`, or from a Json type of your own by `Value.of(customer)`. Go back by `json()` or `decode<Customer>()`. Numbers are exact decimals, and the order of a record's fields means nothing. JSON may be 100 levels deep, unless you pass `json.Options` that allow more.

`Value.of` refuses a type whose JSON can leave out a field because of `omits_defaults = true`, since the merge would take the default for no value at all. The `json.Error` names the field. That goes for such a type inside another too, but **it can't see into JSON that you write yourself,** as with a `put_to` of your own, a `json.RawJson` or the text that you give `from_json`. Write every field there, since a tally that's missing from the original starts from zero, and a missing reference doesn't follow its item.

## Policies
With no policy, a record is merged field by field, and anything else, a list included, is one value that conflicts if the sides changed it differently.

| Policy | When both sides have changed it |
|-|-|
| `:keyed("phones", ["id"])` | The list's records are matched by these fields, and merged one by one. One side's reordering is kept, unless both added an item and put it in different places. |
| `:numbered("phones", "id")` | It's keyed by a whole number, and both sides' new items are kept apart. See Numbered lists. |
| `:refers("main", "phones")` | The value is an id from that numbered list, or a list of them. It follows a renumbered item, even if only they changed it. |
| `:set("tags")` | The list of plain values gets both sides' additions and removals. |
| `:tally("points")` | The number gets what each side added or took away. |
| `:latest("updated_at")` | The value is a stamp, and gets the later of the two. See Stamps. |
| `:unit("address")` | The value conflicts as a whole, unless the two changes are the same or its stamps decide it. |
| `:together("billing", ["plan", "price"])` | These fields of the record are a unit, and its others are merged as usual. |

In a path, dots join fields, `*` is any field and `[]` is any item of a keyed or numbered list, as in `orders[].counts.*`. The root is `""`. A name that's empty, or has a control character or any of `.,*="[]()`, goes in JSON's quotes. `Policies.of` fails with `BadPolicy` if a path is malformed or the policies contradict each other, as `phones.number` does when `phones` is keyed. It can't know your data, so a misspelled name matches nothing. One `Policies` serves any number of merges.

Each name in `:keyed`, `:numbered` and `:together` is one field, written just as it is in a path, so a field with a dot in its name takes quotes inside the string, as in ``:together("", [`"a.b"`, "c"])``. Anything else, such as `customer.id` or `*`, is refused as `:malformed_path`, and the failure's `path` shows it after the policy's own, as in `orders(customer.id)`. A group ties only the fields of one record, so to tie `billing.country` to `tax_id`, tie `billing` to it.

An item whose key was changed looks like one item deleted and another added. So where both sides deleted the same item from a keyed list, no tally is added up inside an item that both added to it, at any depth. If both have a number for one, that's a `:both_changed` conflict with no original, even when the numbers are equal. Nor is anything renumbered there. A numbered list that has one id on both sides, or an item with no id on each, is a `:misfit` with no original, even when the two lists are equal. **A tally or a numbered item still counts twice** if both sides renamed its field, or moved its item to another list. It can also be miscounted if the item's new key was already in the original list, or a side gave its old key to another item.

## Variants
**Declare each variant a unit,** and likewise any record in which one field says what the others mean. The values don't show that it's a variant, so otherwise it's merged field by field. Say that a discount of 10 cents, at `off`, is made 90 cents by us and 10 percent by them:

| | `off` |
|-|-|
| The original | `{"kind":"cents","n":10}` |
| Ours | `{"kind":"cents","n":90}` |
| Theirs | `{"kind":"percent","n":10}` |
| The result with no policy | `{"kind":"percent","n":90}`, which neither chose, and no conflict |
| The result with `:unit("off")` | One conflict, `off`, `:both_changed` |

A variant with no tag field can come out with two cases at once, as in `{"card":…,"bank":…}`, which `decode` refuses. A unit can't hold a tally, so keep tallies outside your variants.

## Stamps
Use `:latest` for a value that each save sets, such as `updated_at`. Where both sides changed it, the result has the later, whatever the original was, and a tie goes to ours. Two numbers compare by value and two texts by code point, and any other pair is a misfit. A stamp that only one side changed, or that either removed or made null, is merged like any other value.

**Text isn't read as a date, so times need one format and one zone.** `"9"` is later than `"10"`, and `"10:00+02:00"` is later than `"09:00Z"`.

A stamp may be inside a unit or a group, at any depth. If both sides made the same edit of it, or one only stamped it again, it's taken from the side that has both the edit and the later stamp. A pair there that can't be compared counts as an ordinary field. With `:unit("address")` and `:latest("address.at")`, say that the original is `{"city":"Leeds","at":1}` and theirs is `{"city":"York","at":3}`:

| Ours | The result |
|-|-|
| `{"city":"York","at":2}` or `{"city":"Leeds","at":2}` | Theirs |
| `{"city":"York","at":4}` | Ours |
| `{"city":"Hull","at":2}` or `{"city":"York","at":"2"}` | A conflict |
| `{"city":"Leeds","at":4}` | A conflict, since York at 4 would mix the two sides |

**A unit is never mixed, even for a stamp.** So it also conflicts if one side only stamped it and the other edited it without stamping it, or if it has two stamps and each side has the later of one. So **stamp a unit only when it's edited,** and not on every save.

Sharing a stamp's place with any other policy but a group is a `:clash`, and a policy for its fields is refused as `:not_a_record`.

## Numbered lists
Use `:numbered` where each copy gives a new item the next id. **Pass the copy that's already stored as ours,** since only theirs is ever renumbered.

```stet
policies = Policies.of([:numbered("phones", "id"), :refers("main", "phones")])
original = Value.from_json(`{"phones": [{"id": 1}], "main": 1}`)
stored = Value.from_json(`{"phones": [{"id": 1}, {"id": 2, "tel": "b"}], "main": 1}`)
incoming = Value.from_json(`{"phones": [{"id": 1}, {"id": 2, "tel": "c"}], "main": 2}`)
merged = merge(original, stored, incoming, policies)

// {"phones":[{"id":1},{"id":2,"tel":"b"},{"id":3,"tel":"c"}],"main":3}
Console.print(merged.finish().json())
for item in merged.renumbered() {
  Console.print("{item.path}: {item.old_id} to {item.new_id}")  // phones: 2 to 3
}
```

A numbered list follows a keyed list's rules, except that:
- An id is a whole number from 0 to 999,999,999,999,999,999.
- An item is new if its id is missing, null or not in the original list. New items are never matched. Each is kept whole, and one without an id stays without.
- Where both sides have a new item with one id, theirs is renumbered. New ids count up in their list's order, from one above the largest in its three versions, and skip each number that a declared reference to the list holds in any of them. That happens at any depth, but only in a list that's merged item by item, and so not in a unit or a group. Nor does it happen in an item that may only have a new key.
- If both changed the list, it's a misfit when an id is of another sort or repeated, an item isn't a record, an original item has no id, or the ids would run out.

Every declared reference in their copy follows its item, even in a unit, a group, a set or a `:keyed` list's key. Anything else there, such as the text `"2"`, is left alone, and a numbered item's own id is never a reference. The merge goes on as if they had saved their copy that way, so conflicts show the new ids. Settling never changes `renumbered()`, and a value that you settle with isn't renumbered.

A reference's second path has to be a `:numbered` policy's, with no `*` or `[]`, or it's refused as `:not_numbered`. Sharing a place with a tally, a keyed or numbered list, or a reference to another list is a `:clash`. As with any policy, `orders[].phone` needs `orders` to be keyed or numbered.

**The limits:**
- An item that both sides added appears twice, even if the two are equal. So does an old item that both gave the same new id.
- A reused id looks like an edit. If a side deletes an item and gives its id to a new one, they're taken for one item.
- A reference to a deleted item isn't reported. A renumbered item never gets its id, but if a side gives that id to a new item, the reference points at it.
- If the original has such a stale reference as an item's key or a set's member, and its id would be renumbered, nobody can tell which item it means. Say that `calls` is keyed by phone and still has a deleted phone 2, and each side adds a new phone 2. Then nothing in the merge is renumbered, and each list whose new ids collide is a misfit. **References to a colliding id are then merged as one item's,** so the calls to our phone 2 and to theirs become one item, and its tallies add up, however you settle the list. No other stale reference stops renumbering.

## Conflicts
A `Conflict` has a `path` such as `phones[id=2].number` or `billing.(plan,price)`, the same as `steps`, the `original`, `ours` and `theirs` values (none where there's nothing), and a `kind`:

| Kind | What happened |
|-|-|
| `:both_changed` | The sides changed a value or a unit in different ways, or both have a number for a tally in an item that may only have a new key. |
| `:deleted_and_edited` | One side deleted what the other edited. |
| `:order` | The sides disagree about a keyed list's order. Its items are still merged. |
| `:misfit` | Both sides changed a value that doesn't suit its policy, such as a keyed list with a repeated id, a set of records, a tally that's text or two stamps that can't be compared. |

| Call | What it does |
|-|-|
| `conflicts()` | Lists those that are still open. `is_open(path)` asks about one. |
| `settle(path, choice)` | Settles one by `:ours`, `:theirs`, `:original`, `:value(v)` or `:remove`. An order takes only the first three. It fails with `CannotSettle` if there's no such conflict or the choice doesn't fit. |
| `draft()` | Returns the tree so far, with the original wherever a conflict is open. |
| `finish()` | Returns the merged tree, or fails with `Unsettled` while a conflict is open. |

NOTES.md has the finer rules. Time grows with a tree's size times its depth. Reading, merging and settling 100,000 items with a conflict in each takes about a second.

## What's proved
The proofs compare the tree that `draft` and `finish` return with the three values that you passed to `merge`, after any settlements. A keyed list here includes a numbered one.

**If `renumbered()` lists anything, "theirs" below means their renumbered copy.** That's proved to differ from the one that you passed only in ids and declared references, but not to have the right numbers there. So it's only tested that renumbering never loses a change, brings back what was deleted or repeats a key.

These rules are proved at any depth, but not separately for the parts of a value that's taken or reported whole, such as a unit or a list with no policy (core/rulings.stet and core/promises.stet):
- Where only one side changed a value, the tree has that side's. Moving an item doesn't count as changing it.
- If one side deleted a value or made it null, and the other changed it to anything else that isn't null, that's a conflict.
- A unit, or a group of fields that travel together, is all from one side, stamps included, or else is one conflict. If the sides changed it differently, one side's is taken only if the other made the same edit or only stamped it again, and the side that's taken has each stamp that would win.
- A stamp that both sides changed and kept has the later of the two, or is a misfit if they can't be compared.
- Outside a conflict, a record or a keyed list has no field or item that neither side has. A list that's merged item by item never has two with one key.
- A numbered list that's merged item by item has each new item of either side once, just as that side has it, whether or not it has an id.
- A set that both sides changed and kept is a misfit, or else has each member that either added, and none that either removed. Its other members are as they were.
- A tally that both sides changed and kept is a conflict, or else is the original plus both changes. The proof counts in whole numbers, and scaling a decimal to one and back is only tested.
- Where both sides deleted one item of a keyed list, no tally is added up at any depth in an item that both added to it, and two numbers there are a `:both_changed` conflict. Anywhere else, a tally that both sides changed and kept only conflicts as a misfit.
- A conflict's place has the original while it's open, and then what was chosen. For an `:order` conflict, that's only tested.

A value is a misfit only if a version doesn't suit its policy, or if it's a numbered list that still has one new id on both sides, or has an item with no id on each side of an item that may only have a new key.

These are proved even inside a unit, for any field that isn't in a list or part of a conflict (core/harm.stet):
- A change that only one side made is kept, and a delete never silently meets an edit.
- If both sides changed a stamp and the two can be compared, it has the later.
- If both changed any other value, it's what both made it. That leaves out what can be combined: two records, a tally, a set or a keyed list.

Of conflicts and settling, it's proved that:
- `conflicts()` lists each open conflict once, with its own place's steps, path, kind and three versions. It lists none that the rules above and the table of kinds don't call for. Of an `:order` conflict, it's only proved that its steps and path are those of a keyed list that both sides changed.
- Settling one changes nothing in the tree outside its own place, and no other conflict or choice. Other items stay in their order, and settling an order keeps the same items (core/one_place.stet). The order of a record's fields isn't covered.
- A choice is refused only if there's no such conflict, or if it would remove the root, reach outside a unit's fields, lose an item's key or settle an order by something other than a version. Those are always refused, and then nothing changes.
- `finish` fails exactly when a conflict is open, and otherwise returns the draft.
- No choice that was accepted makes `draft` panic, apart from running out of stack or a panic in std's code that writes a number.

Of renumbering, it's proved that it never changes the original or ours, and that theirs is only changed if a numbered list is declared and an item is listed as renumbered. Even then, all that can change is one number for another, in a numbered item's id or a declared reference. Every record keeps its fields, and every list keeps its items in their order. When new ids are chosen for a list, just the ids that are new on both sides get one, and none is in use, is held by one of the references that were found, or is given out twice. Reading the list's ids, finding its references, and writing the new ids into their copy, is only tested.

Of policies, it's proved that each step down the tree keeps just those whose paths match it, that the one that's left for a place is the one that's used, and that key fields are exempt. `Policies.of` keeps each policy that it's given. It never accepts a name in a group or a key that the path parser doesn't read as one field, two ways to merge one place, a reference that clashes, a field in two different groups, or a tally inside a unit.

**Where the proofs stop.** They're about calls that return, and `merge` isn't proved never to panic. A tree that's built in code with tens of thousands of levels can use up the stack. That no two conflicts share a path is checked on every call. These are only tested:
- How their copy is renumbered: which lists, including that none is in an item that may only have a new key, where the new ids start and their order, that references follow, that the other ids and references stay as they were, when a stale reference stops it, and what `renumbered()` lists.
- Noticing that a unit or a group has a stamp, which is what spares it a needless conflict.
- The order of a keyed list or a set, including that one side's reordering is kept and where added items go. Also when there's an `:order` conflict, and the versions that it shows.
- That a merged set has no repeats, and the order in which conflicts are listed.
- How a policy's path or name is parsed, including which names need quotes, and how a conflict's path is spelled.
- That `Policies.of` accepts good policies, and refuses one that has no place to apply, such as `[]` on a list that isn't keyed. Which reason a refused policy or choice is given.
- Which values count as a numbered list's ids.
- That std compares numbers by value and texts by code point.
- Scaling decimals, JSON, and which types `Value.of` refuses.

Besides examples, two separate models check whole merges after each settlement. tests/any_profiles.tests uses random profiles. tests/any_policies.tests uses random policies, values that don't suit them, every kind of choice, and units that were stamped again. That model has numbered lists but no references, so tests/following.tests checks that each reference still points at the item that was meant, and tests/any_references.tests that stale ones do no harm. tests/any_new_keys.tests checks tallies and numbered lists against edits whose true results are known, tests/reordering.tests whose order a list gets, tests/added_items.tests where added items go, and tests/declaring.tests and tests/names.tests that an accepted policy has its effect.
