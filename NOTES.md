# Notes

## Rules that must always hold
1. A change that only I made is in the result, unless it's part of a conflict that I'm told about.
2. If one of us deleted a record that the other edited, that's always a conflict.
3. A unit, such as an address, never has some of my changes and some of theirs, stamps included.
4. A tally ends up with exactly what both of us added or took away, or else is a conflict that I'm told about.
5. Settling one conflict changes nothing else, and a settlement that's refused changes nothing at all.
6. I can't get a finished result while a conflict is still open.
7. If we both gave an item the same new key, its tallies are never added up and its numbered items are never doubled without my being asked, so long as the new key wasn't in the original list and neither of us still has the old one. This doesn't cover a numbered item's own id: an item that we both gave the same new id is there twice.
8. A group is never accepted with a name that looks like a path, unless I put that name in quotes.
9. Every item that either of us added to a numbered list is in the result once, unmixed, unless it's part of a reported conflict. Only its id and references may differ.
10. A declared reference never ends up pointing at a different item than it did in the copy that it came from, unless the list is part of a reported conflict, or its item was deleted and a side gave that id to a new one.
11. Whatever stale references there are, renumbering never changes an id in the original or in ours, silently loses a change, brings back what one of us deleted, or gives two items of a list one id or key. Nor does it give an item an id that a declared reference to its list already holds.
12. If we both changed a stamp and the two can be compared, the result has the later, unless it's part of a reported conflict. Declaring a stamp never loses a change to anything that isn't a stamp.

## Other rules
### Values
- JSON is refused if it repeats a field's name, has a number whose exponent is about 2^55 or more either way, or has half a surrogate pair, such as the lone `\ud83d` of text that was cut inside an emoji. A policy's path or name with such a half is refused too. To take each half as U+FFFD, which can make two ids one, read the JSON by `Value.of(json.decode<json.Tree>(text))`.
- A caller's type that contains itself can be 256 levels deep in `Value.of` and `decode`, whatever the options say.
- When `Value.of` refuses a type for `omits_defaults`, its `json.Error` names the field.

### Declaring policies
- A key's or a group's name that isn't one field, such as `customer.id` or `*`, is a `:malformed_path`. The failure's `path` shows it after the policy's own, as in `orders(customer.id)`.
- Two different policies are a `:clash` if their paths could match one place, with two exceptions. A group clashes only with a different group that shares a field, and the same names in another order count as different. A reference clashes only with a tally, a stamp, a keyed or numbered list, or a reference to another list.
- A policy is refused if the others leave it no place to apply. `[]` on a list that isn't keyed or numbered is `:not_keyed`, and fields of what's always a keyed list, a set, a tally or a stamp are `:not_a_record`. So with `homes` keyed, `*.address` is accepted, but doesn't reach the homes. A reference that doesn't name a numbered list is `:not_numbered`.
- A policy inside a unit has no effect, except to say where references and stamps are.
- An item's key fields are exempt from policies, so `[].*` never adds up an id. The exception is that a `:keyed` list's key can be a reference.

### Merging
- A record that both sides added, or an item that both added to a `:keyed` list with one key, is merged field by field.
- A set or a keyed list that's missing or null in the original starts empty, and a null tally there starts from zero.
- Making a value null conflicts with the other side's edit of it, and its kind is `:both_changed`.
- A value that doesn't suit its policy is taken as it is if only one side changed it. If both did, it's a misfit, even if they made the same change. A null key is no key, so a `:keyed` list that has one doesn't suit.
- Equal changes to a tally both count: 5 that became 6 on each side is 7. So merging a save with a retry of itself counts it twice, and an item that each side added with a count of 1 has 2, unless it may only have a new key.
- A tally is a misfit if lining up its three versions takes more than 5,000 digits. Under a new key it isn't lined up, so that doesn't apply.
- Moving an item isn't an edit of it, so one that a side only moved and the other deleted is deleted, with no conflict.
- Changing an item's key doesn't conflict with the other side's delete. If both sides give it the same new key in a `:keyed` list, it's merged with no original, so whatever only one side deleted inside it comes back. That includes an inner item whose key or id only one side changed, which is then there under both.

### Order
- An added item stays after the item that it followed, or the nearest earlier one if that's deleted. One that was added at the start or the end stays there, and the end is a gap of its own. Where both sides added to one gap, ours comes first.
- A list's order is judged by the items that both sides have. The sides agree if they have those in one order. They also agree if just one side changed the order of the original's items, and each item that both added is in the same place on both, and then the order is that side's. Anything else is an order conflict.
- An added item is in the same place if it's first on both sides, directly follows the same item on both, or is in a run of added items that ends both lists in the same order.
- If an order conflict is open or settled by the original, an item that both sides added goes where ours has it.
- A set's order never conflicts: if the sides disagree, it's ours. A set that both sides changed loses any repeats.

### Stamps
- The later stamp is taken whatever the original was, and a tie goes to ours. A stamp that only one side changed, or that either removed or made null, is merged like any other value.
- Stamping a record again is an edit of it, so it conflicts with the other side's delete.
- In a unit or a group, a pair of stamps that can't be compared is an ordinary field, as it is if either is missing or null. If the two can be compared and only one side changed it, that side's counts as the later.
- In a unit or a group, the stamps of a keyed list's items are paired by key, and moving an item is an edit. Those in a list that doesn't suit its policy, or in a numbered list's new items, are ordinary fields.

### Numbered lists
- Apart from its new items, a numbered list follows a keyed list's rules. An item is new if its id is missing, null or not in the original list. An id counts by its value, so `2.0` is the id 2.
- New ids count up in their list's order, from one above the largest in its three versions, and skip each number that a declared reference to the list holds in any of them.
- A list is renumbered at any depth, but not in a misfit or in an item that only one side has. References follow before the items of a `:keyed` list are matched, so two items whose keys then differ don't have their inner lists merged.
- Every declared reference in their copy follows its item, even in a unit, a group, a set or a key. In a list of references, each id follows, and anything else, an inner list included, is left alone.
- A stale reference that stops renumbering may be any one of an item's key fields. It stops it even in a unit or a group, and even if both sides removed it.

### Conflicts
- Conflicts are listed in the order of our fields and items, and then of those that only theirs has. That may not be the merged list's order.
- A value of the caller's own has to keep an item's key, or have only a unit's fields. It isn't checked otherwise. The root can't be removed.
- Settling a conflict again replaces the earlier choice. Settling never changes `renumbered()`.
