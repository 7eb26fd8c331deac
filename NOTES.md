# Notes

## Rules that must always hold
1. A change that only I made is in the result, unless it's part of a conflict that I'm told about.
2. If one of us deleted a record that the other edited, that's always a conflict.
3. A unit, such as an address, never has some of my changes and some of theirs, stamps included.
4. A tally ends up with exactly what both of us added or took away, or else is a conflict that I'm told about.
5. Settling one conflict changes nothing else, and a settlement that's refused changes nothing at all.
6. I can't get a finished result while a conflict is still open.
7. If we both gave an item the same new key, its tallies are never added up and its numbered items are never doubled without my being asked, so long as the new key wasn't in the original list and neither of us still has the old one. This doesn't cover a numbered item's own id: an item that we both gave the same new id is there twice.
8. A group is never accepted with a name that looks like a path, unless I put that name in quotes.
9. Every item that either of us added to a numbered list is in the result once, unmixed, unless it's part of a reported conflict. Only its id and references may differ.
10. A declared reference never ends up pointing at a different item than it did in the copy that it came from, unless the list is part of a reported conflict, or its item was deleted and a side gave that id to a new one.
11. Whatever stale references there are, renumbering never changes an id in the original or in ours, silently loses a change, brings back what one of us deleted, or gives two items of a list one id or key. Nor does it give an item an id that a declared reference to its list already holds.
12. If we both changed a stamp and the two can be compared, the result has the later, unless it's part of a reported conflict. Declaring a stamp never loses a change to anything that isn't a stamp.

## Other rules
- A unit doesn't span records: it's one whole value, or several fields of one record.
- A record that both sides added, or an item that both added to a `:keyed` list with one key, is merged field by field.
- Equal changes to a tally both count: 5 that became 6 on each side is 7. So merging a save with a retry of itself counts it twice. An item that each side added with a count of 1 has 2, unless it, or an item that it's in, may only have a new key.
- Moving an item isn't an edit of it, so one that a side only moved and the other deleted is deleted, with no conflict.
- Changing an item's key deletes that item and adds another, so it doesn't conflict with the other side's delete. If both sides give it the same new key in a `:keyed` list, it's merged with no original, so whatever only one side deleted inside it comes back. That includes an inner item whose key or id only one side changed, which is then there under both.
- A tally, set or keyed list that's missing or null in the original starts from zero or empty.
- Making a value null conflicts with the other side's edit of it, and its kind is `:both_changed`.
- A null key is no key, so a `:keyed` list that has one is a misfit.
- An item's key fields are exempt from policies, so `[].*` never adds up an id. The exception is that a `:keyed` list's key can be a reference.
- A value that doesn't suit its policy is taken as it is if only one side changed it. If both did, it's a misfit, even if they made the same change.
- A tally is a misfit if lining up its three versions takes more than 5,000 digits. In an item that may only have a new key, it isn't lined up, so any two numbers are `:both_changed`.
- JSON is refused if it repeats a field's name, has a number whose exponent is about 2^55 or more either way, or has half a surrogate pair, such as the lone `\ud83d` of text that was cut inside an emoji. A policy's path or name with such a half is refused too. To take each half as U+FFFD, which can make two ids one, read the JSON by `Value.of(json.decode<json.Tree>(text))`.
- A caller's type that contains itself can be 256 levels deep in `Value.of` and `decode`, whatever the options say.
- An added item stays after the item that it followed, or the nearest earlier one if that's deleted. One that was added at the start or the end stays there, and the end is a gap of its own. Where both sides added to one gap, ours comes first.
- A list's order is judged by the items that both sides have. The sides agree if they have those in one order. They also agree if just one side changed the order of the original's items, and each item that both added is in the same place on both, and then the order is that side's. Anything else is an order conflict.
- An added item is in the same place if it's first on both sides, directly follows the same item on both, or is in a run of added items that ends both lists in the same order.
- If an order conflict is open or settled by the original, an item that both sides added goes where ours has it.
- A set's order never conflicts: if the sides disagree, it's ours. A set that both sides changed loses any repeats.
- Two different policies other than `:together` and `:refers` are refused if their paths could match one place, and so is a field in two different groups. The same names in another order count as different. A tally inside a unit is refused, and any other policy there has no effect, except to say where references and stamps are.
- A policy is refused if the others leave it no place to apply: `[]` on a list that isn't keyed or numbered, even in a reference's path, or fields of what's always a keyed list, a set, a tally or a stamp. So with `homes` keyed, `homes.address` is refused, and `*.address` is accepted but doesn't reach the homes.
- A value of the caller's own has to keep an item's key, or have only a unit's fields. It isn't checked otherwise. The root can't be removed.
- Conflicts are listed in the order of our fields and items, and then of those that only theirs has. That may not be the merged list's order.
- A numbered list isn't renumbered if it's in a unit, a group, a misfit, an item that only one side has or an item that may only have a new key. References follow before the items of a `:keyed` list are matched, so two items whose keys then differ don't have their inner lists merged.
- A stale reference in the original stops renumbering if it's any one of an item's key fields, or a set's member, even in a unit or a group and even if both sides removed it.
- An id counts by its value, so `2.0` is the id 2. In a list of references, each id follows, and anything else, an inner list included, is left alone.
- Stamping a record again is an edit of it, so it conflicts with the other side's delete.
- In a unit or a group, a stamp that's missing or null on either side can't be compared, so it's an ordinary field. If the two can be compared and only one side changed it, that side's counts as the later.
- In a unit or a group, the stamps of a keyed list's items are paired by key, and moving an item is an edit. Those in a list that doesn't suit its policy, or in a numbered list's new items, are ordinary fields.
- Settling a conflict again replaces the earlier choice.
