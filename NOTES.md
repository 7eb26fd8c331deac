# Notes

## Open questions about the spec
- **Can a unit span several records?** Here a unit is one whole value, or several fields of one record. To tie `billing.country` to `tax_id`, tie `billing` to it.
- **Do two equal changes to a tally both count?** They do: 5 that became 6 on each side is 7, and an item that each side added with a count of 1 has 2. So merging a save with a retry of itself counts it twice.
- **Is moving an item an edit of it?** It isn't, so an item that one side only moved and the other deleted is deleted, with no conflict.

## Rules that must always hold
1. A change that only I made is in the result, unless it's part of a conflict that I'm told about.
2. If one of us deleted a record that the other edited, that's always a conflict.
3. A unit, such as an address, never has some of my changes and some of theirs.
4. A tally ends up with what both of us added or took away, exactly.
5. Settling one conflict changes nothing else, and a settlement that's refused changes nothing at all.
6. I can't get a finished result while a conflict is still open.
