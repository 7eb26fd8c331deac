# Reviews

## 2027-01-06, at 2ddb754
I found three bugs. Each needs an original with a stale reference, and a new item with one id on both sides. I found none in stamps.

### What I tried
All of it went through callers that aren't committed.
- About 70 merges by hand: stamps (huge exponents, -0, odd text, at the root, as a key), clashing policies, the last id, stale references, and the limits that README.md and NOTES.md name. Also extreme numbers and std's times through `Value.of`.
- 60,000 random stamped units and groups with two levels of keyed lists, each way round. Nothing was lost or mixed, and the later stamp won.
- 40,000 random merges with references, none stale, each against the same edits made with ids that don't collide. About 18,000 were renumbered, and all agreed, before and after settling.
- 50,000 random reorderings. No move was lost without a conflict.
- Seven shapes at 50,000 and 200,000 items, with many ties. Time grew in step with size, and the slowest took 5 s.

### Bugs
Each input has `:numbered("phones", "id")` and these phones, beside the fields that its bug gives:
- The original: `"phones":[{"id":1}]`. Its phones 2 and 3 were deleted earlier.
- Ours: `"phones":[{"id":1},{"id":2,"tel":"b"}]`.
- Theirs: `"phones":[{"id":1},{"id":2,"tel":"c"}]`. The merge renumbers this 2 to 3.

Rule 10 lets a stale reference point at whichever item gets its id. It doesn't let a change be lost.

**1. Their change to a reference is lost, with no conflict.**
- Input: `:refers("main", "phones")`. The original has `"main":3`. Each side picks its own new phone, with `"main":2`.
- Right: a conflict, since we chose different phones. There is one, at `main`, if the original has `"main":4`.
- It did: `"main":2`, with no conflict.
- If we remove `main` instead, the result has none, and no conflict. README.md says that renumbering is given up "wherever it would hide a conflict between a delete and an edit".
- With `:unit("h")` and `:refers("h.phone", "phones")`, let `h` be `{"phone":3,"floor":1}` in the original and `{"phone":2,"floor":1}` in theirs. If ours is `{"phone":1,"floor":2}`, it's taken with no conflict. So is `{"phone":3,"floor":2}`, which then has our floor and their phone.

**2. What only we deleted comes back, with no conflict.**
- Input: `:keyed("calls", ["phone"])` and `:refers("calls[].phone", "phones")`. The original and theirs both have `"calls":[{"phone":2,"n":10}]`. Ours clears out that stale item, with `"calls":[]`.
- Right: `"calls":[]`, or a conflict. They never touched `calls`, and SPEC.md says that a change made on only one side survives (rule 1). It does if we add no phone.
- It did: `"calls":[{"phone":3,"n":10}]`, with no conflict.
- A set of references does the same: `[1,2]` in the original and theirs, and `[1]` in ours, gives `[1,3]`.

**3. A keyed list ends up with two items that have one key, with no conflict.**
- Input: the policies of bug 2. The original and ours have `"calls":[{"phone":3,"n":10}]`, and theirs has `"calls":[{"phone":3,"n":10},{"phone":2,"n":1}]`.
- Right: a conflict, as there is if we also change that `n` to 11. All three versions have distinct keys, and renumbering "never gives two items of a list one id" (rule 11).
- It did: `"calls":[{"phone":3,"n":10},{"phone":3,"n":1}]`. That list no longer suits its policy, so it's a misfit whenever both sides next change it.

### For the owner to decide
These are known gaps. I tried each, and each could hurt a user.
- **Stet's own times don't have one format, so the earlier stamp can win.** By `Value.of`, a `time.Timestamp` of `…08:00:05Z` beats `…08:00:05.5Z`, and a `Moment` of `…05.500Z` beats `…05.500001Z`. It takes two saves in one second. README.md asks for one format, but a caller who uses one type would think that they had it.
- **Only stamping a unit again conflicts if that save is the later one,** as with Leeds at 4 against York at 3. The ticket asks for no conflict. This is the open question in NOTES.md. It also conflicts where nobody edited the unit and each side changed a different stamp, and where both made the same edit and only one gave it its first stamp.
- **A tally can be miscounted with no conflict.** If both sides rename its field or move its item to another list, 10 becomes 20. If both turn `[{"id":1,"n":10},{"id":2,"n":1}]` into `[{"id":2,"n":10}]`, it's 19.
- **A save that's merged with its own retry counts twice,** even with equal stamps. A tally that went from 5 to 6 is 7, and a numbered list has the new item twice.
- **Where renumbering is given up, tallies of two different items add up.** With the phones above, and calls keyed by phone, our 1 call and their 4 become 5 on phone 2. `phones` is a conflict but `calls` isn't, so settling by ours leaves their 4 calls on our phone.
- **A reused id mixes two items.** If they delete phone 2 and add another as 2, while we relabel the old one, their new phone gets our label.
- **A merge can make a stale reference without saying so,** as when we delete phone 2 and they make it `main`. That's the kind of original that the three bugs need.
- **A changed key escapes a delete.** If we delete a keyed item, and they edit it and change its key, it stays with no conflict. If both change its key alike, a field that one side deleted comes back.
- **A misspelled policy does nothing.** With `:unit("adress")`, the address is mixed.

## 2027-01-07, at 13635e7
I found two more bugs. Neither needs a stale reference. The code hasn't changed since the review above, so its three are still open.

### What I tried
I looked where that review didn't, from a separate project that got the package by `stet add`, and isn't committed.
- A caller's own types, through `Value.of`, `merge` and `decode`: variants, `omits_defaults`, Maps, bytes, Decimals, wide integers, floats and the depth limit. Also the JSON reader's options.
- About 35 merges by hand: a changed key around each kind of policy, keys that look like paths, wildcards, references that can't be reached, and tallies at the 5,000-digit limit.
- 20,000 random merges of numbered lists inside numbered lists, in a list that's keyed by a reference, with tallies, stamps and items that have no id. About 13,000 were renumbered. Every item, reference, count and stamp was right, before and after settling.
- 100,000 random lists of policies, on values that often don't suit them. About 30,000 were accepted. Nothing panicked, and declaring them in reverse never changed a result.
- Twelve shapes for time, such as a record of 200,000 fields and 80,000 inner numbered lists. Time grows with the square of the number of policies, and of a group's size, but only matters far beyond real use: 16,000 policies took 2 s, and a group of 8,000 fields took 4 s.

### Bugs
**1. If both sides correct an item's key, its numbered list is doubled, with no conflict.**
- Input: `:keyed("orders", ["ref"])`, `:numbered("orders[].lines", "id")` and `:tally("orders[].lines[].qty")`. The original is `{"orders":[{"ref":"A1","lines":[{"id":1,"qty":5}]}]}`. Ours and theirs are both that, with `"ref":"B1"`.
- Right: one line of 5, or a conflict. Nobody added a line or any stock (rules 4 and 7). If the lines are `:keyed`, `qty` is a conflict. It's the harm that the owner had mended in "A count doubles" (c763a96).
- It did: `"lines":[{"id":1,"qty":5},{"id":2,"qty":5}]`, with no conflict, so the order is for 10. If the sides also make `qty` 6 and 7, it has a line of each.
- This does follow from two written rules: an item with a new key has no original, and new items are never matched. But README.md lists the ways that a count can double, and this isn't among them.

**2. A caller's type with `omits_defaults = true` gets a wrong tally or reference, with no conflict.** Each version goes in by `Value.of`, and the result comes out by `decode`. README.md offers that for any "Json type of your own".
- Input: `data Account { credits: Int = 10 }`, `Account is Json { omits_defaults = true }` and `:tally("credits")`. The original has 10, ours has 9 and theirs has 8.
- Right: 7, or a conflict (rule 4). It's 7 without that option.
- It did: 17. Both sides spent credits, and the account gained 7.
- A default of 0 goes wrong too. If a count is 1 and each side takes the last one, the result is 0 and not -1, which hides that it was sold twice.
- So does a reference, against rule 10. Take `main: Int = 1`, `:numbered("phones", "id")` and `:refers("main", "phones")`, with no phones in the original. Each side adds its own phone 1. Theirs becomes 2, but their `main` stays 1, and there's no conflict over which is meant.

### For the owner to decide
I tried each of these, and each could hurt a user.
- **A caller's variant is merged as a record, unless it's declared a unit.** README.md doesn't say so. If `pay` was `:cash`, and we choose `:card(…)` while they choose `:bank(…)`, there's no conflict. `finish` returns `{"card":…,"bank":…}`, which `decode` refuses. If we edit the card and they choose a bank, settling by ours gives that too. With a tag field it's silent: a discount of 10 cents that we make 90 cents, and they make 10 percent, decodes as 90 percent.
- **An `i128` is text to `Value.of`.** As a stamp, 9 beats 10 with no conflict. As a tally, it's a misfit.
- **Two kinds of reference are accepted and never followed,** so they end up at our item with no conflict, despite rule 10. One is a numbered item's own id, as in `:refers("details[].id", "phones")`, which could be refused. The other is `*[].phone` in a list that isn't keyed, which is accepted so long as some other list is.
- **If both sides give a numbered item the same new id, it appears twice.** `[{"id":1,"n":5}]` that each made `[{"id":7,"n":5}]` has a 7 and an 8, each with 5. The ticket asked that new items never match, but rule 7 reads as if I'd be asked.
- **`json()` respells numbers that nobody changed.** `2.0` becomes `2`, and `100000000000000000000000` becomes `1e23`. The value is the same, but Python reads the long form exactly, and `1e23` as a rounded float.
