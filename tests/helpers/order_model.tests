// A plain model of whose order a merged list has, written from README.md and NOTES.md.

// Returns the order of the items that both sides have, or none if the sides disagree about it.
pub fn agreed_order<T: Equal + Copy + Owned>(original: [T], ours: [T], theirs: [T]) -> List<T>? {
  our_order = ours.filter(item => theirs.has(item))
  their_order = theirs.filter(item => ours.has(item))
  if our_order == their_order { return our_order }

  old_order = original.filter(item => our_order.has(item))
  movers =
    [our_order, their_order].filter(order => order.filter(item => original.has(item)) != old_order)
  added = our_order.filter(item => not original.has(item))
  is_agreed = added.all(item => is_in_same_place(item, our_order, their_order, added))
  if movers.size == 1 and is_agreed { movers[0] } else { none }
}

fn is_in_same_place<T: Equal + Copy + Owned>(item: T, ours: [T], theirs: [T], added: [T]) -> Bool {
  our_at = ours.find(item) else panic("both sides have it")
  their_at = theirs.find(item) else panic("both sides have it")
  (our_at == 0 and their_at == 0)
    or (our_at > 0 and their_at > 0 and ours[our_at - 1] == theirs[their_at - 1])
    or (ours[our_at..] == theirs[their_at..] and ours[our_at..].all(later => added.has(later)))
}
