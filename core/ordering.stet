// Merges the order of a list's items. An item is shared if both sides have it. One version leads,
// which means that it sets the order of the shared items, and the others are fitted in among them.

// Each Set has one version's items, in that version's order.
pub data Orders<K: Key + Copy + Owned> { original: Set<K>, ours: Set<K>, theirs: Set<K> }

pub type Version = original | ours | theirs

pub fn Orders.shared(self, version: Version) -> List<K> {
  items = match version {
    :original => @original.keys()
    :ours => @ours.keys()
    :theirs => @theirs.keys()
  }

  items.filter(item => @ours.has(item) and @theirs.has(item))
}

// Returns the version whose order loses neither side's moves, or none if the sides disagree.
pub fn Orders.lead(self) -> Version? {
  (original, ours, theirs) = (@shared(:original), @shared(:ours), @shared(:theirs))
  if theirs == original or theirs == ours {
    :ours
  } else if ours == original {
    :theirs
  } else {
    none
  }
}

// An item's place is the shared item that it comes after, and then its rank within that gap.
data Placed<K: Owned> { item: K, after: Int, rank: Int }

// Removes items that the merge drops, so that they don't affect where the others go.
pub fn Orders.drop(edit self, is_dropped: fn(K) -> Bool) {
  @ours.retain(item => not is_dropped(item))
  @theirs.retain(item => not is_dropped(item))
}

// Returns each item that either side has, once.
pub fn Orders.arranged(self, lead: Version) -> List<K> {
  anchors = Set.of(@shared(lead))
  var placed = List<Placed<K>>()
  for at, item in anchors.keys() { placed.push(Placed { item, after: at, rank: -1 }) }
  placed.append(@fit_in(@ours, anchors))

  // If the original leads, an item that both sides added is no anchor, and goes where ours has it.
  placed.append(@fit_in(@theirs, anchors).filter(each => not @ours.has(each.item)))
  placed.sort_by(each => (each.after, each.rank))
  placed.map(each => each.item)
}

// Places each of a side's other items after the anchor that it follows there, except that those at
// the start or the end of the list stay there.
fn Orders.fit_in(self, side: Set<K>, anchors: Set<K>) -> List<Placed<K>> {
  var placed = List<Placed<K>>(), after = -1, rank = -1, anchors_left = anchors.size
  for item in side {
    if anchors.position(item) is some(at) {
      anchors_left -= 1
      after = if anchors_left == 0 { anchors.size } else { at }
      rank = -1
    } else {
      // Items that only one side kept go back in the original's order, where they share a gap.
      if @original.position(item) is some(at) { rank = max(rank, at) }
      placed.push(Placed { item, after, rank })
    }
  }

  placed
}
