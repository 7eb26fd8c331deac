// Merges the order of a list's items. An item is shared if both sides have it. One version leads,
// which means that it sets the order of the shared items, and the others are fitted in among them.

// Each Set has one version's items, in that version's order.
pub data Orders<K: Key + Copy + Owned> { original: Set<K>, ours: Set<K>, theirs: Set<K> }

pub type Version = original | ours | theirs

pub fn Orders.shared(self, version: Version) -> List<K> {
  claim every item in result { @ours.has(item) and @theirs.has(item) }
  claim if version is not :original {
    every item in @ours {
      if @theirs.has(item) { result.has(item) }
    }
  }

  items = match version {
    :original => @original.keys()
    :ours => @ours.keys()
    :theirs => @theirs.keys()
  }

  items.filter(item => @ours.has(item) and @theirs.has(item))
}

// Returns the version whose order loses neither side's moves, or none if the sides disagree.
pub fn Orders.lead(self) -> Version? {
  (original, ours, theirs) = (@shared(:original), @shared(:ours), @shared(:theirs))
  if theirs == original or theirs == ours {
    :ours
  } else if ours == original {
    :theirs
  } else {
    none
  }
}

// An item's place is the shared item that it comes after, and then its rank within that gap.
data Placed<K: Owned> { item: K, after: Int, rank: Int }

// Removes items that the merge drops, so that they don't affect where the others go.
pub fn Orders.drop(edit self, is_dropped: fn(K) -> Bool) {
  claim (old @ours).has_all(@ours) and (old @theirs).has_all(@theirs)
  claim every item in old @ours { is_dropped(item) or @ours.has(item) }
  claim every item in old @theirs { is_dropped(item) or @theirs.has(item) }

  @ours.retain(item => not is_dropped(item))
  @theirs.retain(item => not is_dropped(item))
}

// Returns each item that either side has, once.
pub fn Orders.arranged(self, lead: Version) -> List<K> {
  claim every item: K { result.has(item) == (@ours.has(item) or @theirs.has(item)) }
  claim result.all_distinct(item => item)

  anchors = Set.of(@shared(lead))
  var placed = List<Placed<K>>()
  for at, item in anchors.keys() {
    invariant placed.size == at and every i in 0..at { placed[i].item == anchors.key_at(i) }

    placed.push(Placed { item, after: at, rank: -1 })
  }

  our_others = @fit_in(@ours, anchors)
  proof joins_placed(placed, our_others)
  placed.append(our_others)
  prove every item: K { is_placed(placed, item) == @ours.has(item) }

  // If the original leads, an item that both sides added is no anchor, and goes where ours has it.
  their_others = @fit_in(@theirs, anchors).filter(each => not @ours.has(each.item))
  prove every item: K {
    is_placed(their_others, item) == (@theirs.has(item) and not @ours.has(item))
  }

  proof joins_placed(placed, their_others)
  placed.append(their_others)

  spec unsorted = placed
  placed.sort_by(each => (each.after, each.rank))
  prove every item: K { is_placed(placed, item) == is_placed(unsorted, item) }
  placed.map(each => each.item)
}

spec fn is_placed<K: Key + Copy + Owned>(placed: [Placed<K>], item: K) -> Bool {
  any each in placed { each.item == item }
}

proof fn joins_placed<K: Key + Copy + Owned>(a: [Placed<K>], b: [Placed<K>]) {
  require a.all_distinct(each => each.item), b.all_distinct(each => each.item)
  require every each in b { not is_placed(a, each.item) }
  claim (a + b).all_distinct(each => each.item)
  claim every item: K {
    is_placed(a + b, item) == (is_placed(a, item) or is_placed(b, item))
  }
}

// Places each of a side's other items after the anchor that it follows there, except that those at
// the start or the end of the list stay there.
fn Orders.fit_in(self, side: Set<K>, anchors: Set<K>) -> List<Placed<K>> {
  claim every item: K {
    is_placed(result, item) == (side.has(item) and not anchors.has(item))
  }

  claim result.all_distinct(each => each.item)

  var placed = List<Placed<K>>(), after = -1, rank = -1, anchors_left = anchors.size
  for item in side {
    invariant every other: K {
      is_placed(placed, other)
        == (side.has(other) and not _rest.has(other) and not anchors.has(other))
    }

    if anchors.position(item) is some(at) {
      anchors_left -= 1
      after = if anchors_left == 0 { anchors.size } else { at }
      rank = -1
    } else {
      // Items that only one side kept go back in the original's order, where they share a gap.
      if @original.position(item) is some(at) { rank = max(rank, at) }
      placed.push(Placed { item, after, rank })
    }
  }

  placed
}
