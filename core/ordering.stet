// Merges the order of a list's items. An item is shared if both sides have it. One version leads,
// which means that it sets the order of the shared items, and the others are fitted in among them.

// Each of the first three Sets has one version's items, in that version's order. `appended` has the
// items that a side added at its end, which can't be told once the dropped ones are left out.
pub data Orders<K: Key + Copy + Owned> {
  original: Set<K>,
  ours: Set<K>,
  theirs: Set<K>,
  appended: Set<K>,
}

// Leaves out the items that the merge drops, so that they don't affect where the others go.
pub fn Orders.of(
  take original: Set<K>,
  ours: Set<K>,
  theirs: Set<K>,
  is_dropped: fn(K) -> Bool,
) -> Orders<K> {
  claim ours.has_all(result.ours) and theirs.has_all(result.theirs)
  claim every item in ours { result.ours.has(item) != is_dropped(item) }
  claim every item in theirs { result.theirs.has(item) != is_dropped(item) }

  appended = Set.of(added_at_end(ours, original) + added_at_end(theirs, original))
  var orders = Orders { original, ours, theirs, appended }
  orders.ours.retain(item => not is_dropped(item))
  orders.theirs.retain(item => not is_dropped(item))
  orders
}

fn added_at_end<K: Key + Copy + Owned>(side: Set<K>, original: Set<K>) -> List<K> {
  items = side.keys()
  last_kept = items.find_last_where(item => original.has(item)) else return items
  copy items[last_kept + 1..]
}

pub type Version = original | ours | theirs

pub fn Orders.shared(self, version: Version) -> List<K> {
  claim every item in result { @ours.has(item) and @theirs.has(item) }
  claim if version is not :original {
    every item in @ours {
      if @theirs.has(item) { result.has(item) }
    }
  }

  items = match version {
    :original => @original.keys()
    :ours => @ours.keys()
    :theirs => @theirs.keys()
  }

  items.filter(item => @ours.has(item) and @theirs.has(item))
}

// Returns the version whose order loses neither side's moves, or none if the sides disagree.
pub fn Orders.lead(self) -> Version? {
  (original, ours, theirs) = (@shared(:original), @shared(:ours), @shared(:theirs))
  if ours == theirs { return :ours }

  we_moved = ours.filter(item => @original.has(item)) != original
  they_moved = theirs.filter(item => @original.has(item)) != original
  if we_moved == they_moved or not @added_in_same_places(ours, theirs) { return none }
  if we_moved { :ours } else { :theirs }
}

// Takes each side's order of the shared items. An added one is in the same place on both if it's in
// a run of added items that ends both, or follows the same item on both, or is first on both.
fn Orders.added_in_same_places(self, ours: [K], theirs: [K]) -> Bool {
  var end = ours.size
  while end > 0 and ours[end - 1] == theirs[end - 1] and not @original.has(ours[end - 1]) {
    end -= 1
  }

  @what_added_items_follow(ours[..end]) == @what_added_items_follow(theirs[..end])
}

fn Orders.what_added_items_follow(self, order: [K]) -> Map<K, K?> {
  var followed = Map<K, K?>()
  for at, item in order {
    if not @original.has(item) { followed[item] = order.get(at - 1) }
  }

  followed
}

// An item's place is the shared item that it comes after, and then its rank within that gap.
data Placed<K: Owned> { item: K, after: Int, rank: Int }

// Returns each item that either side has, once.
pub fn Orders.arranged(self, lead: Version) -> List<K> {
  claim every item: K { result.has(item) == (@ours.has(item) or @theirs.has(item)) }
  claim result.all_distinct(item => item)

  anchors = @anchors(lead)
  (our_others, their_others) = (@fit_in(@ours, anchors), @fit_in(@theirs, anchors))
  interleaved(anchors, our_others + their_others)
}

// Returns all the shared items, in the order that this version gives them.
fn Orders.anchors(self, lead: Version) -> Set<K> {
  claim every item: K { result.has(item) == (@ours.has(item) and @theirs.has(item)) }

  led = Set.of(@shared(lead))
  if lead is not :original { return led }

  // The original lacks the items that both sides added, so those go where ours has them.
  Set.of(interleaved(led, @fit_in(Set.of(@shared(:ours)), led)))
}

// Returns the anchors in their order, with each of the others in its place among them.
fn interleaved<K: Key + Copy + Owned>(anchors: Set<K>, others: [Placed<K>]) -> List<K> {
  proved require others.all_distinct(each => each.item)
  proved require every each in others { not anchors.has(each.item) }
  claim every item: K {
    result.has(item) == (anchors.has(item) or is_placed(others, item))
  }

  claim result.all_distinct(item => item)

  var placed = List<Placed<K>>()
  for at, item in anchors.keys() {
    invariant placed.size == at and every i in 0..at { placed[i].item == anchors.key_at(i) }

    placed.push(Placed { item, after: at, rank: -1 })
  }

  proof joins_placed(placed, others)
  placed.extend(others)
  placed.sort_by(each => (each.after, each.rank))
  placed.map(each => each.item)
}

spec fn is_placed<K: Key + Copy + Owned>(placed: [Placed<K>], item: K) -> Bool {
  any each in placed { each.item == item }
}

proof fn joins_placed<K: Key + Copy + Owned>(a: [Placed<K>], b: [Placed<K>]) {
  require a.all_distinct(each => each.item), b.all_distinct(each => each.item)
  require every each in b { not is_placed(a, each.item) }
  claim (a + b).all_distinct(each => each.item)
  claim every item: K {
    is_placed(a + b, item) == (is_placed(a, item) or is_placed(b, item))
  }
}

// Places each of a side's other items after the anchor that it follows there, except that those at
// the start or the end of the list stay there.
fn Orders.fit_in(self, side: Set<K>, anchors: Set<K>) -> List<Placed<K>> {
  claim every item: K {
    is_placed(result, item) == (side.has(item) and not anchors.has(item))
  }

  claim result.all_distinct(each => each.item)

  var placed = List<Placed<K>>(), after = -1, rank = -1, anchors_left = anchors.size
  for item in side {
    invariant every other: K {
      is_placed(placed, other)
        == (side.has(other) and not _rest.has(other) and not anchors.has(other))
    }

    if anchors.position(item) is some(at) {
      anchors_left -= 1
      after = at
      rank = -1
    } else {
      // Past the last anchor, an item that was added mid-list still stays with the one before it.
      if anchors_left == 0 and (@appended.has(item) or @original.has(item)) { after = anchors.size }

      // Items that only one side kept go back in the original's order, where they share a gap.
      if @original.position(item) is some(at) { rank = max(rank, at) }
      placed.push(Placed { item, after, rank })
    }
  }

  placed
}
