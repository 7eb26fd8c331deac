// The words that the claims in outcomes.stet use. A `place` is the steps that lead to an outcome.

part of outcomes

pub spec fn Outcome.dispute_count(self) -> Int {
  match self {
    :decided(_) => 0
    :disputed(_) => 1
    :record(parts) => parts.sum(part => part.outcome.dispute_count())
    :list(contents, order) => {
      contents.parts.sum(part => part.outcome.dispute_count())
        + if order.lead is :disputed(_) { 1 } else { 0 }
    }
  }
}

spec fn is_about(conflict: Conflict, dispute: Dispute) -> Bool {
  conflict.reports(dispute.kind, dispute.original, dispute.ours, dispute.theirs)
}

spec fn lists(found: Conflicts, place: [Step], dispute: Dispute) -> Bool {
  conflict_at(found, place) is some(conflict) and is_about(conflict, dispute)
}

// Each dispute in the outcome is in `found`, at its own place.
pub spec fn Outcome.is_listed(self, place: [Step], found: Conflicts) -> Bool {
  match self {
    :decided(_) => true
    :disputed(dispute) => lists(found, place, dispute)
    :record(parts) => are_listed(parts, place, found)
    :list(contents, order) => are_listed(contents.parts, place, found)
      and if order.lead is :disputed(dispute) { lists(found, place, dispute) }
  }
}

pub spec fn are_listed(parts: [Part], place: [Step], found: Conflicts) -> Bool {
  every part in parts { part.outcome.is_listed(place + [part.step], found) }
}

// The conflict's steps, from this depth on, lead to a dispute that it's about.
pub spec fn Outcome.raises(self, conflict: Conflict, depth: Int) -> Bool {
  is_here = depth == conflict.steps.size
  match self {
    :decided(_) => false
    :disputed(dispute) => is_here and is_about(conflict, dispute)
    :record(parts) => one_raises(parts, conflict, depth)
    :list(contents, order) => one_raises(contents.parts, conflict, depth)
      or (is_here and order.lead is :disputed(dispute) and is_about(conflict, dispute))
  }
}

spec fn one_raises(parts: [Part], conflict: Conflict, depth: Int) -> Bool {
  0 <= depth < conflict.steps.size and any part in parts {
    part.step == conflict.steps[depth] and part.outcome.raises(conflict, depth + 1)
  }
}

spec fn extends(later: Conflicts, earlier: Conflicts) -> Bool {
  every path: Text {
    if earlier.has(path) { identical(later.get(path), earlier.get(path)) }
  }
}

proof fn stays_listed(outcome: Outcome, place: [Step], earlier: Conflicts, later: Conflicts) {
  require outcome.is_listed(place, earlier), extends(later, earlier)
  claim outcome.is_listed(place, later)

  if outcome is (:record(parts) | :list(Contents { parts, .. }, _)) {
    prove every part in parts { part.outcome.is_listed(place + [part.step], later) } by {
      stays_listed(part.outcome, place + [part.step], earlier, later)
    }
  }
}

// The parts can be put together, at every depth, without one of them overwriting or hiding another.
pub spec fn Outcome.is_sound(self) -> Bool {
  match self {
    :decided(_) => true
    :disputed(dispute) => dispute.kind is not :order
    :record(parts) => are_sound(parts) and every part in parts { part.step is not :item(_) }
    :list(contents, order) => contents.are_sound()
      and contents.are_placed_by(order.orders)
      and if order.lead is :disputed(dispute) { dispute.kind is :order }
  }
}

pub spec fn are_sound(parts: [Part]) -> Bool {
  every at, part in parts {
    part.outcome.is_sound()
      and part.outcome.fits(part.step)
      and every earlier in 0..at { are_apart(parts[earlier].step, part.step) }
  }
}

// Each part is an item, and no item that has no key can be taken for one of them.
pub spec fn Contents.are_sound(self) -> Bool {
  are_sound(@parts) and every part in @parts {
    part.step is :item(identity) and every item in @keyless { not has_identity(item, identity) }
  }
}

pub spec fn are_apart(a: Step, b: Step) -> Bool {
  if a is :item(one) and b is :item(other) {
    every item: Value { not (has_identity(item, one) and has_identity(item, other)) }
  } else {
    every name: Text { not (a.covers(name) and b.covers(name)) }
  }
}

// However it's settled, a unit has only its own fields, and an item has its own key.
pub spec fn Outcome.fits(self, step: Step) -> Bool {
  match self {
    :decided(value) => step.admits(value)
    :disputed(dispute) =>
      step.admits(dispute.original) and step.admits(dispute.ours) and step.admits(dispute.theirs)
    :record(parts) => step is :field(_)
      or (step is :item(identity) and every key in identity { keeps_key(parts, key) })
    :list(_, _) => step is :field(_)
  }
}

pub spec fn keeps_key(parts: [Part], key: KeyField) -> Bool {
  key.value is not :null and any part in parts {
    part.step == :field(key.name)
      and part.outcome is :decided(some(value))
      and is_scalar(value, key.value)
  }
}

pub spec fn Contents.has(self, slot: Slot) -> Bool {
  match slot {
    :by_key(at) => 0 <= at < @parts.size
    :keyless(at) => 0 <= at < @keyless.size
  }
}

// The order has each item that isn't deleted, and only slots that exist.
pub spec fn Contents.are_placed_by(self, orders: Orders<Slot>) -> Bool {
  every slot: Slot {
    if orders.ours.has(slot) or orders.theirs.has(slot) {
      @has(slot)
    } else {
      not @has(slot) or (slot is :by_key(at) and @parts[at].outcome is :decided(none))
    }
  }
}

// Whether `tree` is what the outcome comes to, with these choices.
pub spec fn Outcome.builds(
  self,
  tree: Value?,
  place: [Step],
  found: Conflicts,
  choices: Choices,
) -> Bool {
  match self {
    :decided(_) | :disputed(_) => identical(tree, @whole_value(place, found, choices))
    :record(parts) => tree is some(:record(fields))
      and (every part in parts { part.is_built_in(fields, place, found, choices) })
      and every name, _ in fields {
        any part in parts { part.step.covers(name) }
      }
    :list(contents, order) => {
      lead = order.leader(place, found, choices)
      tree is some(:list(items))
        and order.orders.arranged(lead) returns _
        and contents.build_in_order(
          order.orders.arranged(lead),
          order.orders.arranged(lead).size,
          items,
          place,
          found,
          choices,
        )
    }
  }
}

// The value of an outcome that has no parts.
pub spec fn Outcome.whole_value(self, place: [Step], found: Conflicts, choices: Choices) -> Value? {
  if self is :decided(value) { return value }
  if conflict_at(found, place) is some(conflict) { conflict.standing(choices) } else { none }
}

pub spec fn Part.is_built_in(
  self,
  fields: Fields,
  place: [Step],
  found: Conflicts,
  choices: Choices,
) -> Bool {
  match @step {
    :field(name) => @outcome.builds(fields.get(name), place + [@step], found, choices)
    :fields(names) => every name in names {
      identical(
        fields.get(name),
        field_at(@outcome.whole_value(place + [@step], found, choices), name),
      )
    }
    :item(_) => false
  }
}

pub spec fn ItemOrder.leader(self, place: [Step], found: Conflicts, choices: Choices) -> Version {
  if @lead is :decided(version) { return version }
  conflict = conflict_at(found, place) else return :original
  match choices.get(conflict.path) {
    some(:ours) => :ours
    some(:theirs) => :theirs
    else => :original
  }
}

// Whether `item` is what this slot comes to, with these choices.
pub spec fn Contents.build_at(
  self,
  slot: Slot,
  item: Value?,
  place: [Step],
  found: Conflicts,
  choices: Choices,
) -> Bool {
  match slot {
    :by_key(at) => 0 <= at < @parts.size
      and @parts[at].outcome.builds(item, place + [@parts[at].step], found, choices)
    :keyless(at) => 0 <= at < @keyless.size and identical(item, some(@keyless[at]))
  }
}

// `items` are what the first `count` slots come to, leaving out those that come to nothing.
pub spec fn Contents.build_in_order(
  self,
  order: [Slot],
  count: Int,
  items: [Value],
  place: [Step],
  found: Conflicts,
  choices: Choices,
) -> Bool {
  if count <= 0 { return items.is_empty() }
  slot = order.get(count - 1) else return false
  (@build_at(slot, none, place, found, choices)
      and @build_in_order(order, count - 1, items, place, found, choices))
    or (items.last() is some(item)
      and @build_at(slot, item, place, found, choices)
      and @build_in_order(order, count - 1, items[..items.size - 1], place, found, choices))
}

// What the last of those slots came to, and the items that came before it.
pub spec fn Contents.last_built(
  self,
  order: [Slot],
  count: Int,
  items: [Value],
  place: [Step],
  found: Conflicts,
  choices: Choices,
) -> (Value?, [Value]) {
  if order.get(count - 1) is some(slot)
      and @build_at(slot, none, place, found, choices)
      and @build_in_order(order, count - 1, items, place, found, choices) {
    return (none, items)
  }

  (items.last(), items[..max(0, items.size - 1)])
}

pub proof fn builds_what_fits(
  part: Part,
  tree: Value?,
  place: [Step],
  found: Conflicts,
  choices: Choices,
) {
  require part.outcome.fits(part.step), part.outcome.is_listed(place + [part.step], found)
  require are_filed(found), are_accepted(choices, found)
  require part.outcome.builds(tree, place + [part.step], found, choices)
  claim part.step.admits(tree)
}
