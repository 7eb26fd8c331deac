// Compares three versions of a value, and decides all that can be decided without asking.

import ./conflicts { ConflictKind, Dispute }
import ./identities { Identity, Index }
import ./locations { Step }
import ./ordering { Orders }
import ./outcomes { ItemOrder, Lead, Outcome, Part }
import ./policies { Policies }
import ./sets
import ./tallies
import ./values { Value }

type Fields = Map<Text, Value>

const no_fields: Fields = Map()

// A version is none if it has nothing at this place.
pub fn compare(
  policies: Policies,
  original: read Value?,
  ours: read Value?,
  theirs: read Value?,
) -> Outcome {
  if theirs == original { return :decided(ours) }
  if ours == original { return :decided(theirs) }

  if ours is some(our_value) and theirs is some(their_value) and ours != :null and theirs != :null {
    if combine(policies, original, our_value, their_value) is some(outcome) { return outcome }

    // Even equal changes are reported, since taking just one of them could lose a tally's count.
    return :disputed(Dispute { kind: :misfit, original, ours, theirs })
  }

  compare_whole(original, ours, theirs)
}

// Merges a value that both sides changed and kept. Returns none if it doesn't suit its policy.
fn combine(policies: Policies, original: read Value?, ours: Value, theirs: Value) -> Outcome? {
  match policies.treatment() {
    :usual if ours is :record(our_fields) and theirs is :record(their_fields) => {
      Outcome.record(compare_fields(policies, fields_of(original), our_fields, their_fields))
    }
    :usual | :unit => compare_whole(original, ours, theirs)
    :tally => Outcome.decided(try tallies.merge_tally(original, ours, theirs))
    :set => Outcome.decided(try sets.merge_set(original, ours, theirs))
    :keyed(keys) => compare_items(
      policies.for_items(keys),
      try identities.index(try values.items_of(original), keys),
      try identities.index(try values.items_of(ours), keys),
      try identities.index(try values.items_of(theirs), keys),
    )
  }
}

// Takes one side's value as it is, or neither.
fn compare_whole(original: read Value?, ours: read Value?, theirs: read Value?) -> Outcome {
  if theirs == original { return :decided(ours) }
  if ours == original { return :decided(theirs) }
  if ours == theirs { return :decided(ours) }

  kind: ConflictKind = if ours is none or theirs is none {
    :deleted_and_edited
  } else {
    :both_changed
  }

  :disputed(Dispute { kind, original, ours, theirs })
}

// If both sides put a record where there was none, each of them added all of its fields.
fn fields_of(original: read Value?) -> read Fields {
  if original is some(:record(fields)) { fields } else { no_fields }
}

// A field that only the original has was deleted by both sides, so it needs no part.
fn compare_fields(
  policies: Policies,
  original: Fields,
  ours: Fields,
  theirs: Fields,
) -> List<Part> {
  var steps = Set<Step>()
  for name in ours.keys() + theirs.keys() {
    steps.add(if policies.tied_with(name) is some(names) { :fields(names) } else { :field(name) })
  }

  steps.map(step => {
    outcome = match step {
      :field(name) => {
        compare(policies.for_field(name), original.get(name), ours.get(name), theirs.get(name))
      }
      :fields(names) => compare_whole(only(original, names), only(ours, names), only(theirs, names))
      :item(_) => panic("a record has no items")
    }

    Part { step, outcome }
  })
}

// Gathers fields that travel together into one value, which is none if they're all missing.
fn only(fields: Fields, names: [Text]) -> Value? {
  var found = Fields()
  for name in names {
    if fields.get(name) is some(value) { found[name] = value }
  }

  if found.is_empty() { none } else { :record(found) }
}

// `policies` are those for each item. One that only the original has was deleted by both sides.
fn compare_items(policies: Policies, original: Index, ours: Index, theirs: Index) -> Outcome {
  items = Set.of(ours.keys() + theirs.keys())
  parts = items.map(item => Part {
    step: :item(item),
    outcome: compare(policies, original.get(item), ours.get(item), theirs.get(item)),
  })

  var orders = Orders {
    original: positions(original, items),
    ours: positions(ours, items),
    theirs: positions(theirs, items),
  }

  orders.drop(at => parts[at].outcome is :decided(none))
  lead: Lead = if orders.lead() is some(version) {
    :decided(version)
  } else {
    :disputed(order_dispute(orders, items))
  }

  :list(parts, Box.of(ItemOrder { orders, lead }))
}

// Returns where each of a version's items is in `items`, in that version's order.
fn positions(version: Index, items: Set<Identity>) -> Set<Int> {
  Set.of(version.filter_map((identity, _) => items.position(identity)))
}

fn order_dispute(orders: Orders<Int>, items: Set<Identity>) -> Dispute {
  Dispute {
    kind: :order,
    original: keys_in_order(orders.shared(:original), items),
    ours: keys_in_order(orders.shared(:ours), items),
    theirs: keys_in_order(orders.shared(:theirs), items),
  }
}

fn keys_in_order(order: [Int], items: Set<Identity>) -> Value {
  :list(order.map(at => identities.as_record(items.key_at(at))))
}
