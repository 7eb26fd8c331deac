// What it means that settling a conflict changes only its own place, and why that's so.

import ./built_lists { finds_parts, identity_in, is_made_from }
import ./conflicts { Choices, Conflict, Conflicts, are_accepted, are_filed }
import ./identities { Slot, has_identity, item_at }
import ./locations { Step }
import ./outcomes { Contents, Outcome, Part, are_listed, builds_what_fits }
import ./values { Value, alike, field_at, items_in }

// The trees are alike except where the conflict's steps lead, from this depth on.
pub spec fn differ_only_at(a: Value?, b: Value?, conflict: Conflict, depth: Int) -> Bool {
  decreases conflict.steps.size - depth

  step = conflict.steps.get(depth) else return conflict.kind is not :order or have_same_items(a, b)
  if step is :item(identity) {
    a is some(:list(these))
      and b is some(:list(those))
      and are_alike(apart_from(these, step), apart_from(those, step))
      and differ_only_at(item_at(a, identity), item_at(b, identity), conflict, depth + 1)
  } else {
    a is some(:record(_))
      and b is some(:record(_))
      and (every name: Text {
        step.covers(name) or alike(field_at(a, name), field_at(b, name))
      })
      and if step is :field(name) {
        differ_only_at(field_at(a, name), field_at(b, name), conflict, depth + 1)
      }
  }
}

spec fn are_alike(these: [Value], those: [Value]) -> Bool {
  these.size == those.size and every at, item in these { alike(item, those[at]) }
}

spec fn is_item(item: Value, step: Step?) -> Bool {
  step is some(:item(identity)) and has_identity(item, identity)
}

spec fn apart_from(items: [Value], step: Step?) -> [Value] {
  items.filter(item => not is_item(item, step))
}

spec fn have_same_items(a: Value?, b: Value?) -> Bool {
  a is some(:list(these))
    and b is some(:list(those))
    and (every item in these {
      any other in those { alike(item, other) }
    })
    and every other in those {
      any item in these { alike(item, other) }
    }
}

// The choices before and after one conflict is settled.
pub spec data Settlement { found: Conflicts, conflict: Conflict, before: Choices, after: Choices }

spec fn Settlement.is_valid(self) -> Bool {
  are_filed(@found)
    and are_accepted(@before, @found)
    and are_accepted(@after, @found)
    and identical(@found.get(@conflict.path), some(@conflict))
    and every path: Text {
      path == @conflict.path or identical(@before.get(path), @after.get(path))
    }
}

spec fn Settlement.turns(self, a: Value?, b: Value?, outcome: Outcome, place: [Step]) -> Bool {
  outcome.builds(a, place, @found, @before) and outcome.builds(b, place, @found, @after)
}

spec fn Settlement.spares(self, outcome: Outcome, place: [Step]) -> Bool {
  every a: Value? {
    every b: Value? {
      if @turns(a, b, outcome, place) { alike(a, b) }
    }
  }
}

// The settlement spares each part, except perhaps the one at this step.
spec fn Settlement.spares_others(self, parts: [Part], step: Step?, place: [Step]) -> Bool {
  every part in parts {
    some(part.step) == step
      or (@spares(part.outcome, place + [part.step])
        and identical(
          part.outcome.whole_value(place + [part.step], @found, @before),
          part.outcome.whole_value(place + [part.step], @found, @after),
        ))
  }
}

pub proof fn settling_changes_one_place(settlement: Settlement, outcome: Outcome) {
  require settlement.is_valid(), outcome.is_sound(), outcome.is_listed([], settlement.found)
  require outcome.raises(settlement.conflict, 0)
  claim every a: Value? {
    every b: Value? {
      if settlement.turns(a, b, outcome, []) { differ_only_at(a, b, settlement.conflict, 0) }
    }
  } by {
    changes_one_place(settlement, a, b, outcome, 0)
  }
}

proof fn changes_one_place(
  settlement: Settlement,
  a: Value?,
  b: Value?,
  outcome: Outcome,
  depth: Int,
) {
  spec conflict = settlement.conflict

  require settlement.is_valid(), 0 <= depth <= conflict.steps.size

  spec place = conflict.steps[..depth]

  require outcome.is_sound(),
    outcome.is_listed(place, settlement.found),
    outcome.raises(conflict, depth)
  require settlement.turns(a, b, outcome, place)

  claim differ_only_at(a, b, conflict, depth)

  if outcome is (:record(parts) | :list(Contents { parts, .. }, _)) {
    spec next = conflict.steps.get(depth)
    prove every part in parts {
      some(part.step) == next or settlement.spares(part.outcome, place + [part.step])
    } by {
      if some(part.step) != next {
        spares_other_places(settlement, part.outcome, place + [part.step])
      }
    }

    prove settlement.spares_others(parts, next, place)
    if next is some(step) {
      spec own = parts[
        parts.find_where(part => part.step == step and part.outcome.raises(conflict, depth + 1))
          else 0
      ]
      prove conflict.steps[..depth + 1] == place + [step]
      if outcome is :list(contents, order) {
        spec sequence =
          order.orders.arranged(order.leader(place, settlement.found, settlement.before))
        prove order.leader(place, settlement.found, settlement.before)
          == order.leader(place, settlement.found, settlement.after)
        prove every part in parts { part.step == step or outcomes.are_apart(part.step, step) }
        keeps_other_items(
          settlement,
          contents,
          next,
          sequence,
          sequence.size,
          items_in(a),
          items_in(b),
          place,
        )
        finds_parts(outcome, a, place, settlement.found, settlement.before)
        finds_parts(outcome, b, place, settlement.found, settlement.after)
        if step is :item(identity) {
          changes_one_place(
            settlement,
            item_at(a, identity),
            item_at(b, identity),
            own.outcome,
            depth + 1,
          )
          prove a is some(:list(these))
            and b is some(:list(those))
            and are_alike(apart_from(these, step), apart_from(those, step))
          prove differ_only_at(a, b, conflict, depth)
        }
      } else {
        keeps_other_fields(settlement, parts, next, a, b, place)
        if step is :field(name) {
          changes_one_place(
            settlement,
            field_at(a, name),
            field_at(b, name),
            own.outcome,
            depth + 1,
          )
        }
      }
    } else {
      finds_parts(outcome, a, place, settlement.found, settlement.before)
      finds_parts(outcome, b, place, settlement.found, settlement.after)
      prove every part in parts {
        alike(item_at(a, identity_in(part)), item_at(b, identity_in(part)))
      }

      if outcome is :list(contents, _) { have_the_same_parts(contents, a, b) }
    }
  }
}

proof fn have_the_same_parts(contents: Contents, a: Value?, b: Value?) {
  require a is some(:list(_)),
    b is some(:list(_)),
    is_made_from(a, contents),
    is_made_from(b, contents)
  require every part in contents.parts {
    alike(item_at(a, identity_in(part)), item_at(b, identity_in(part)))
  }

  claim have_same_items(a, b)
}

proof fn spares_other_places(settlement: Settlement, outcome: Outcome, place: [Step]) {
  require settlement.is_valid(), not place.is_prefix_of(settlement.conflict.steps)
  require outcome.is_sound(), outcome.is_listed(place, settlement.found)
  claim settlement.spares(outcome, place)

  if outcome is (:record(parts) | :list(Contents { parts, .. }, _)) {
    prove every part in parts { settlement.spares(part.outcome, place + [part.step]) } by {
      spares_other_places(settlement, part.outcome, place + [part.step])
    }

    prove settlement.spares_others(parts, none, place)
    prove every a: Value? {
      every b: Value? {
        if settlement.turns(a, b, outcome, place) { alike(a, b) }
      }
    } by {
      if outcome is :list(contents, order) {
        spec sequence =
          order.orders.arranged(order.leader(place, settlement.found, settlement.before))
        keeps_other_items(
          settlement,
          contents,
          none,
          sequence,
          sequence.size,
          items_in(a),
          items_in(b),
          place,
        )
        filter_all(items_in(a), item => not is_item(item, none))
        filter_all(items_in(b), item => not is_item(item, none))
      } else {
        keeps_other_fields(settlement, parts, none, a, b, place)
      }
    }
  }
}

proof fn keeps_other_fields(
  settlement: Settlement,
  parts: List<Part>,
  step: Step?,
  a: Value?,
  b: Value?,
  place: [Step],
) {
  require settlement.spares_others(parts, step, place),
    settlement.turns(a, b, :record(parts), place)
  claim every name: Text {
    (step is some(own) and own.covers(name)) or alike(field_at(a, name), field_at(b, name))
  }
}

proof fn keeps_other_items(
  settlement: Settlement,
  contents: Contents,
  step: Step?,
  order: [Slot],
  count: Int,
  these: [Value],
  those: [Value],
  place: [Step],
) {
  spec found = settlement.found

  require settlement.is_valid(), settlement.spares_others(contents.parts, step, place)
  require contents.are_sound(), are_listed(contents.parts, place, found)
  require every item in contents.keyless { not is_item(item, step) }
  require every part in contents.parts {
    if step is some(own) { part.step == own or outcomes.are_apart(part.step, own) }
  }

  require contents.build_in_order(order, count, these, place, found, settlement.before)
  require contents.build_in_order(order, count, those, place, found, settlement.after)

  claim are_alike(apart_from(these, step), apart_from(those, step))

  decreases count

  if count <= 0 { return }
  spec (this, these_before) =
    contents.last_built(order, count, these, place, found, settlement.before)
  spec (that, those_before) =
    contents.last_built(order, count, those, place, found, settlement.after)
  keeps_other_items(settlement, contents, step, order, count - 1, these_before, those_before, place)
  if order[count - 1] is :by_key(at) {
    spec part = contents.parts[at]
    builds_what_fits(part, this, place, found, settlement.before)
    builds_what_fits(part, that, place, found, settlement.after)
    prove settlement.turns(this, that, part.outcome, place + [part.step])
  }
}
