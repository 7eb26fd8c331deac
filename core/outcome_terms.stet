// The words that the claims in outcomes.stet use. A `place` is the steps that lead to an outcome.

part of outcomes

pub spec fn Outcome.dispute_count(self) -> Int {
  match self {
    :decided(_) => 0
    :disputed(_) => 1
    :record(parts) => parts.sum(part => part.outcome.dispute_count())
    :list(parts, order) => {
      parts.sum(part => part.outcome.dispute_count())
        + if order.lead is :disputed(_) { 1 } else { 0 }
    }
  }
}

spec fn is_about(conflict: Conflict, dispute: Dispute) -> Bool {
  conflict.reports(dispute.kind, dispute.original, dispute.ours, dispute.theirs)
}

spec fn lists(found: Conflicts, place: [Step], dispute: Dispute) -> Bool {
  conflict_at(found, place) is some(conflict) and is_about(conflict, dispute)
}

// Each dispute in the outcome is in `found`, at its own place.
pub spec fn Outcome.is_listed(self, place: [Step], found: Conflicts) -> Bool {
  match self {
    :decided(_) => true
    :disputed(dispute) => lists(found, place, dispute)
    :record(parts) => are_listed(parts, place, found)
    :list(parts, order) => are_listed(parts, place, found)
      and if order.lead is :disputed(dispute) { lists(found, place, dispute) }
  }
}

spec fn are_listed(parts: [Part], place: [Step], found: Conflicts) -> Bool {
  every part in parts { part.outcome.is_listed(place + [part.step], found) }
}

// The conflict's steps, from this depth on, lead to a dispute that it's about.
pub spec fn Outcome.raises(self, conflict: Conflict, depth: Int) -> Bool {
  is_here = depth == conflict.steps.size
  match self {
    :decided(_) => false
    :disputed(dispute) => is_here and is_about(conflict, dispute)
    :record(parts) => one_raises(parts, conflict, depth)
    :list(parts, order) => one_raises(parts, conflict, depth)
      or (is_here and order.lead is :disputed(dispute) and is_about(conflict, dispute))
  }
}

spec fn one_raises(parts: [Part], conflict: Conflict, depth: Int) -> Bool {
  0 <= depth < conflict.steps.size and any part in parts {
    part.step == conflict.steps[depth] and part.outcome.raises(conflict, depth + 1)
  }
}

spec fn extends(later: Conflicts, earlier: Conflicts) -> Bool {
  every path: Text {
    if earlier.has(path) { identical(later.get(path), earlier.get(path)) }
  }
}

proof fn stays_listed(outcome: Outcome, place: [Step], earlier: Conflicts, later: Conflicts) {
  require outcome.is_listed(place, earlier), extends(later, earlier)
  claim outcome.is_listed(place, later)

  if outcome is (:record(parts) | :list(parts, _)) {
    prove every part in parts { part.outcome.is_listed(place + [part.step], later) } by {
      stays_listed(part.outcome, place + [part.step], earlier, later)
    }
  }
}
