// What renumbering may do to their copy, in the words that the claims in renumbering.stet use.

part of renumbering

// `after` is `before`, except that a numbered item's id or a declared reference may be another
// number. Every record has the same fields, and every list the same items in the same order.
pub spec fn differ_only_in_ids(policies: Policies, before: Value?, after: Value?) -> Bool {
  decreases height(before)

  is_reference = policies.referred_list() is not none
  identical(before, after) or match (before, after) {
    (some(:record(these)), some(:record(those))) => every name: Text {
      (policies.is_key(name) and are_numbers(these.get(name), those.get(name)))
        or differ_only_in_ids(policies.for_field(name), these.get(name), those.get(name))
    }
    (some(:list(these)), some(:list(those))) => these.size == those.size
      and every at, item in these {
        identical(item, those[at])
          or (is_reference and are_numbers(item, those[at]))
          // Only a numbered item's own id counts as a key below here.
          or (policies.treatment() is :keyed(keying)
            and differ_only_in_ids(policies.for_renumbering_items(keying), item, those[at]))
      }
    else => is_reference and are_numbers(before, after)
  }
}

spec fn are_numbers(before: Value?, after: Value?) -> Bool {
  before is some(:number(_)) and after is some(:number(_))
}

// `after` is `before`, except that it may have another number at the end of the route.
spec fn differ_in_a_number(route: [Turn], before: Value?, after: Value?) -> Bool {
  decreases route.size

  turn = route.first() else return are_numbers(before, after)
  match (turn, before, after) {
    (:field(name), some(:record(these)), some(:record(those))) => differ_in_a_number(
      route[1..],
      these.get(name),
      those.get(name),
    )
      and every other: Text {
        other == name or identical(these.get(other), those.get(other))
      }
    (:position(at), some(:list(these)), some(:list(those))) => these.size == those.size
      and differ_in_a_number(route[1..], these.get(at), those.get(at))
      and every other, item in these { other == at or identical(item, those[other]) }
    else => false
  }
}

proof fn follows_a_reference(
  policies: Policies,
  route: [Turn],
  depth: Int,
  before: Value?,
  after: Value?,
) {
  require 0 <= depth <= route.size, is_declared(policies, route, depth)
  require differ_in_a_number(route[depth..], before, after)
  claim differ_only_in_ids(policies, before, after)
}

// Their copy is rewritten in several passes.
proof fn passes_add_up(policies: Policies, first: Value?, second: Value?, third: Value?) {
  claim if differ_only_in_ids(policies, first, second)
      and differ_only_in_ids(policies, second, third) {
    differ_only_in_ids(policies, first, third)
  }

  decreases height(first)

  if first is some(:record(a)) and second is some(:record(b)) and third is some(:record(c)) {
    prove every name: Text {
      inner = policies.for_field(name)
      if differ_only_in_ids(inner, a.get(name), b.get(name))
          and differ_only_in_ids(inner, b.get(name), c.get(name)) {
        differ_only_in_ids(inner, a.get(name), c.get(name))
      }
    } by {
      passes_add_up(policies.for_field(name), a.get(name), b.get(name), c.get(name))
    }
  }

  if first is some(:list(a))
      and second is some(:list(b))
      and third is some(:list(c))
      and a.size == b.size
      and b.size == c.size
      and policies.treatment() is :keyed(keying) {
    spec inner = policies.for_renumbering_items(keying)
    prove every at in 0..a.size {
      if differ_only_in_ids(inner, a[at], b[at]) and differ_only_in_ids(inner, b[at], c[at]) {
        differ_only_in_ids(inner, a[at], c[at])
      }
    } by {
      passes_add_up(inner, a[at], b[at], c[at])
    }
  }
}
