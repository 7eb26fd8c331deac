// Finds the declared references in a version, whether or not their items still exist.

import ./ids { Id, id_of }
import ./locations { Step }
import ./policies { Policies }
import ./values { Value }

// One level of the way to a value. Unlike a Step, it also finds a set's member or an item with no
// key, and still finds an item whose key has been changed.
pub type Turn = field(Str) | position(Int)

// `route` leads to it from the root.
pub data Reference { route: List<Turn>, id: Id, is_key_or_member: Bool }

// A version's references, by the steps to the numbered list that their ids are from.
pub type References = Map<List<Step>, List<Reference>>

spec fn is_found(reference: Reference, found: References) -> Bool {
  any _, references in found { references.has(reference) }
}

// The route, from this depth on, leads to a declared reference or to one in a list of them.
pub spec fn is_declared(policies: Policies, route: [Turn], depth: Int) -> Bool {
  decreases route.size - depth

  is_reference = policies.referred_list() is not none
  match route.get(depth) {
    none => is_reference
    some(:field(name)) => is_declared(policies.for_field(name), route, depth + 1)
    some(:position(_)) => (is_reference and depth + 1 == route.size)
      or (policies.treatment() is :keyed(keying)
        and is_declared(policies.for_renumbering_items(keying), route, depth + 1))
  }
}

pub fn references_in(policies: Policies, version: Value) -> References {
  from version
  claim every _, references in result {
    every reference in references { is_declared(policies, reference.route, 0) }
  }

  var route = List<Turn>(), found = References()
  gather(policies, version, edit route, edit found)
  found
}

// Goes wherever a reference is declared, whether or not the merge would. `route` leads to the
// value, and is left as it was. `keys` are the value's key fields if it's an item, and `is_key`
// says that it's one of those fields.
fn gather(
  policies: Policies,
  value: Value,
  edit route: List<Turn>,
  edit found: References,
  keys: [Text] = [],
  is_key: Bool = false,
) {
  from value, route
  claim route == old route
  claim every reference: Reference {
    if is_found(reference, found) and not is_found(reference, old found) {
      route.is_prefix_of(reference.route) and is_declared(policies, reference.route, route.size)
    }
  }

  if not policies.has_reference() { return }
  match value {
    :record(fields) => {
      for name, field in fields {
        route.push(:field(name))

        // allow(may-not-terminate): each call is a level deeper in the caller's tree.
        gather(policies.for_field(name), field, edit route, edit found, is_key: keys.has(name))
        _ = route.pop()
      }
    }
    :list(items) if policies.treatment() is :keyed(keying) => {
      for_each = policies.for_renumbering_items(keying)
      own_keys = keying.keys()
      for at, item in items {
        route.push(:position(at))
        gather(for_each, item, edit route, edit found, own_keys)
        _ = route.pop()
      }
    }
    :list(members) => {
      list = policies.referred_list() else return
      is_key_or_member = policies.treatment() is :set
      edit references = found.get_or_insert(list, [])
      for at, member in members {
        id = id_of(member) else continue
        route.push(:position(at))
        references.push(Reference { route: copy route, id, is_key_or_member })
        _ = route.pop()
      }
    }
    else => {
      id = id_of(value) else return
      list = policies.referred_list() else return
      found.get_or_insert(list, [])
        .push(Reference { route: copy route, id, is_key_or_member: is_key })
    }
  }
}
