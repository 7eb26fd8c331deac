// Finds the declared references in a version, whether or not their items still exist.

import ./ids { Id, id_of }
import ./locations { Step }
import ./policies { Policies }
import ./values { Value }

// `list` leads from the root to the numbered list that the id is from.
pub data Reference { list: List<Step>, id: Id, is_key_or_member: Bool }

pub fn references_in(policies: Policies, version: Value) -> List<Reference> {
  var found = List<Reference>()
  gather(policies, version, edit found)
  found
}

// Goes wherever a reference would follow its item. `keys` are the value's key fields if it's an
// item, and `is_key` says that it's one of those fields.
fn gather(
  policies: Policies,
  value: Value,
  edit found: List<Reference>,
  keys: [Text] = [],
  is_key: Bool = false,
) {
  if not policies.has_reference() { return }
  if policies.referred_list() is some(list) {
    if value is :list(members) {
      is_set = policies.treatment() is :set
      for id in members.filter_map(member => id_of(member)) {
        found.push(Reference { list, id, is_key_or_member: is_set })
      }
    } else if id_of(value) is some(id) {
      found.push(Reference { list, id, is_key_or_member: is_key })
    }
  }

  if value is :record(fields) {
    for name, field in fields {
      // allow(may-not-terminate): each call is a level deeper in the caller's tree.
      gather(policies.for_field(name), field, edit found, is_key: keys.has(name))
    }
  } else if policies.treatment() is :keyed(keying) and value is :list(items) {
    for_each = policies.for_renumbering_items(keying)
    own_keys = keying.keys()
    for item in items { gather(for_each, item, edit found, own_keys) }
  }
}
