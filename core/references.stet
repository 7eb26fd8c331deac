// Finds the declared references in a version, whether or not their items still exist.

import ./ids { Id, id_of }
import ./locations { Step }
import ./policies { Policies }
import ./values { Value }

// `list` leads from the root to the numbered list that the id is from.
pub data Reference { list: List<Step>, id: Id }

pub fn references_in(policies: Policies, version: Value) -> List<Reference> {
  var found = List<Reference>()
  gather(policies, version, edit found)
  found
}

// Goes wherever a reference would follow its item.
fn gather(policies: Policies, value: Value, edit found: List<Reference>) {
  if not policies.has_reference() { return }
  if policies.referred_list() is some(list) {
    if value is :list(members) {
      found.append(members.filter_map(member => Reference { list, id: try id_of(member) }))
    } else if id_of(value) is some(id) {
      found.push(Reference { list, id })
    }
  }

  if value is :record(fields) {
    // allow(may-not-terminate): each call is a level deeper in the caller's tree.
    for name, field in fields { gather(policies.for_field(name), field, edit found) }
  } else if policies.treatment() is :keyed(keying) and value is :list(items) {
    for_each = policies.for_items(keying.id_fields())
    for item in items { gather(for_each, item, edit found) }
  }
}
