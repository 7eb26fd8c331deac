// Finds where a type's JSON leaves out a field that's at its default. The merge would take that for
// no value at all, so a tally would start from zero and a reference wouldn't follow its item.

import format
import json { Json }

// Names one such field of T or of a type inside it, as in `./shop.Account.credits`.
pub const field_with_omitted_default<T: Json>: Text? = find_in(format.layout<T, json.Format>)

// The layout also has each type's older versions, which are never written, so this starts at the
// root.
fn find_in(layout: format.Layout) -> Text? {
  var pending: List<format.Written> = [layout.root], seen = Set<Int>()

  // allow(may-not-terminate): each declared type is opened once.
  while pending.pop() is some(written) {
    pending.append(written.parts())
    :named(at) = written else continue
    if seen.has(at) { continue }
    seen.add(at)
    declared = layout.types[at]
    if declared.laid is :record(record)
        and record.members.first_where(member => member.omits_default) is some(member) {
      return "{declared.full_name}.{member.field}"
    }

    pending.append(declared.laid.parts())
  }

  none
}
