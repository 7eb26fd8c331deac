// The ids of a numbered list's items.

import ./values { Value }

const max_id = 999_999_999_999_999_999

pub type Id = Int where 0 <= it <= max_id

pub fn id_of(version: read Value?) -> Id? {
  some(:number(number)) = version else return none
  Id.of(try number.int())
}
