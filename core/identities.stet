// What tells one item of a keyed list from another.

import ./values { Scalar, Value }

pub data KeyField { name: Text, value: Scalar }

pub type Identity = List<KeyField>

// Returns none unless the item is a record with a plain value in each key field. Null doesn't
// count, since two new items that have no id yet aren't the same item.
pub fn identity_of(item: Value, keys: [Text]) -> Identity? {
  :record(fields) = item else return none
  var identity = Identity()
  for name in keys {
    value = try (try fields.get(name)).scalar()
    if value is :null { return none }
    identity.push(KeyField { name, value })
  }

  identity
}

// A list's items in order, by their identities.
pub type Index = Map<Identity, read Value>

// Returns none if it isn't a list, if an item has no identity, or if two have the same one.
pub fn items_by_key(version: read Value?, keys: [Text]) -> Index? {
  from version

  var by_identity = Index()
  for item in try values.items_of(version) {
    if by_identity.put(try identity_of(item, keys), item) is not none { return none }
  }

  by_identity
}

pub fn as_record(identity: Identity) -> Value {
  :record(Map.of(identity, key => (key.name, key.value.value())))
}
