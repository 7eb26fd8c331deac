// What tells one item of a keyed list from another.

import ./ids { id_of }
import ./values { Scalar, Value, field_at, is_gone, is_plain, is_scalar, items_in }

// A numbered list is a keyed list whose one key field holds an id.
pub type Keying = by_fields(List<Text>) | by_number(Text)

pub fn Keying.keys(self) -> List<Text> {
  match self {
    :by_fields(names) => names
    :by_number(name) => [name]
  }
}

pub data KeyField { name: Text, value: Scalar }

pub type Identity = List<KeyField>

// Whether it's an identity that an item could have, in a list that has these keys.
pub spec fn is_made_of(identity: [KeyField], keys: [Text]) -> Bool {
  identity.size == keys.size
    and every at, key in identity { key.name == keys[at] and key.value is not :null }
}

pub spec fn has_identity(item: Value, identity: [KeyField]) -> Bool {
  item is :record(fields) and every key in identity {
    fields.get(key.name) is some(value) and is_scalar(value, key.value)
  }
}

pub spec fn item_at(version: Value?, identity: [KeyField]) -> Value? {
  first_with(items_in(version), identity)
}

pub spec fn first_with(items: [Value], identity: [KeyField]) -> Value? {
  items.first_where(item => has_identity(item, identity))
}

pub spec fn has_keys(item: Value, keys: [Text]) -> Bool {
  item is :record(fields) and every name in keys {
    fields.get(name) is some(value) and is_plain(value) and value is not :null
  }
}

pub spec fn share_keys(a: Value, b: Value, keys: [Text]) -> Bool {
  every name in keys { identical(field_at(a, name), field_at(b, name)) }
}

// Whether each item can be told from the others. A list that's missing or null has none.
pub spec fn suits_keys(version: Value?, keys: [Text]) -> Bool {
  items = items_in(version)
  (is_gone(version) or version is some(:list(_))) and every at, item in items {
    has_keys(item, keys) and every earlier in 0..at { not share_keys(items[earlier], item, keys) }
  }
}

// Returns none unless the item is a record with a plain value in each key field. Null doesn't
// count, since two new items that have no id yet aren't the same item.
pub fn identity_of(item: Value, keys: [Text]) -> Identity? {
  claim (result is not none) == has_keys(item, keys)
  claim if result is some(identity) { is_made_of(identity, keys) and has_identity(item, identity) }

  :record(fields) = item else return none
  var identity = Identity()
  for name in keys {
    value = try (try fields.get(name)).scalar()
    if value is :null { return none }
    identity.push(KeyField { name, value })
  }

  identity
}

// A list's items in order, by their identities.
pub type Index = Map<Identity, read Value>

// Whether looking an item up in the index is the same as searching the list for it.
pub spec fn is_index_of(index: Index, version: Value?, keys: [Text]) -> Bool {
  (every identity, _ in index { is_made_of(identity, keys) }) and every identity: Identity {
    if is_made_of(identity, keys) { identical(index.get(identity), item_at(version, identity)) }
  }
}

// Returns none if it isn't a list, if an item has no identity, or if two have the same one.
fn items_by_key(version: read Value?, keys: [Text]) -> Index? {
  from version
  claim (result is not none) == suits_keys(version, keys)
  claim if result is some(index) { is_index_of(index, version, keys) }

  items = try values.items_of(version)
  var by_identity = Index()
  for at, item in items {
    invariant by_identity.size == at
    invariant every i in 0..at {
      is_made_of(by_identity.key_at(i), keys)
        and has_identity(items[i], by_identity.key_at(i))
        and identical(by_identity.value_at(i), items[i])
        and has_keys(items[i], keys)
    }

    invariant every i in 0..at {
      every j in 0..i { not share_keys(items[j], items[i], keys) }
    }

    identity = try identity_of(item, keys)
    prove every i in 0..at {
      share_keys(items[i], item, keys) == (by_identity.key_at(i) == identity)
    } by {
      identities_tell_apart(items[i], by_identity.key_at(i), item, identity, keys)
    }

    if by_identity.put(identity, item) is not none { return none }
  }

  prove every identity: Identity {
    if is_made_of(identity, keys) {
      identical(by_identity.get(identity), item_at(version, identity))
    }
  } by {
    prove every i in 0..items.size {
      has_identity(items[i], identity) == (by_identity.key_at(i) == identity)
    } by {
      if has_identity(items[i], identity) {
        has_one_identity(items[i], identity, by_identity.key_at(i), keys)
      }
    }
  }

  by_identity
}

// A list's three versions.
pub data Lists { original: Index, ours: Index, theirs: Index }

pub spec fn Keying.suits(self, original: Value?, ours: Value?, theirs: Value?) -> Bool {
  @suits_version(original) and @suits_version(ours) and @suits_version(theirs)
}

spec fn Keying.suits_version(self, version: Value?) -> Bool {
  suits_keys(version, @keys())
    and if self is :by_number(name) {
      every item in items_in(version) { suits_numbering(item, name) }
    }
}

fn suits_numbering(item: Value, name: Str) -> Bool {
  item is :record(fields) and id_of(fields.get(name)) is not none
}

// Returns none if a version doesn't suit the keying.
pub fn Keying.lists(self, original: read Value?, ours: Value, theirs: Value) -> Lists? {
  from original, ours, theirs
  claim (result is not none) == @suits(original, ours, theirs)

  Lists { original: try @index(original), ours: try @index(ours), theirs: try @index(theirs) }
}

fn Keying.index(self, version: read Value?) -> Index? {
  from version

  items = try values.items_of(version)
  if self is :by_number(name) and not items.all(item => suits_numbering(item, name)) { return none }
  items_by_key(version, @keys())
}

pub fn as_record(identity: Identity) -> Value {
  :record(Map.of(identity, key => (key.name, key.value.value())))
}

pub proof fn identities_tell_apart(
  a: Value,
  of_a: Identity,
  b: Value,
  of_b: Identity,
  keys: [Text],
) {
  require is_made_of(of_a, keys), has_identity(a, of_a)
  require is_made_of(of_b, keys), has_identity(b, of_b)
  claim share_keys(a, b, keys) == (of_a == of_b)
}

pub proof fn has_one_identity(item: Value, a: Identity, b: Identity, keys: [Text]) {
  require is_made_of(a, keys), is_made_of(b, keys), has_identity(item, a), has_identity(item, b)
  claim a == b
}
