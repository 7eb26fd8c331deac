// What tells one item of a keyed list from another.

import ./ids { id_of }
import ./values { Scalar, Value, field_at, is_gone, is_plain, is_scalar, items_in }

// A numbered list is a keyed list whose one key field holds an id.
pub type Keying = by_fields(List<Text>) | by_number(Text)

pub fn Keying.keys(self) -> List<Text> {
  match self {
    :by_fields(names) => names
    :by_number(name) => [name]
  }
}

pub data KeyField { name: Text, value: Scalar }

pub type Identity = List<KeyField>

// Whether it's an identity that an item could have, in a list that has these keys.
pub spec fn is_made_of(identity: [KeyField], keys: [Text]) -> Bool {
  identity.size == keys.size
    and every at, key in identity { key.name == keys[at] and key.value is not :null }
}

pub spec fn has_identity(item: Value, identity: [KeyField]) -> Bool {
  item is :record(fields) and every key in identity {
    fields.get(key.name) is some(value) and is_scalar(value, key.value)
  }
}

pub spec fn item_at(version: Value?, identity: [KeyField]) -> Value? {
  first_with(items_in(version), identity)
}

pub spec fn first_with(items: [Value], identity: [KeyField]) -> Value? {
  items.first_where(item => has_identity(item, identity))
}

pub spec fn has_keys(item: Value, keys: [Text]) -> Bool {
  item is :record(fields) and every name in keys {
    fields.get(name) is some(value) and is_plain(value) and value is not :null
  }
}

pub spec fn share_keys(a: Value, b: Value, keys: [Text]) -> Bool {
  every name in keys { identical(field_at(a, name), field_at(b, name)) }
}

// Whether each item can be told from the others. A list that's missing or null has none.
pub spec fn suits_keys(version: Value?, keys: [Text]) -> Bool {
  items = items_in(version)
  (is_gone(version) or version is some(:list(_))) and every at, item in items {
    has_keys(item, keys) and every earlier in 0..at { not share_keys(items[earlier], item, keys) }
  }
}

// The same, but only of the items that have keys.
pub spec fn has_distinct_keys(version: Value?, keys: [Text]) -> Bool {
  items = items_in(version)
  (is_gone(version) or version is some(:list(_))) and every at, item in items {
    every earlier in 0..at { not have_one_key(items[earlier], item, keys) }
  }
}

pub spec fn have_one_key(a: Value, b: Value, keys: [Text]) -> Bool {
  has_keys(a, keys) and has_keys(b, keys) and share_keys(a, b, keys)
}

pub spec fn keyless_in(version: Value?, keys: [Text]) -> [Value] {
  items_in(version).filter(item => not has_keys(item, keys))
}

// Returns none unless the item is a record with a plain value in each key field. Null doesn't
// count, since two new items that have no id yet aren't the same item.
pub fn identity_of(item: Value, keys: [Text]) -> Identity? {
  claim (result is not none) == has_keys(item, keys)
  claim if result is some(identity) { is_made_of(identity, keys) and has_identity(item, identity) }

  :record(fields) = item else return none
  var identity = Identity()
  identity.reserve(keys.size)
  for name in keys {
    value = try (try fields.get(name)).scalar()
    if value is :null { return none }
    identity.push(KeyField { name, value })
  }

  identity
}

// A list's items in order, by their identities.
pub type Index = Map<Identity, read Value>

// Whether looking an item up in the index is the same as searching the list for it.
pub spec fn is_index_of(index: Index, version: Value?, keys: [Text]) -> Bool {
  (every identity, _ in index { is_made_of(identity, keys) }) and every identity: Identity {
    if is_made_of(identity, keys) { identical(index.get(identity), item_at(version, identity)) }
  }
}

// One version of a list. `slots` says where each of its items is kept, in the list's order.
pub data Items { by_key: Index, keyless: List<Value>, slots: List<Slot> }

// A position in one of two collections: the items that have keys, or those that have none.
pub type Slot = by_key(Int) | keyless(Int)

pub spec fn Items.are_slotted(self) -> Bool {
  (every slot in @slots {
    match slot {
      :by_key(at) => 0 <= at < @by_key.size
      :keyless(at) => 0 <= at < @keyless.size
    }
  })
    and (every at in 0..@by_key.size { @slots.has(:by_key(at)) })
    and every at in 0..@keyless.size { @slots.has(:keyless(at)) }
}

pub spec fn Items.are_those_of(self, version: Value?, keys: [Text]) -> Bool {
  is_index_of(@by_key, version, keys)
    and identical(@keyless, keyless_in(version, keys))
    and @are_slotted()
}

// Returns none if it isn't a list, or if two items have the same identity.
fn items_by_key(version: read Value?, keys: [Text]) -> Items? {
  from version
  claim (result is not none) == has_distinct_keys(version, keys)
  claim if result is some(found) { found.are_those_of(version, keys) }

  items = try values.items_of(version)
  var by_identity = Index(), keyless = List<Value>(), slots = List<Slot>()
  by_identity.reserve(items.size)
  slots.reserve(items.size)
  for at, item in items {
    invariant slots.size == at
    invariant every i in 0..at {
      match slots[i] {
        :by_key(own) => 0 <= own < by_identity.size
          and is_made_of(by_identity.key_at(own), keys)
          and has_identity(items[i], by_identity.key_at(own))
          and identical(by_identity.value_at(own), items[i])
          and has_keys(items[i], keys)
        :keyless(own) => 0 <= own < keyless.size and not has_keys(items[i], keys)
      }
    }

    invariant every own in 0..by_identity.size { slots.has(:by_key(own)) }
    invariant every own in 0..keyless.size { slots.has(:keyless(own)) }
    invariant identical(keyless, items[..at].filter(each => not has_keys(each, keys)))

    // A repeated key would have ended the loop.
    invariant every i in 0..at {
      every j in 0..i { not have_one_key(items[j], items[i], keys) }
    }

    if identity_of(item, keys) is some(identity) {
      prove every i in 0..at {
        if slots[i] is :by_key(own) {
          share_keys(items[i], item, keys) == (by_identity.key_at(own) == identity)
        }
      } by {
        if slots[i] is :by_key(own) {
          identities_tell_apart(items[i], by_identity.key_at(own), item, identity, keys)
        }
      }

      prove if by_identity.position(identity) is some(own) {
        slots.find(:by_key(own)) is some(earlier) and have_one_key(items[earlier], items[at], keys)
      }

      slots.push(:by_key(by_identity.size))
      if by_identity.put(identity, item) is not none { return none }
    } else {
      slots.push(:keyless(keyless.size))
      keyless.push(item)
    }
  }

  prove every identity: Identity {
    if is_made_of(identity, keys) {
      identical(by_identity.get(identity), item_at(version, identity))
    }
  } by {
    prove every i in 0..items.size {
      has_identity(items[i], identity)
        == (slots[i] is :by_key(own) and by_identity.key_at(own) == identity)
    } by {
      if has_identity(items[i], identity) {
        prove has_keys(items[i], keys)
        if slots[i] is :by_key(own) {
          has_one_identity(items[i], identity, by_identity.key_at(own), keys)
        }
      }
    }
  }

  Items { by_key: by_identity, keyless, slots }
}

// Only a numbered list's new items may have no key.
pub spec fn Keying.suits(self, original: Value?, ours: Value?, theirs: Value?) -> Bool {
  @suits_version(original)
    and @suits_version(ours)
    and @suits_version(theirs)
    and keyless_in(original, @keys()).is_empty()
}

spec fn Keying.suits_version(self, version: Value?) -> Bool {
  match self {
    :by_fields(keys) => suits_keys(version, keys)
    :by_number(name) => has_distinct_keys(version, @keys())
      and every item in items_in(version) { suits_numbering(item, name) }
  }
}

fn suits_numbering(item: Value, name: Str) -> Bool {
  :record(fields) = item else return false
  fields.get(name) is (none | some(:null)) or id_of(fields.get(name)) is not none
}

// Returns none if the version doesn't suit the keying.
pub fn Keying.items(self, version: read Value?) -> Items? {
  from version
  claim (result is not none) == @suits_version(version)
  claim if result is some(found) { found.are_those_of(version, @keys()) }

  items = try items_by_key(version, @keys())
  is_suited = match self {
    :by_fields(_) => items.keyless.is_empty()
    :by_number(name) => (try values.items_of(version)).all(item => suits_numbering(item, name))
  }

  if is_suited { items } else { none }
}

// The same as `items`, for the original. All of its items need keys.
pub fn Keying.old_items(self, original: read Value?) -> Items? {
  from original
  claim (result is not none)
    == (@suits_version(original) and keyless_in(original, @keys()).is_empty())
  claim if result is some(found) { found.are_those_of(original, @keys()) }

  items = try @items(original)
  if items.keyless.is_empty() { items } else { none }
}

pub fn as_record(identity: Identity) -> Value {
  :record(Map.of(identity, key => (key.name, key.value.value())))
}

pub proof fn identities_tell_apart(
  a: Value,
  of_a: Identity,
  b: Value,
  of_b: Identity,
  keys: [Text],
) {
  require is_made_of(of_a, keys), has_identity(a, of_a)
  require is_made_of(of_b, keys), has_identity(b, of_b)
  claim share_keys(a, b, keys) == (of_a == of_b)
}

pub proof fn has_one_identity(item: Value, a: Identity, b: Identity, keys: [Text]) {
  require is_made_of(a, keys), is_made_of(b, keys), has_identity(item, a), has_identity(item, b)
  claim a == b
}
