// The trees that are merged, and how they're read from JSON and written back.

import decimal { Unbounded }
import json { Json }
import ./omitted_defaults { field_with_omitted_default }

// An exact decimal of any size, so 1.50 equals 1.5 and a long id is never rounded.
pub type Number = Unbounded

// Two records are equal if they have the same fields, in any order.
pub type Value =
  | null
  | bool(Bool)
  | number(Number)
  | text(Text)
  | list(List<Value>)
  | record(Map<Text, Value>)

// A value with nothing inside it. Unlike a Value, it can be the key of a Map or a Set.
pub type Scalar = null | bool(Bool) | number(Number) | text(Text)

// The claims look into a version by these. A version is none if it has nothing at the place.
pub spec fn is_gone(version: Value?) -> Bool { version is (none | some(:null)) }

pub spec fn field_at(version: Value?, name: Str) -> Value? {
  if version is some(:record(fields)) { fields.get(name) } else { none }
}

pub spec fn items_in(version: Value?) -> [Value] {
  if version is some(:list(items)) { items } else { [] }
}

// It's smaller for each value inside a version, which is why a recursion over one ends.
pub spec fn height(version: Value?) -> Int {
  if version is some(value) { levels_in(value) } else { 0 }
}

spec fn levels_in(value: Value) -> Int {
  claim result > 0
  claim if value is :list(items) {
    every item in items { levels_in(item) < result }
  }

  claim if value is :record(fields) {
    every _, field in fields { levels_in(field) < result }
  }

  match value {
    :list(items) => 1 + deepest_item(items, items.size)
    :record(fields) => 1 + deepest_field(fields, fields.size)
    else => 1
  }
}

spec fn deepest_item(items: [Value], count: Int) -> Int {
  claim result >= 0
  claim if count <= items.size {
    every at in 0..count { levels_in(items[at]) <= result }
  }

  if 0 < count <= items.size {
    max(deepest_item(items, count - 1), levels_in(items[count - 1]))
  } else {
    0
  }
}

spec fn deepest_field(fields: Fields, count: Int) -> Int {
  claim result >= 0
  claim if count <= fields.size {
    every at in 0..count { levels_in(fields.value_at(at)) <= result }
  }

  if 0 < count <= fields.size {
    max(deepest_field(fields, count - 1), levels_in(fields.value_at(count - 1)))
  } else {
    0
  }
}

pub spec fn is_plain(value: Value) -> Bool { value is not (:list(_) | :record(_)) }

pub spec fn is_scalar(value: Value, scalar: Scalar) -> Bool {
  match scalar {
    :null => value is :null
    :bool(flag) => value is :bool(own) and own == flag
    :number(number) => value is :number(own) and own == number
    :text(text) => value is :text(own) and own == text
  }
}

pub fn Value.scalar(self) -> Scalar? {
  claim if result is some(scalar) { is_scalar(self, scalar) } else { not is_plain(self) }

  match self {
    :null => Scalar.null
    :bool(flag) => Scalar.bool(flag)
    :number(number) => Scalar.number(number)
    :text(text) => Scalar.text(text)
    :list(_) | :record(_) => none
  }
}

pub fn Scalar.value(self) -> Value {
  claim is_scalar(result, self)

  match self {
    :null => :null
    :bool(flag) => :bool(flag)
    :number(number) => :number(number)
    :text(text) => :text(text)
  }
}

// A list that's missing or null has no items. Returns none for any other value that isn't a list.
pub fn items_of(version: read Value?) -> [Value]? {
  match version {
    none | some(:null) => []
    some(:list(items)) => items[..]
    else => none
  }
}

pub type Fields = Map<Text, Value>

const no_fields: Fields = Map()

// Two versions are the same, except perhaps for the order of a record's fields.
pub spec fn alike(a: Value?, b: Value?) -> Bool {
  decreases height(a)

  identical(a, b) or match (a, b) {
    (some(:record(these)), some(:record(those))) => every name: Text {
      alike(these.get(name), those.get(name))
    }
    (some(:list(these)), some(:list(those))) => these.size == those.size
      and every at, item in these { alike(item, those[at]) }
    else => false
  }
}

pub proof fn likeness_is_mutual(a: Value?, b: Value?) {
  require alike(a, b)
  claim alike(b, a)
  decreases height(a)

  if identical(a, b) { return }
  if a is some(:record(these)) and b is some(:record(those)) {
    prove every name: Text { alike(those.get(name), these.get(name)) } by {
      likeness_is_mutual(these.get(name), those.get(name))
    }
  } else if a is some(:list(these)) and b is some(:list(those)) {
    prove every at, item in those { alike(item, these[at]) } by {
      likeness_is_mutual(these[at], item)
    }
  }
}

// This is `==`, written out because the prover can't see inside that on a tree that holds Maps.
pub fn same(a: read Value?, b: read Value?) -> Bool {
  claim result == alike(a, b)

  if a is some(one) and b is some(other) { same_value(one, other) } else { a is none and b is none }
}

fn same_value(a: Value, b: Value) -> Bool {
  claim result == alike(a, b)

  match a {
    :list(these) => {
      :list(those) = b else return false
      if these.size != those.size { return false }
      for at, item in these {
        invariant every earlier in 0..at { alike(these[earlier], those[earlier]) }

        if not same_value(item, those[at]) { return false }
      }

      true
    }
    :record(these) => {
      :record(those) = b else return false
      proof sizes_follow_names(these, those)
      if these.size != those.size { return false }
      for name, field in these {
        invariant every done, value in these { _rest.has(done) or alike(value, those.get(done)) }

        other = those.get(name) else return false
        if not same_value(field, other) { return false }
      }

      true
    }
    else => a == b
  }
}

// If one record has all of the other's fields, they have the same ones just if they have as many.
proof fn sizes_follow_names(a: Fields, b: Fields) {
  claim if every name, _ in a { b.has(name) } {
    (a.size == b.size) == every name, _ in b { a.has(name) }
  }

  if every name, _ in a { b.has(name) } { pigeonhole(a.keys(), name => name, b.keys()) }
  if every name, _ in b { a.has(name) } { pigeonhole(b.keys(), name => name, a.keys()) }
}

// A version that's missing or isn't a record has no fields.
pub fn fields_of(version: read Value?) -> read Fields {
  if version is some(:record(fields)) { fields } else { no_fields }
}

// Gathers fields that travel together into one value, which is none if they're all missing.
pub fn only(fields: Fields, names: [Text]) -> Value? {
  claim is_only(result, fields, names)

  var found = Fields()
  for at, name in names {
    invariant every other: Text {
      identical(found.get(other), if names[..at].has(other) { fields.get(other) } else { none })
    }

    if fields.get(name) is some(value) { found[name] = value }
  }

  if found.is_empty() { none } else { :record(found) }
}

// `unit` is a record of just those of the named fields that exist, or none if none does.
pub spec fn is_only(unit: Value?, fields: Fields, names: [Text]) -> Bool {
  (if any name in names { fields.has(name) } { unit is some(:record(_)) } else { unit is none })
    and every name: Text {
      identical(field_at(unit, name), if names.has(name) { fields.get(name) } else { none })
    }
}

// A Number clamps an exponent near 2^56, which would change the value without saying so.
const max_places = 1 << 55

// `options` holds the JSON reader's limits, such as how deeply the text may be nested.
pub fn Value.from_json(source: Str, options: json.Options = json.Options {}) -> Value
    fails json.Error {
  document = json.parse_with(source, options)
  root = document.root()

  // The reader takes each half as U+FFFD, so different texts would pass for the same one. `json`
  // keeps the halves, and leaves out any comments.
  if json.has_lone_surrogate(root.json()) { fail root.error("has half a surrogate pair") }
  read_node(root)
}

fn read_node(node: json.Node) -> Value fails json.Error {
  match node.value() {
    :null => :null
    :bool(flag) => :bool(flag)
    :number(written) => :number(read_number(written) else fail node.error("is out of range"))
    :text(text) => :text(text)
    // allow(may-not-terminate): each call is a level deeper in the text, which the reader limits.
    :list(items) => :list(items.map(item => read_node(item)))
    :object(members) => {
      var fields = Map<Text, Value>()
      for member in members { fields[member.name] = read_node(member.value) }
      :record(fields)
    }
    :raw => fail node.error("is nested too deeply")
    :missing => panic("only nodes that exist are read")
  }
}

fn read_number(written: Str) -> Number? {
  number = try Unbounded.read(written)
  (whole_digits, fraction_digits) = number.size()
  if max(whole_digits, fraction_digits) < max_places { number } else { none }
}

pub fn Value.json(self) -> Text {
  var out = ""
  @write_json(edit out)
  out
}

fn Value.write_json(self, edit out: Text) {
  match self {
    :null => out.add("null")
    :bool(flag) => out.add("{flag}")
    :number(number) => out.add(number.text())
    :text(text) => json.quote_into(edit out, text)
    :list(items) => {
      out.push('[')
      for at, item in items {
        if at > 0 { out.push(',') }
        item.write_json(edit out)
      }

      out.push(']')
    }
    :record(fields) => {
      out.push('{')
      for at in 0..fields.size {
        if at > 0 { out.push(',') }
        json.quote_into(edit out, fields.key_at(at))
        out.push(':')
        fields.value_at(at).write_json(edit out)
      }

      out.push('}')
    }
  }
}

pub Value is Shown {
  fn text(self) -> Text { @json() }
}

// Converts a value of the caller's own type, by way of its JSON. A type is refused, whatever its
// value, if that JSON would leave out a default.
pub fn Value.of<T: Json>(typed: T, options: json.Options = json.Options {}) -> Value
    fails json.Error {
  if field_with_omitted_default<T> is some(field) {
    fail json.Error {
      path: "",
      reason: "can't be merged, since omits_defaults would hide the value of {field} when it's at its default",
    }
  }

  source = json.encode_deep(typed) catch TooDeep(_) {
    fail json.Error { path: "", reason: "is nested too deeply", cause: :too_deep }
  }

  Value.from_json(source, options)
}

// Converts back to the caller's own type, which also checks that type's rules.
pub fn Value.decode<T: Json + Owned>(self) -> T fails json.Error { json.decode<T>(@json()) }
