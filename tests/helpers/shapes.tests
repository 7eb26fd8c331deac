// Random policies, and random values to merge under them. A shape says how each place is merged.
// The policies are written from it, so a model that reads the shape needs no patterns.

import random
import recordmerge { Number, Policies, Policy, Value }

pub type Shape =
  | plain
  | unit
  | tally
  | set
  | stamp
  // A unit, and the shape of each of its fields.
  | unit_of(Map<Text, Shape>)
  // The shape of each field, and the groups of fields that travel together.
  | record(Map<Text, Shape>, List<List<Text>>)
  // A record whose fields all have one shape.
  | uniform(Box<Shape>)
  // The key fields, and the shape of each item.
  | keyed(List<Text>, Box<Shape>)
  | numbered(Text, Box<Shape>)

// Each field's name, and how a path spells it.
pub const spellings: Map<Text, Text> =
  Map.of_pairs([("a", "a"), ("b", "b"), ("id", "id"), ("a.b", `"a.b"`), ("*", `"*"`), ("", `""`)])

pub const last_id = 999_999_999_999_999_999

pub fn joined(path: Str, name: Str) -> Text {
  if path.is_empty() { name } else { "{path}.{name}" }
}

fn spelled(names: [Text]) -> List<Text> { names.map(name => spellings[name]) }

fn Shape.declare(self, path: Str, edit declared: List<Policy>) {
  match self {
    :plain => {}
    :unit => declared.push(:unit(path))
    :tally => declared.push(:tally(path))
    :set => declared.push(:set(path))
    :stamp => declared.push(:latest(path))
    :unit_of(fields) => {
      declared.push(:unit(path))
      Shape.record(fields, []).declare(path, edit declared)
    }
    :record(fields, groups) => {
      for name, field in fields { field.declare(joined(path, spellings[name]), edit declared) }
      for group in groups { declared.push(:together(path, spelled(group))) }
    }
    :uniform(field) => field.declare(joined(path, "*"), edit declared)
    :keyed(keys, item) => {
      declared.push(:keyed(path, spelled(keys)))
      item.declare("{path}[]", edit declared)
    }
    :numbered(key, item) => {
      declared.push(:numbered(path, spellings[key]))
      item.declare("{path}[]", edit declared)
    }
  }
}

// One value in `junk_odds` is drawn for some other shape than its own.
pub type Author { rng: random.Rng, junk_odds: Int }

pub fn Author.new(seed: u64) -> Author {
  Author { rng: random.new(seed), junk_odds: if seed % 2 == 0 { 8 } else { 40 } }
}

pub fn Author.below(edit self, n: Int) -> Int { @rng.below(n) }

fn Author.one_in(edit self, n: Int) -> Bool { @below(n) == 0 }

fn Author.shuffled<T: Copy + Owned>(edit self, items: [T]) -> List<T> {
  var shuffled = copy items
  @rng.shuffle(edit shuffled)
  shuffled
}

pub fn Author.policies(edit self, shape: Shape) -> Policies {
  var declared = List<Policy>()
  shape.declare("", edit declared)
  Policies.of(@shuffled(declared))
}

// A tally can't be declared inside a unit, so fields that travel together get none.
pub fn Author.shape(edit self, levels: Int, may_tally: Bool = true) -> Shape {
  if levels == 0 or @one_in(5) {
    leaves: List<Shape> = [:plain, :unit, :set, :stamp, if may_tally { :tally } else { :plain }]
    return leaves[@below(leaves.size)]
  }

  names = @shuffled(spellings.keys())
  match @below(7) {
    0 => :uniform(Box.of(@shape(levels - 1, may_tally)))
    1 | 2 => :keyed(copy names[..1 + @below(2)], Box.of(@shape(levels - 1, may_tally)))
    3 => :numbered(names[0], Box.of(@shape(levels - 1, may_tally)))
    4 => :unit_of(Map.of(names, name => (name, @shape(levels - 1, false))))
    else => {
      groups = [copy names[..1 + @below(3)], copy names[3..5]].filter(_ => @one_in(2))
      var fields = Map<Text, Shape>()
      for name in names {
        fields[name] = @shape(levels - 1, may_tally and not groups.any(group => group.has(name)))
      }

      :record(fields, groups)
    }
  }
}

fn Author.scalar(edit self) -> Value {
  scalars: List<Text> = ["0", "1", "2", `"1"`, "true", "null"]
  Value.from_json(scalars[@below(scalars.size)])
}

pub fn Author.value(edit self, shape: Shape) -> Value {
  if @one_in(@junk_odds) {
    return if @one_in(2) { @scalar() } else { @value(@shape(1)) }
  }

  match shape {
    :plain => @scalar()
    :tally => :number(Number.read("{@below(41) - 20}e{@below(4) - 2}") else panic("it's a number"))
    :stamp => if @one_in(8) { :text("{@below(3)}") } else { :number(Number.of_int(@below(12))) }
    :set => :list(List.filled_by(@below(5), _ => @scalar()))
    :keyed(keys, item) => :list(@shuffled([0, 1, 2, 3])[@below(4)..].map(n => @item(keys, item, n)))
    :numbered(key, item) =>
      :list(@shuffled([0, 1, 2, 7])[@below(4)..].map(n => @numbered_item(key, item, n)))
    :unit | :unit_of(_) | :record(_, _) | :uniform(_) => {
      names = @shuffled(spellings.keys())[@below(5)..]
      :record(Map.of(names, name => (name, @value(shape.of_field(name)))))
    }
  }
}

pub fn Shape.of_field(self, name: Str) -> Shape {
  match self {
    :record(fields, _) | :unit_of(fields) => fields[name]
    :uniform(field) => field
    else => :plain
  }
}

// Items with different numbers have different keys, though with two keys they may share one.
fn Author.item(edit self, keys: [Text], shape: Shape, n: Int) -> Value {
  var fields = if @value(shape) is :record(drawn) { copy drawn } else { Map<Text, Value>() }
  for at, key in keys {
    part = if keys.size == 1 { n } else if at == 0 { n % 2 } else { n / 2 }
    fields[key] = if part == 2 { :text("1") } else { :number(Number.of_int(part)) }
  }

  :record(fields)
}

// Now and then the id is the last that there is.
fn Author.numbered_item(edit self, key: Str, shape: Shape, n: Int?) -> Value {
  var fields = if @value(shape) is :record(drawn) { copy drawn } else { Map<Text, Value>() }
  if n is some(id) {
    fields[key] = :number(Number.of_int(if @one_in(30) { last_id } else { id }))
  } else if @one_in(2) {
    fields[key] = :null
  } else {
    fields.swap_remove(key)
  }

  :record(fields)
}

// `keys` are an item's key fields, which are seldom edited.
pub fn Author.edited(edit self, value: Value, shape: Shape, keys: [Text] = []) -> Value {
  if @one_in(8) { return value }
  match value {
    :record(before) if not @one_in(@junk_odds) => {
      var fields = copy before
      for name, _ in spellings {
        if @one_in(2) or (keys.has(name) and not @one_in(@junk_odds)) { continue }
        if @one_in(6) {
          fields.swap_remove(name)
        } else if before.get(name) is some(field) {
          fields[name] = @edited(field, shape.of_field(name))
        } else if @one_in(2) {
          fields[name] = @value(shape.of_field(name))
        }
      }

      :record(fields)
    }
    :list(before) if shape is :keyed(own_keys, item) and not @one_in(@junk_odds) => {
      var items = before.filter(_ => not @one_in(6)).map(each => @edited(each, item, own_keys))
      if @one_in(3) { items = @shuffled(items) }
      if @one_in(2) {
        items.insert(@below(items.size + 1), @item(own_keys, item, 4 + @below(2)))
      }

      :list(items)
    }
    :list(before) if shape is :numbered(key, item) and not @one_in(@junk_odds) => {
      var items = before.filter(_ => not @one_in(6)).map(each => @edited(each, item, [key]))
      if @one_in(3) { items = @shuffled(items) }
      for n in [some(4), some(5), none] {
        if @one_in(2) {
          items.insert(@below(items.size + 1), @numbered_item(key, item, n))
        }
      }

      :list(items)
    }
    else => @value(shape)
  }
}

// Changes or adds some of the value's stamps, and nothing else.
pub fn Author.restamped(edit self, value: Value, shape: Shape, keys: [Text] = []) -> Value {
  match (shape, value) {
    (:stamp, _) => if @one_in(3) { value } else { @value(shape) }
    (:keyed(own_keys, item), :list(all)) => :list(all.map(each => @restamped(each, item, own_keys)))
    (:numbered(key, item), :list(all)) => :list(all.map(each => @restamped(each, item, [key])))
    (_, :record(before)) => {
      var fields = copy before
      for name, _ in spellings {
        if keys.has(name) or not (before.has(name) or shape.of_field(name) is :stamp) { continue }
        fields[name] = @restamped(before.get(name) else Value.null, shape.of_field(name))
      }

      :record(fields)
    }
    else => value
  }
}
