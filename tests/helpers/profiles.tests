// Random profiles that use every policy, and random edits of them. A profile's contacts and its
// boss are profiles too, so the policies meet each other at several depths.

import random
import recordmerge { Number, Policies, Policy, Value }

const names: List<Text> = ["name", "plan", "price", "home", "points", "tags", "boss", "contacts"]

pub fn profile_policies() -> Policies {
  var declared = List<Policy>()
  for at in [
    "", "boss", "contacts[]", "boss.boss", "boss.contacts[]", "contacts[].boss",
    "contacts[].contacts[]",
  ] {
    prefix = if at.is_empty() { "" } else { "{at}." }
    declared.append([
      :together(at, ["plan", "price"]),
      :unit("{prefix}home"),
      :tally("{prefix}points"),
      :set("{prefix}tags"),
      :keyed("{prefix}contacts", ["id"]),
    ])
  }

  Policies.of(declared)
}

// Returns an original and two copies. With `has_junk`, some values don't suit their policies.
pub fn versions(seed: u64, has_junk: Bool) -> (Value, Value, Value) {
  var author = Author { rng: random.new(seed), has_junk }
  original = author.profile(0)
  (original, author.edited(original, 0), author.edited(original, 0))
}

type Author { rng: random.Rng, has_junk: Bool }

fn Author.one_in(edit self, n: Int) -> Bool { @rng.below(n) == 0 }

fn Author.number(edit self) -> Value { :number(Number.of_int(@rng.below(3))) }

fn Author.some_of_four(edit self) -> List<Value> {
  var numbers = List.filled_by(4, n => Value.number(Number.of_int(n)))
  @rng.shuffle(edit numbers)
  numbers.truncate(@rng.below(5))
  numbers
}

fn Author.profile(edit self, depth: Int) -> Value {
  var fields = Map<Text, Value>()
  for name in names {
    if not @one_in(3) { fields[name] = @field(name, depth) }
  }

  :record(fields)
}

fn Author.contact(edit self, id: Value, depth: Int) -> Value {
  :record(fields) = @profile(depth) else panic("a profile is a record")
  :record(Map.of_pairs([("id", id)] + fields.into_list()))
}

fn Author.field(edit self, name: Str, depth: Int) -> Value {
  if @has_junk and @one_in(6) {
    junk: List<Text> = [`"x"`, `[{}]`, `[{"id": 1}, {"id": 1}]`, `{"id": 2}`, `[[]]`]
    return Value.from_json(junk[@rng.below(junk.size)])
  }

  if @one_in(8) { return :null }
  match name {
    "home" => :record(Map.of_pairs([("street", @number()), ("city", @number())]))
    "tags" => :list(@some_of_four())
    "boss" if depth < 2 => @profile(depth + 1)
    "contacts" if depth < 2 => :list(@some_of_four().map(id => @contact(id, depth + 1)))
    "boss" | "contacts" => :null
    else => @number()
  }
}

fn Author.edited(edit self, profile: Value, depth: Int) -> Value {
  var edited = copy profile
  :record(fields) = edit edited else return profile
  for name in names {
    if @one_in(25) {
      fields.swap_remove(name)
    } else if @one_in(12) {
      fields[name] = @field(name, depth)
    } else if depth < 2 and edit fields.get(name) is some(value) {
      if name == "boss" { value = @edited(value, depth + 1) }
      if name == "contacts" and edit value is :list(items) { @edit_contacts(edit items, depth + 1) }
    }
  }

  edited
}

fn Author.edit_contacts(edit self, edit contacts: List<Value>, depth: Int) {
  contacts.retain(_ => not @one_in(8))
  for edit contact in contacts {
    if @one_in(2) { contact = @edited(contact, depth) }
  }

  if @one_in(3) { @rng.shuffle(edit contacts) }
  if @one_in(3) {
    added = @contact(:number(Number.of_int(4 + @rng.below(2))), depth)
    contacts.insert(@rng.below(contacts.size + 1), added)
  }
}
