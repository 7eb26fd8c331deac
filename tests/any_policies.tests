// Checks merges under random policies against a model that's written from README.md and NOTES.md.
// Some of the values don't suit their policies, and conflicts are settled by every kind of choice.

import recordmerge { CannotSettle, Choice, Conflict, ConflictKind, KeyField, Merge, Number }
import recordmerge { Refusal, Renumbered, Step, Unsettled, Value, merge }
import ./helpers/merging { field }
import ./helpers/order_model { agreed_order }
import ./helpers/shapes { Author, Shape, joined, last_id, spellings }

data Versions { original: Value?, ours: Value?, theirs: Value? }

fn Versions.all(self) -> List<Value?> { [@original, @ours, @theirs] }

fn Versions.map(self, f: fn(Value?) -> Value?) -> Versions {
  Versions { original: f(@original), ours: f(@ours), theirs: f(@theirs) }
}

// `may_be_renamed` holds inside an item that both sides added to a list where both deleted one.
data Place { path: Text = "", steps: List<Step> = [], may_be_renamed: Bool = false }

fn Place.then(self, step: Step) -> Place {
  path = match step {
    :field(name) => joined(@path, spellings[name])
    :fields(names) => joined(@path, "({names.map(name => spellings[name]).join(",")})")
    :item(key) =>
      "{@path}[{key.map(each => "{spellings[each.name]}={each.value.value()}").join(",")}]"
  }

  Place { ..self, path, steps: copy @steps + [step] }
}

fn is_gone(version: Value?) -> Bool { version is (none | some(:null)) }

fn some_fields(version: Value?, names: [Text]) -> Value? {
  found = names.filter_map(name => (name, try field(version, name)))
  if found.is_empty() { none } else { :record(Map.of_pairs(found)) }
}

fn items(version: Value?) -> List<Value> {
  if version is some(:list(all)) { all } else { [] }
}

fn is_plain(value: Value) -> Bool { value is not (:list(_) | :record(_)) }

fn has_key(item: Value, keys: [Text]) -> Bool {
  keys.all(name => field(item, name) is some(value) and is_plain(value) and value is not :null)
}

// The keys of a list's items, in order, each as a record.
fn keys_of(version: Value?, keys: [Text]) -> List<Value> {
  items(version).filter_map(item => some_fields(item, keys))
}

fn has_no_repeats(values: [Value]) -> Bool {
  values.all(value => values.count(other => other == value) == 1)
}

fn id_in(item: Value, key: Str) -> Int? {
  some(:number(number)) = field(item, key) else return none
  id = try number.int()
  if 0 <= id <= last_id { id } else { none }
}

fn ids_in(version: Value?, key: Str) -> List<Int> {
  items(version).filter_map(item => id_in(item, key))
}

fn lacks_an_id(version: Value?, key: Str) -> Bool {
  items(version).any(item => id_in(item, key) is none)
}

fn suits(version: Value?, shape: Shape) -> Bool {
  is_gone(version) or match shape {
    :tally => version is some(:number(_))
    :set => version is some(:list(all)) and all.all(member => is_plain(member))
    :keyed(keys, _) => version is some(:list(all))
      and all.all(item => has_key(item, keys))
      and has_no_repeats(keys_of(version, keys))
    :numbered(key, _) => version is some(:list(all))
      and all.all(item => item is :record(_))
      and all.all(item => is_gone(field(item, key)) or id_in(item, key) is not none)
      and has_no_repeats(keys_of(with_ids(version, key), [key]))
    else => true
  }
}

type Count = Decimal(2)

fn count(version: Value?) -> Count {
  :number(number) = (version else Value.null) else return 0
  number.to<Count>() else panic("the counts that are drawn have at most two places")
}

// Walks a merged tree beside its three versions, and gathers the conflicts that there should be.
type Model {
  choices: Map<Text, Choice> = Map(),
  conflicts: List<Conflict> = [],
  renumbered: List<Renumbered> = [],
}

// Notes a conflict, and returns what has been chosen for it.
fn Model.conflict(edit self, place: Place, kind: ConflictKind, versions: Versions) -> Value? {
  Versions { original, ours, theirs } = versions
  @conflicts.push(Conflict { path: place.path, steps: place.steps, kind, original, ours, theirs })
  match @choices.get(place.path) else :original {
    :original => original
    :ours => ours
    :theirs => theirs
    :value(value) if place.steps.last() is some(:fields(names)) => some_fields(value, names)
    :value(value) => value
    :remove => none
  }
}

// `keys` are the place's key fields, if it's an item.
fn Model.check(
  edit self,
  result: Value?,
  place: Place,
  shape: Shape,
  versions: Versions,
  keys: [Text] = [],
) {
  Versions { original, ours, theirs } = versions
  if theirs == original or ours == original {
    expect result == if theirs == original { ours } else { theirs }
  } else if is_gone(ours) or is_gone(theirs) {
    @check_whole(result, place, versions)
  } else if not versions.all().all(version => suits(version, shape)) {
    expect result == @conflict(place, :misfit, versions)
  } else if shape is :tally and place.may_be_renamed {
    expect result == @conflict(place, :both_changed, Versions { original: none, ours, theirs })
  } else if shape is :tally {
    change = (count(ours) - count(original)) + (count(theirs) - count(original))
    expect result == Value.number(Number.of(count(original) + change))
  } else if shape is :stamp {
    expect result == (later_stamp(versions) else @conflict(place, :misfit, versions))
  } else if shape is :unit_of(_) {
    @check_unit(result, place, shape, versions, keys)
  } else if shape is :set {
    expect result is some(:list(members)) and has_no_repeats(members)
    for member in (versions.all() + [result]).flat_map(version => items(version)) {
      [was, in_ours, in_theirs] = versions.all().map(each => items(each).has(member)) else return
      expect items(result).has(member) == if in_ours == was { in_theirs } else { in_ours }
    }
  } else if shape is :keyed(own_keys, item) {
    @check_items(result, place, item, versions, own_keys)
  } else if shape is :numbered(key, item) {
    @check_numbered(result, place, item, versions, key)
  } else if shape is not :unit and ours is some(:record(_)) and theirs is some(:record(_)) {
    @check_fields(result, place, shape, versions, keys)
  } else {
    @check_whole(result, place, versions)
  }
}

fn Model.check_whole(edit self, result: Value?, place: Place, versions: Versions) {
  if versions.ours == versions.theirs {
    expect result == versions.ours
  } else if versions.ours is none or versions.theirs is none {
    expect result == @conflict(place, :deleted_and_edited, versions)
  } else {
    expect result == @conflict(place, :both_changed, versions)
  }
}

// Returns none if the sides' stamps can't be compared.
fn later_stamp(versions: Versions) -> Value? {
  Versions { original, ours, theirs } = versions
  is_ours = match (ours, theirs) {
    (some(:number(this)), some(:number(that))) => (try this.float()) >= (try that.float())
    (some(:text(this)), some(:text(that))) => this.char_list() >= that.char_list()
    else => return none
  }

  if theirs == original or (is_ours and ours != original) { ours } else { theirs }
}

// Gives `target` the later of each pair of stamps that the sides have.
fn with_later_stamps(
  target: Value?,
  shape: Shape,
  versions: Versions,
  keys: [Text] = [],
) -> Value? {
  match shape {
    :plain | :unit | :tally | :set => target
    :stamp => later_stamp(versions) else target
    :keyed(own_keys, item) => with_later_items(target, shape, item, versions, own_keys)
    :numbered(key, item) => with_later_items(target, shape, item, versions, [key])
    :record(_, _) | :uniform(_) | :unit_of(_) => {
      if not is_gone(target) and target is not some(:record(_)) { return target }
      fields = spellings.keys().filter_map(name => {
        own_shape = if keys.has(name) { :plain } else { shape.of_field(name) }
        inner = versions.map(version => field(version, name))
        (name, try with_later_stamps(field(target, name), own_shape, inner))
      })

      if fields.is_empty() { target } else { :record(Map.of_pairs(fields)) }
    }
  }
}

fn with_later_items(
  target: Value?,
  list: Shape,
  shape: Shape,
  versions: Versions,
  keys: [Text],
) -> Value? {
  some(:list(all)) = target else return target
  if not versions.all().all(version => suits(version, list))
      or not items(versions.original).all(item => has_key(item, keys)) {
    return target
  }

  :list(all.map(item => {
    key = some_fields(item, keys) else return item
    inner = versions.map(version => item_with(version, key, keys))
    if list is :numbered(_, _) and inner.original is none { return item }
    with_later_stamps(item, shape, inner, keys) else panic("stamping removes nothing")
  }))
}

// With the later stamps in all three versions, it's merged as any unit is. What comes of that has
// to be what one side saved.
fn Model.check_unit(
  edit self,
  result: Value?,
  place: Place,
  shape: Shape,
  versions: Versions,
  keys: [Text],
) {
  Versions { original, ours, theirs } =
    versions.map(version => with_later_stamps(version, shape, versions, keys))
  edited = if ours == original { theirs } else { ours }
  is_agreed = ours == original or theirs == original or ours == theirs
  if is_agreed and (edited == versions.ours or edited == versions.theirs) {
    expect result == edited
  } else {
    @check(result, place, :unit, versions)
  }
}

fn Model.check_fields(
  edit self,
  result: Value?,
  place: Place,
  shape: Shape,
  versions: Versions,
  keys: [Text],
) {
  expect result is some(:record(fields)) and fields.all((name, _) => spellings.has(name))
  declared = if shape is :record(_, all) { copy all } else { [] }
  groups = declared.map(group => group.filter(name => not keys.has(name)))
  for group in groups {
    tied = versions.map(version => some_fields(version, group))
    @check_unit(some_fields(result, group), place.then(:fields(group)), shape, tied, keys)
  }

  for name, _ in spellings {
    if groups.any(group => group.has(name)) { continue }
    own_shape = if keys.has(name) { :plain } else { shape.of_field(name) }
    inner = versions.map(version => field(version, name))
    @check(field(result, name), place.then(:field(name)), own_shape, inner)
  }
}

fn item_with(version: Value?, key: Value, keys: [Text]) -> Value? {
  items(version).first_where(item => some_fields(item, keys) == key)
}

fn Model.check_items(
  edit self,
  result: Value?,
  place: Place,
  shape: Shape,
  versions: Versions,
  keys: [Text],
) {
  expect result is some(:list(_)) and suits(result, :keyed(copy keys, Box.of(shape)))
  var known = List<Value>()
  for key in (versions.all() + [result]).flat_map(version => keys_of(version, keys)) {
    known.push_unique(key)
  }

  holders = known.map(key => versions.all().map(version => keys_of(version, keys).has(key)))
  both_deleted_one = holders.has([true, false, false])
  for at, key in known {
    step =
      Step.item(keys.filter_map(name => KeyField { name, value: try field(key, name)?.scalar() }))
    inner = versions.map(version => item_with(version, key, keys))
    var own_place = place.then(step)
    if both_deleted_one and holders[at] == [false, true, true] { own_place.may_be_renamed = true }
    @check(item_with(result, key, keys), own_place, shape, inner, keys)
  }

  // The items that both sides have are in the order that a side changed them to, or the chosen one.
  shared = known.filter(
    key => keys_of(versions.ours, keys).has(key) and keys_of(versions.theirs, keys).has(key)
  )
  orders =
    versions.map(version => Value.list(keys_of(version, keys).filter(key => shared.has(key))))
  agreed = agreed_order(items(orders.original), items(orders.ours), items(orders.theirs))
  order = agreed.map(all => Value.list(all)) else @conflict(place, :order, orders)

  kept = keys_of(result, keys)
  expect kept.filter(key => items(order).has(key)) == items(order).filter(key => kept.has(key))
}

fn Model.check_numbered(
  edit self,
  result: Value?,
  place: Place,
  shape: Shape,
  versions: Versions,
  key: Text,
) {
  Versions { original, ours, theirs } = versions
  var next = (versions.all().flat_map(version => ids_in(version, key)).max() else 0) + 1
  var their_items = items(theirs), renumbered = List<Renumbered>()
  for edit item in their_items {
    id = id_in(item, key) else continue
    if ids_in(original, key).has(id) or not ids_in(ours, key).has(id) { continue }
    if edit item is :record(fields) { fields[key] = :number(Number.of_int(next)) }
    renumbered.push(Renumbered { path: place.path, old_id: id, new_id: next })
    next += 1
  }

  may_be_doubled =
    not renumbered.is_empty() or (lacks_an_id(ours, key) and lacks_an_id(theirs, key))
  if renumbered.any(each => each.new_id > last_id)
      or lacks_an_id(original, key)
      or (place.may_be_renamed and may_be_doubled) {
    expect result == @conflict(place, :misfit, versions)
    return
  }

  @renumbered.extend(renumbered)
  expect result is some(:list(_))
  added = items(ours) + their_items
  for item in (items(result) + added).filter(each => id_in(each, key) is none) {
    expect items(result).count(each => each == item) == added.count(each => each == item)
  }

  saved = Versions { original, ours, theirs: Value.list(their_items) }
  @check_items(with_ids(result, key), place, shape, saved.map(each => with_ids(each, key)), [key])
}

fn with_ids(version: Value?, key: Str) -> Value {
  :list(items(version).filter(item => id_in(item, key) is not none))
}

fn refusal_of(conflict: Conflict, choice: Choice) -> Refusal? {
  if choice is (:ours | :theirs | :original) { return none }
  if conflict.kind is :order { return :not_an_order }
  match (conflict.steps.last(), choice) {
    (none, :remove) => :removes_root
    (some(:fields(names)), :value(value)) => {
      fits = value == Value.record(Map()) or some_fields(value, names) == value
      if fits { none } else { :not_these_fields }
    }
    (some(:item(key)), :value(value)) => {
      fits = key.all(each => field(value, each.name) == each.value.value())
      if fits { none } else { :not_this_item }
    }
    else => none
  }
}

// A value of the caller's own is an edit of one of the versions, so it often fits.
fn any_choice(edit author: Author, conflict: Conflict) -> Choice {
  start = conflict.ours else conflict.theirs else Value.null
  own = author.edited(start, :unit)
  choices: List<Choice> = [:ours, :theirs, :original, :remove, :value(own), :value(own)]
  choices[author.below(choices.size)]
}

fn expect_agreement(merged: Merge, shape: Shape, versions: Versions, choices: Map<Text, Choice>) {
  var model = Model { choices }
  model.check(merged.draft(), Place {}, shape, versions)
  open = model.conflicts.filter(conflict => not choices.has(conflict.path))
  expect merged.conflicts().sorted_by(each => each.path) == open.sorted_by(each => each.path)
  expect merged.renumbered().sorted_by(each => each.path)
    == model.renumbered.sorted_by(each => each.path)
  if open.is_empty() {
    expect merged.finish() == merged.draft()
  } else {
    expect merged.finish() fails Unsettled { .. }
  }
}

fn try_settling(edit merged: Merge, path: Str, choice: Choice) -> Refusal? {
  merged.settle(path, choice) catch CannotSettle(failure) { return failure.refusal }
  none
}

// Merges and settles one random case, and returns the kinds of thing that happened in it.
fn run_case(seed: u64, given: Shape? = none) -> Set<Text> {
  var author = Author.new(seed), choices = Map<Text, Choice>(), seen = Set<Text>()
  shape = given else author.shape(1 + author.below(3))
  original = author.value(shape)
  (ours, theirs) = (author.edited(original, shape), author.edited(original, shape))
  versions = Versions { original, ours, theirs }
  var merged = merge(original, ours, theirs, author.policies(shape))
  expect_agreement(merged, shape, versions, choices)
  for item in merged.renumbered() {
    seen.add(if item.path.contains("[") { "renumbered_in_item" } else { "renumbered" })
  }

  // The second round settles each conflict again.
  found = merged.conflicts()
  for conflict in copy found + found.reversed() {
    choice = any_choice(edit author, conflict)
    if refusal_of(conflict, choice) is some(refusal) {
      expect try_settling(edit merged, conflict.path, choice) == refusal
      seen.add(refusal.name)
    } else {
      merged.settle(conflict.path, choice)
      choices[conflict.path] = choice
      seen.add(conflict.kind.name)
      if choice is :value(_) and conflict.steps.last() is some(:fields(_)) {
        seen.add("own_fields")
      }

      if choice is :value(_) and conflict.steps.last() is some(:item(_)) { seen.add("own_item") }
    }

    expect_agreement(merged, shape, versions, choices)
  }

  seen
}

test "a merge agrees with the model under any policies, values and choices" (seed: u64) {
  _ = run_case(seed)
}

test "fixed cases agree too, and reach every kind of conflict and refusal" {
  var seen = Set<Text>()
  for seed in 0..1000 { seen.add_all(run_case(u64(seed))) }
  expect seen == Set.of([
    "both_changed", "deleted_and_edited", "misfit", "order", "own_fields", "own_item",
    "removes_root", "not_these_fields", "not_this_item", "not_an_order", "renumbered",
    "renumbered_in_item",
  ])
}

// Random shapes seldom go this deep.
test "numbered lists inside other lists' items agree too" {
  item = Shape.uniform(Box.of(:numbered("a", Box.of(:uniform(Box.of(:tally))))))
  shape = each(Shape.keyed(["id"], Box.of(item)), Shape.numbered("id", Box.of(item)))
  var seen = Set<Text>()
  for seed in 0..200 { seen.add_all(run_case(u64(seed), shape)) }
  expect seen.has("renumbered_in_item")
}

// Two random edits are seldom the same, or only to stamps. Returns whether stamps decided the unit.
fn run_stamped_case(seed: u64) -> Bool {
  var author = Author.new(seed)
  var fields = Map.of(spellings.keys(), name => (name, author.shape(author.below(3), false)))
  fields["a"] = :stamp
  shape: Shape = if author.below(2) == 0 {
    :unit_of(fields)
  } else {
    :record(fields, [spellings.keys()])
  }

  original = author.value(shape)
  edited = author.edited(original, shape)
  one = author.restamped(edited, shape)
  other = author.restamped(if author.below(2) == 0 { edited } else { original }, shape)
  policies = author.policies(shape)
  for (ours, theirs) in [(one, other), (other, one)] {
    merged = merge(original, ours, theirs, policies)
    expect_agreement(merged, shape, Versions { original, ours, theirs }, Map())
  }

  has_no_repeats([original, one, other])
    and merge(original, one, other, policies).conflicts().is_empty()
}

test "a unit that was stamped again agrees with the model" (seed: u64) {
  _ = run_stamped_case(seed)
}

test "fixed stamped units agree too, and stamps decide many of them" {
  expect List.filled_by(500, seed => run_stamped_case(u64(seed))).count(is_decided => is_decided)
    > 50
}
