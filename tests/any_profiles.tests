// Checks merges of random profiles against a model that has no trees. It flattens each version into
// facts, one for each path, and applies the spec's rules to those.

import recordmerge { Choice, Merge, Number, Value, merge }
import ./helpers/merging { unordered }
import ./helpers/profiles { profile_policies, versions }

type Fact = record | list | member | plain(Value) | order(List<Text>)
type Facts = Map<Text, Fact>

fn facts_of(profile: Value) -> Facts {
  var facts = Facts()
  flatten(profile, "", edit facts)
  facts
}

// Each path begins with a dot, and a plan and its price are put under the name of their unit.
fn flatten(value: Value, path: Str, edit facts: Facts) {
  match value {
    :record(fields) if not path.ends_with("home") => {
      facts[path] = :record
      for name, field in fields {
        unit = if name == "plan" or name == "price" { ".(plan,price)" } else { "" }
        flatten(field, "{path}{unit}.{name}", edit facts)
      }
    }
    :list(items) => {
      facts[path] = :list
      var paths = List<Text>()
      for item in items {
        if item is :record(fields) {
          paths.push("{path}[id={fields["id"]}]")
          flatten(item, paths[paths.size - 1], edit facts)
        } else {
          paths.push("{path}[{item}]")
          facts[paths[paths.size - 1]] = :member
        }
      }

      facts["{path}.order"] = :order(paths)
    }
    else => facts[path] = :plain(value)
  }
}

fn is_within(path: Str, outer: Str) -> Bool {
  path.strip_prefix(outer) is some(rest) and (rest.is_empty() or rest[0] is ('.' | '['))
}

fn within(facts: Facts, outer: Str) -> Facts { facts.filter((path, _) => is_within(path, outer)) }

fn count(fact: Fact?) -> Int? {
  if fact is some(:plain(:number(number))) { number.int() } else { none }
}

type Model { original: Facts, ours: Facts, theirs: Facts }

fn Model.paths(self) -> List<Text> {
  all = Set.of(@original.keys() + @ours.keys() + @theirs.keys()).keys()
  all.filter(path => not path.ends_with(".order"))
}

// The outermost places that both sides changed, in different ways that can't be put together.
fn Model.conflicts(self) -> Set<Text> {
  places = @paths().map(path => if path.contains(")") { Text(path.cut_last('.').0) } else { path })
  clashes = places.filter(path => {
    (our_fact, their_fact) = (@ours.get(path), @theirs.get(path))
    if our_fact is some(:record | :list) and our_fact == their_fact { return false }
    if path.ends_with("points") and count(our_fact) is not none and count(their_fact) is not none {
      return false
    }

    (original, ours, theirs) = (within(@original, path), within(@ours, path), within(@theirs, path))
    ours != original and theirs != original and ours != theirs
  })

  Set.of(clashes.filter(path => not clashes.any(outer => outer != path and is_within(path, outer))))
}

// What's at a path that's in no conflict.
fn Model.merged(self, path: Str) -> Fact? {
  (original, ours, theirs) = (@original.get(path), @ours.get(path), @theirs.get(path))
  if path.ends_with("points") and count(ours) is some(a) and count(theirs) is some(b) {
    return Fact.plain(:number(Number.of_int(a + b - (count(original) else 0))))
  }

  if ours == original { theirs } else { ours }
}

fn Model.chosen(self, choice: Choice) -> read Facts {
  match choice {
    :ours => @ours
    :theirs => @theirs
    else => @original
  }
}

// Whether one item comes before another, if the list has both.
fn is_before(facts: Facts, list: Str, first: Text, second: Text) -> Bool? {
  :order(items) = try facts.get("{list}.order") else return none
  (try items.find(first)) < (try items.find(second))
}

// Two contacts that all three versions have are in the order that a side changed them to, if any.
fn expect_moves_kept(model: Model, result: Facts, choices: Map<Text, Choice>) {
  for path, fact in result {
    list = path.strip_suffix(".order") else continue
    :order(items) = fact else continue
    if not list.ends_with("contacts") { continue }
    for at, second in items {
      for first in items[..at] {
        original = is_before(model.original, list, first, second) else continue
        ours = is_before(model.ours, list, first, second) else continue
        theirs = is_before(model.theirs, list, first, second) else continue
        if choices.get(list) is some(choice) {
          expect is_before(model.chosen(choice), list, first, second) == true
        } else {
          expect if ours == original { theirs } else { ours }
        }
      }
    }
  }
}

fn expect_agreement(model: Model, merged: Merge, conflicts: Set<Text>, choices: Map<Text, Choice>) {
  result = facts_of(merged.draft())
  expect result.all(
    (path, _) => model.ours.has(path) or model.theirs.has(path) or model.original.has(path)
  )
  for path in model.paths() {
    expected = if conflicts.keys().first_where(outer => is_within(path, outer)) is some(conflict) {
      model.chosen(choices[conflict]).get(path)
    } else {
      model.merged(path)
    }

    expect (path, result.get(path)) == (path, expected)
  }

  expect_moves_kept(model, result, choices)
}

test "a merge agrees with the model, before and after each settlement" {
  policies = profile_policies()
  var kinds = Set<Text>()
  for seed in 0..400 {
    (original, ours, theirs) = versions(u64(seed), has_junk: false)
    model = Model { original: facts_of(original), ours: facts_of(ours), theirs: facts_of(theirs) }
    var merged = merge(original, ours, theirs, policies)
    found = merged.conflicts()
    conflicts = model.conflicts()
    expect Set.of(found.filter(each => each.kind != :order).map(each => ".{each.path}"))
      == conflicts

    var choices = Map.of(found, conflict => (".{conflict.path}", Choice.original))
    expect_agreement(model, merged, conflicts, choices)
    for at, conflict in found {
      choice = if (seed + at) % 2 == 0 { Choice.ours } else { Choice.theirs }
      merged.settle(conflict.path, choice)
      choices[".{conflict.path}"] = choice
      kinds.add(conflict.kind.name)
      expect_agreement(model, merged, conflicts, choices)
    }

    expect merged.finish() == merged.draft()
  }

  expect kinds == Set.of(["both_changed", "deleted_and_edited", "order"])
}

test "even if values don't suit their policies, neither side is favored" (seed: u64) {
  policies = profile_policies()
  (original, ours, theirs) = versions(seed, has_junk: true)
  var merged = merge(original, ours, theirs, policies)
  var swapped = merge(original, theirs, ours, policies)
  expect merged.conflicts().size == swapped.conflicts().size
  for conflict in merged.conflicts() {
    expect conflict.ours != conflict.original and conflict.theirs != conflict.original
    merged.settle(conflict.path, :ours)
    swapped.settle(conflict.path, :theirs)
  }

  expect unordered(merged.finish()) == unordered(swapped.finish())
}
