// Before the versions are compared, this rewrites their copy so that none of its new items has the
// same id as one of ours, and its references still point at the same items.

part renumbering_terms

import ./identities { identity_of }
import ./ids { Id, NewIds, id_of, id_value, new_ids_for }
import ./locations { Step, path_of }
import ./matching { Lists }
import ./policies { Policies }
import ./references { References, Turn, is_declared, references_in }
import ./values { Value, fields_of, height }

// One of their items that was given a new id. `path` is its list's, as a conflict would spell it.
pub data Renumbered { path: Text, old_id: Int, new_id: Int }

pub data Renumbering { theirs: Value, items: List<Renumbered> }

// Returns none if their copy stays as it is.
//
// An inner list is one that's inside an item, and any other is an outer list. Only an outer list
// can be referred to. A reference can be a key, so which items are matched isn't known until the
// references have followed, and the inner lists have to wait for that.
pub fn renumber(policies: Policies, original: Value, ours: Value, theirs: Value) -> Renumbering? {
  claim if result is some(done) { policies.has_numbered_list() and not done.items.is_empty() }
  claim if result is some(done) { differ_only_in_ids(policies, theirs, done.theirs) }

  if not policies.has_numbered_list() { return none }

  old_references = references_in(policies, original)
  their_references = references_in(policies, theirs)
  var walk = Walk {}
  walk.reserve(old_references)
  walk.reserve(references_in(policies, ours))
  walk.reserve(their_references)

  root = Place { policies, original, ours }
  var their_copy = theirs
  walk.renumber_outer_lists(root, edit their_copy)

  // Nobody can tell whether their copy of such a key or member is the old one or means their new
  // item, and following it could bring back what we deleted. So the ids are left to collide, which
  // makes their lists misfits.
  if walk.has_replaced_a_key_or_member(old_references) { return none }

  spec with_new_ids = their_copy
  follow(their_references, walk, edit their_copy, proof_only(policies))
  spec followed = their_copy
  walk.renumber_inner_lists(root, edit their_copy)

  // Each pass changed only ids and references, so all three together did.
  proof passes_add_up(policies, theirs, with_new_ids, followed)
  proof passes_add_up(policies, theirs, followed, their_copy)
  items = walk.renumbered()
  if items.is_empty() { return none }
  Renumbering { theirs: their_copy, items }
}

type Walk {
  // These lead to the current place.
  steps: List<Step> = [],
  // The ids that any version's references hold, by list. A new item mustn't pass for one of those.
  held: Map<List<Step>, Set<Id>> = Map(),
  // The new ids so far, by list.
  given: Map<List<Step>, NewIds> = Map(),
}

fn Walk.reserve(edit self, found: References) {
  for list, references in found {
    edit held = @held.get_or_insert(list, Set())
    for reference in references { held.add(reference.id) }
  }
}

fn Walk.has_replaced_a_key_or_member(self, found: References) -> Bool {
  found.any((list, references) => {
    new_ids = @given.get(list) else return false
    references.any(each => each.is_key_or_member and new_ids.has(each.id))
  })
}

fn Walk.renumbered(self) -> List<Renumbered> {
  var items = List<Renumbered>()
  for steps, new_ids in @given {
    path = path_of(steps)
    for old_id, new_id in new_ids { items.push(Renumbered { path, old_id, new_id }) }
  }

  items
}

// A place that `compare` would go into, with all that's there but their copy. It needn't be asked
// whether both sides changed it, since they did if both added an item somewhere inside it.
data Place { policies: Policies, original: read Value?, ours: read Value }

// Returns none if the field isn't merged on its own, or can't have a numbered list in it.
fn Place.field(self, name: Str) -> Place? {
  from self
  claim if result is some(inner) { identical(inner.policies, @policies.for_field(name)) }

  ours = try fields_of(@ours).get(name)
  if ours is not (:record(_) | :list(_)) { return none }
  if @policies.treatment() is not :usual or @policies.tied_with(name) is not none { return none }
  policies = @policies.for_field(name)
  if not policies.has_numbered_list() { return none }
  Place { policies, original: fields_of(@original).get(name), ours }
}

fn Walk.renumber_outer_lists(edit self, place: Place, edit theirs: Value) {
  claim differ_only_in_ids(place.policies, old theirs, theirs)

  if edit theirs is :record(fields) {
    for name, edit field in fields {
      inner = place.field(name) else continue
      @steps.push(:field(name))

      // allow(may-not-terminate): each call is a level deeper in the caller's trees.
      @renumber_outer_lists(inner, edit field)
      _ = @steps.pop()
    }
  } else {
    @give_new_ids(place, edit theirs)
  }
}

fn Walk.renumber_inner_lists(edit self, place: Place, edit theirs: Value) {
  claim differ_only_in_ids(place.policies, old theirs, theirs)

  if edit theirs is :record(fields) {
    for name, edit field in fields {
      inner = place.field(name) else continue
      @steps.push(:field(name))

      // allow(may-not-terminate): each call is a level deeper in the caller's trees.
      @renumber_inner_lists(inner, edit field)
      _ = @steps.pop()
    }
  } else {
    if @steps.any(step => step is :item(_)) { @give_new_ids(place, edit theirs) }
    spec with_new_ids = theirs
    @enter_items(place, edit theirs)
    proof passes_add_up(place.policies, old theirs, with_new_ids, theirs)
  }
}

// If this is a numbered list, gives a new id to each of their new items that has one of ours.
fn Walk.give_new_ids(edit self, place: Place, edit theirs: Value) {
  claim differ_only_in_ids(place.policies, old theirs, theirs)

  :keyed(keying) = place.policies.treatment() else return
  :by_number(name) = keying else return

  // If the ids run out, they're left to collide, and `compare` reports that as a misfit.
  new_ids = new_ids_for(
    ids_in(place.original, name),
    ids_in(place.ours, name),
    ids_in(theirs, name),
    @held.get(@steps) else Set(),
  ) else return
  if new_ids.is_empty() { return }

  // A list that doesn't suit its policy is a misfit too, so it stays as they saved it.
  if Lists.of(keying, place.original, place.ours, theirs) is none { return }
  if edit theirs is :list(items) {
    spec given = items
    spec for_each = place.policies.for_renumbering_items(keying)
    for at, edit item in items {
      invariant every i in 0..at { differ_only_in_ids(for_each, given[i], items[i]) }

      if edit item is :record(fields) and edit fields.get(name) is some(id) {
        replace_id(edit id, new_ids)
      }
    }
  }

  @given[@steps] = new_ids
}

fn ids_in(version: read Value?, name: Str) -> Set<Id> {
  some(:list(items)) = version else return Set()
  Set.of(items.filter_map(item => id_of(fields_of(item).get(name))))
}

fn replace_id(edit value: Value, new_ids: NewIds) {
  if id_of(value) is some(id) and new_ids.get(id) is some(new_id) { value = id_value(new_id) }
}

// If this list is merged item by item, renumbers the lists inside each item that both sides have.
fn Walk.enter_items(edit self, place: Place, edit theirs: Value) {
  claim differ_only_in_ids(place.policies, old theirs, theirs)

  :keyed(keying) = place.policies.treatment() else return
  policies = place.policies.for_renumbering_items(keying)
  if not policies.has_numbered_list() { return }

  // `lists` borrows the items that it matches, so it's given a copy of those that are edited here.
  saved = copy theirs
  lists = Lists.matched(policies, keying, place.original, place.ours, saved) else return
  keys = keying.keys()
  if edit theirs is :list(items) {
    for edit item in items {
      identity = identity_of(item, keys) else continue
      ours = lists.ours.by_key.get(identity) else continue
      if lists.may_be_renamed(identity) { continue }
      original = lists.original.by_key.get(identity)
      @steps.push(:item(identity))
      @renumber_inner_lists(Place { policies: copy policies, original, ours }, edit item)
      _ = @steps.pop()
    }
  }
}

// Gives each of their references its item's new id. `policies` is only there for the claims.
fn follow(found: References, walk: Walk, edit theirs: Value, policies: ProofOnly<Policies>) {
  proved require every _, references in found {
    every reference in references { is_declared(policies, reference.route, 0) }
  }

  claim differ_only_in_ids(policies, old theirs, theirs)

  for list, references in found {
    new_ids = walk.given.get(list) else continue
    for reference in references {
      new_id = new_ids.get(reference.id) else continue
      spec before = theirs
      put_id(new_id, reference.route, edit theirs)
      proof follows_a_reference(policies, reference.route, 0, before, theirs)
      proof passes_add_up(policies, old theirs, before, theirs)
    }
  }
}

fn put_id(id: Id, route: [Turn], edit value: Value) {
  claim differ_in_a_number(route, old value, value)

  // allow(may-not-terminate): each call takes one more turn.
  match route.first() {
    some(:field(name)) if edit value is :record(fields) => put_id(id, route[1..], edit fields[name])
    some(:position(at)) if edit value is :list(items) => put_id(id, route[1..], edit items[at])
    none if value is :number(_) => value = id_value(id)
    else => panic("renumbering changes only numbers, so a route still leads to one")
  }
}
