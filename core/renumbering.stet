// Before the versions are compared, this rewrites their copy so that none of its new items has the
// same id as one of ours, and its references still point at the same items.

part renumbering_terms

import ./identities { Items, Keying, identity_of }
import ./ids { Id, NewIds, id_of, id_value, new_ids_for }
import ./locations { Step, path_of }
import ./matching { Lists }
import ./policies { Policies }
import ./references { References, Turn, is_declared, references_in }
import ./values { Value, fields_of, height }

// One of their items that was given a new id. `path` is its list's, as a conflict would spell it.
pub data Renumbered { path: Text, old_id: Int, new_id: Int }

pub data Renumbering { theirs: Value, items: List<Renumbered> }

// Returns none if their copy stays as it is.
pub fn renumber(policies: Policies, original: Value, ours: Value, theirs: Value) -> Renumbering? {
  claim if result is some(done) { policies.has_numbered_list() and not done.items.is_empty() }
  claim if result is some(done) { differ_only_in_ids(policies, theirs, done.theirs) }

  if not policies.has_numbered_list() { return none }

  old_references = references_in(policies, original)
  their_references = references_in(policies, theirs)
  var their_copy = theirs, walk = Walk {}
  walk.reserve(old_references)
  walk.reserve(references_in(policies, ours))
  walk.reserve(their_references)
  walk.renumber(policies, original, ours, edit their_copy)

  // Nobody can tell whether their copy of such a key or member is the old one or means their new
  // item, and following it could bring back what we deleted. So the ids are left to collide, which
  // makes their lists misfits.
  if walk.has_renumbered_a_key(old_references) { return none }

  spec with_new_ids = their_copy
  follow(their_references, walk.lists, edit their_copy, proof_only(policies))
  spec followed = their_copy
  proof passes_add_up(policies, theirs, with_new_ids, followed)

  // A reference can be a key, so only now is it known which items are matched. Nothing refers to a
  // list that's inside an item, so those could wait.
  walk.enters_items = true
  walk.renumber(policies, original, ours, edit their_copy)

  // Each pass changed only ids and references, so all three together did.
  proof passes_add_up(policies, theirs, followed, their_copy)
  items = walk.renumbered()
  if items.is_empty() { return none }
  Renumbering { theirs: their_copy, items }
}

// `steps` leads to the current place, and `lists` has those that have been renumbered. `held` has
// the ids that any version's references hold, by list. A new item mustn't pass for one of those.
type Walk {
  steps: List<Step> = [],
  held: Map<List<Step>, Set<Id>> = Map(),
  lists: Map<List<Step>, NewIds> = Map(),
  enters_items: Bool = false,
}

fn Walk.reserve(edit self, found: References) {
  for list, references in found {
    edit held = @held.get_or_insert(list, Set())
    for reference in references { held.add(reference.id) }
  }
}

// Whether one of these is a key or a set's member, and holds an id that was replaced.
fn Walk.has_renumbered_a_key(self, found: References) -> Bool {
  found.any((list, references) => {
    new_ids = @lists.get(list) else return false
    references.any(each => each.is_key_or_member and new_ids.has(each.id))
  })
}

// Goes only where `compare` would. It needn't ask whether both sides changed a place, since they
// did if both added an item somewhere inside it.
fn Walk.renumber(
  edit self,
  policies: Policies,
  original: read Value?,
  ours: Value,
  edit theirs: Value,
) {
  claim differ_only_in_ids(policies, old theirs, theirs)

  if not policies.has_numbered_list() { return }
  match policies.treatment() {
    // allow(may-not-terminate): each call is a level deeper in the caller's trees.
    :usual => @renumber_fields(policies, original, ours, edit theirs)
    :keyed(keying) => @renumber_items(policies, keying, original, ours, edit theirs)
    :unit | :tally | :set | :latest => {}
  }
}

fn Walk.renumber_fields(
  edit self,
  policies: Policies,
  original: read Value?,
  ours: Value,
  edit theirs: Value,
) {
  claim differ_only_in_ids(policies, old theirs, theirs)

  if edit theirs is :record(fields) {
    for name, edit field in fields {
      our_field = fields_of(ours).get(name) else continue
      if policies.tied_with(name) is not none { continue }
      @steps.push(:field(name))
      @renumber(policies.for_field(name), fields_of(original).get(name), our_field, edit field)
      _ = @steps.pop()
    }
  }
}

fn Walk.renumber_items(
  edit self,
  policies: Policies,
  keying: Keying,
  original: read Value?,
  ours: Value,
  edit theirs: Value,
) {
  proved require policies.treatment() == :keyed(keying)
  claim differ_only_in_ids(policies, old theirs, theirs)

  for_each = policies.for_renumbering_items(keying)
  saved = copy theirs
  lists = Lists.of(keying, original, ours, saved) else return
  if edit theirs is :list(items) {
    spec given = items
    if keying is :by_number(name) {
      // If the ids run out, they're left to collide, and `compare` reports that as a misfit.
      new_ids = new_ids_for(
        ids_in(lists.original, name),
        ids_in(lists.ours, name),
        ids_in(lists.theirs, name),
        @held.get(@steps) else Set(),
      ) else return
      for at, edit item in items {
        invariant every i in 0..at { differ_only_in_ids(for_each, given[i], items[i]) }

        if edit item is :record(fields) and edit fields.get(name) is some(id) {
          replace_id(edit id, new_ids)
        }
      }

      if not new_ids.is_empty() { @lists[@steps] = new_ids }
    }

    if not @enters_items { return }
    keys = keying.keys()
    for at, edit item in items {
      invariant every i in 0..items.size { differ_only_in_ids(for_each, given[i], items[i]) }

      identity = identity_of(item, keys) else continue
      our_item = lists.ours.by_key.get(identity) else continue
      if lists.may_be_renamed(identity) { continue }
      was = lists.original.by_key.get(identity)
      @steps.push(:item(identity))
      spec with_new_id = item
      @renumber(for_each, was, our_item, edit item)
      proof passes_add_up(for_each, given[at], with_new_id, item)
      _ = @steps.pop()
    }
  }
}

fn ids_in(items: Items, name: Str) -> Set<Id> {
  Set.of(items.by_key.filter_map((_, item) => id_of(fields_of(item).get(name))))
}

// Gives each of their references its item's new id. `policies` is only there for the claims.
fn follow(
  found: References,
  lists: Map<List<Step>, NewIds>,
  edit theirs: Value,
  policies: ProofOnly<Policies>,
) {
  proved require every _, references in found {
    every reference in references { is_declared(policies, reference.route, 0) }
  }

  claim differ_only_in_ids(policies, old theirs, theirs)

  for list, references in found {
    invariant differ_only_in_ids(policies, old theirs, theirs)

    new_ids = lists.get(list) else continue
    for reference in references {
      invariant differ_only_in_ids(policies, old theirs, theirs)

      new_id = new_ids.get(reference.id) else continue
      spec before = theirs
      put_id(new_id, reference.route, edit theirs)
      proof follows_a_reference(policies, reference.route, 0, before, theirs)
      proof passes_add_up(policies, old theirs, before, theirs)
    }
  }
}

fn put_id(id: Id, route: [Turn], edit value: Value) {
  claim differ_in_a_number(route, old value, value)

  // allow(may-not-terminate): each call takes one more turn.
  match route.first() {
    some(:field(name)) if edit value is :record(fields) => put_id(id, route[1..], edit fields[name])
    some(:position(at)) if edit value is :list(items) => put_id(id, route[1..], edit items[at])
    none if value is :number(_) => value = id_value(id)
    else => panic("renumbering changes only numbers, so a route still leads to one")
  }
}

fn replace_id(edit value: Value, new_ids: NewIds) {
  if id_of(value) is some(id) and new_ids.get(id) is some(new_id) { value = id_value(new_id) }
}

fn Walk.renumbered(self) -> List<Renumbered> {
  var items = List<Renumbered>()
  for steps, new_ids in @lists {
    path = path_of(steps)
    for old_id, new_id in new_ids { items.push(Renumbered { path, old_id, new_id }) }
  }

  items
}
