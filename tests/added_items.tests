// Checks where a merge puts the items that one side added, judging by the lists as the sides saved
// them. Each item is a letter.

import random
import recordmerge { Choice, Value }
import ./helpers/letters { as_keyed, as_set, by_letter, letters_in }
import ./helpers/merging { merge_json }

const original: List<Char> = "abcd".char_list()

fn draw_list(edit rng: random.Rng) -> List<Char> {
  var items = original.filter(_ => rng.below(3) > 0)
  if rng.below(2) == 0 { rng.shuffle(edit items) }
  for added in "mnwxyz".chars {
    if rng.below(3) == 0 { items.insert(rng.below(items.size + 1), added) }
  }

  items
}

// `own` has the items that only this side added.
data Side { items: List<Char>, own: List<Char> }

fn Side.of(items: List<Char>, other: [Char]) -> Side {
  Side { items, own: items.filter(item => not original.has(item) and not other.has(item)) }
}

// The side's own items after which, or before which, it has nothing else.
fn Side.at_end(self) -> List<Char> { @own_run(@items.reversed()) }
fn Side.at_start(self) -> List<Char> { @own_run(@items) }

fn Side.own_run(self, items: [Char]) -> List<Char> {
  copy items[..items.find_where(item => not @own.has(item)) else items.size]
}

fn item_before(items: [Char], item: Char) -> Char? { items[..try items.find(item)].last() }

fn expect_in_place(merged: [Char], side: Side, other: Side) {
  saved = side.items.filter(item => merged.has(item))
  arranged = merged.filter(item => side.items.has(item))
  expect arranged.last_items(side.at_end().size) == side.at_end().reversed()
  for item in side.items {
    if side.own.has(item) and not side.at_end().has(item) {
      expect item_before(arranged, item) == item_before(saved, item)
    }
  }

  // If a list has only added items, they're at both its start and its end.
  if side.at_start() == side.items or other.at_start() == other.items { return }
  for first in side.at_start() {
    for last in other.at_end() { expect (try merged.find(first)) < (try merged.find(last)) }
  }
}

fn run_case(seed: u64) {
  var rng = random.new(seed)
  our_items = draw_list(edit rng)
  their_items = draw_list(edit rng)
  (ours, theirs) = (Side.of(our_items, their_items), Side.of(their_items, our_items))
  set = merge_json(as_set(original), as_set(ours.items), as_set(theirs.items), [:set("")])

  // An item that's edited stays in the draft even if the other side deleted it.
  var keyed = merge_json(
    as_keyed(original, () => false),
    as_keyed(ours.items, () => rng.below(4) == 0),
    as_keyed(theirs.items, () => rng.below(4) == 0),
    [by_letter],
  )

  var drafts: List<Value> = [set.draft(), keyed.draft()]
  if keyed.is_open("") {
    for choice in [Choice.ours, Choice.theirs] {
      keyed.settle("", choice)
      drafts.push(keyed.draft())
    }
  }

  for draft in drafts {
    expect_in_place(letters_in(draft), ours, theirs)
    expect_in_place(letters_in(draft), theirs, ours)
  }
}

test "an added item stays after the one that it followed, or at the start or the end" (seed: u64) {
  run_case(seed)
}

test "it does so in fixed cases too" {
  for seed in 0..5000 { run_case(u64(seed)) }
}
