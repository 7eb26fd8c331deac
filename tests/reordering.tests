// Checks whose order a set or a keyed list gets. Each item is a letter.

import random
import recordmerge { Merge }
import ./helpers/letters { as_keyed, as_set, by_letter, letters_in }
import ./helpers/merging { merge_json }
import ./helpers/order_model { agreed_order }

fn merge_sets(original: Str, ours: Str, theirs: Str) -> Merge {
  lists = [original, ours, theirs].map(letters => as_set(letters.char_list()))
  merge_json(lists[0], lists[1], lists[2], [:set("")])
}

fn merge_keyed(original: Str, ours: Str, theirs: Str) -> Merge {
  lists = [original, ours, theirs].map(letters => as_keyed(letters.char_list(), () => false))
  merge_json(lists[0], lists[1], lists[2], [by_letter])
}

fn expect_order(original: Str, ours: Str, theirs: Str, expected: Str) {
  for merged in [merge_sets(original, ours, theirs), merge_keyed(original, ours, theirs)] {
    expect letters_in(merged.draft()) == expected.char_list()
    expect merged.conflicts().is_empty()
  }
}

// A keyed list asks, and a set takes our order.
fn expect_disagreement(original: Str, ours: Str, theirs: Str) {
  var keyed = merge_keyed(original, ours, theirs)
  expect keyed.conflicts().map(conflict => conflict.kind) == [:order]
  keyed.settle("", :ours)
  expect letters_in(keyed.draft()) == ours.char_list()
  expect letters_in(merge_sets(original, ours, theirs).draft()) == ours.char_list()
}

test "one side's reordering is kept when both added an item in the same place" {
  (original, still, moved, expected) = each(
    ("ab", "abx", "bax", "bax"),
    ("abc", "abxc", "cabx", "cabx"),
    ("abc", "xabc", "xcab", "xcab"),
    ("ab", "abxy", "baxy", "baxy"),
    ("ab", "azbx", "bax", "bazx"),
  )

  expect_order(original, still, moved, expected)
  expect_order(original, moved, still, expected)
}

test "the sides still disagree if they added items in different places or orders" {
  expect_disagreement("abc", "axbc", "bacx")
  expect_disagreement("abc", "abcxy", "bacyx")
}

// The items that only one side has are left to added_items.tests.
fn expect_as_modeled(original: Str, ours: Str, theirs: Str) {
  agreed = agreed_order(original.char_list(), ours.char_list(), theirs.char_list())
  shared = ours.char_list().filter(c => theirs.contains("{c}"))
  (set, keyed) = (merge_sets(original, ours, theirs), merge_keyed(original, ours, theirs))
  expect letters_in(set.draft()).filter(c => shared.has(c)) == (agreed else shared)
  expect keyed.is_open("") == (agreed is none)
  if agreed is not none { expect letters_in(keyed.draft()) == letters_in(set.draft()) }
}

fn orders_of(letters: Str) -> List<Text> {
  if letters.is_empty() { return [""] }
  letters.char_list().flat_map(c => orders_of(letters.replace("{c}", "")).map(rest => "{c}{rest}"))
}

test "a move is kept unless the sides disagree, in every order of old and new items" {
  original = each("ab", "abc")
  orders = orders_of("abcxy")
  for ours in orders {
    for theirs in orders { expect_as_modeled(original, ours, theirs) }
  }
}

// Either side may add x and y, and only this one adds `own`.
fn draw_side(edit rng: random.Rng, own: Str) -> Text {
  var letters = "abcd".char_list().filter(_ => rng.below(5) > 0)
  if rng.below(2) == 0 { rng.shuffle(edit letters) }
  for added in "xy{own}".chars {
    if rng.below(3) > 0 { letters.insert(rng.below(letters.size + 1), added) }
  }

  letters.map(c => "{c}").join("")
}

test "it is too when each side also deletes items, and adds its own" {
  var rng = random.new(0)
  for _ in 0..5000 {
    ours = draw_side(edit rng, "m")
    theirs = draw_side(edit rng, "n")
    expect_as_modeled("abcd", ours, theirs)
  }
}
