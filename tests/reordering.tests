// Checks whose order a set or a keyed list gets. Each item is a letter.

import recordmerge { Merge }
import ./helpers { merge_json }

fn as_list(letters: Str, item: fn(Char) -> Text) -> Text {
  "[{letters.char_list().map(letter => item(letter)).join(",")}]"
}

fn merge_sets(original: Str, ours: Str, theirs: Str) -> Merge {
  lists = [original, ours, theirs].map(letters => as_list(letters, c => "\"{c}\""))
  merge_json(lists[0], lists[1], lists[2], [:set("")])
}

fn merge_keyed(original: Str, ours: Str, theirs: Str) -> Merge {
  lists = [original, ours, theirs].map(letters => as_list(letters, c => "\{\"#\": \"{c}\"}"))
  merge_json(lists[0], lists[1], lists[2], [:keyed("", ["#"])])
}

fn letters_in(merged: Merge) -> Text {
  merged.draft().json().char_list().filter(c => c is 'a'..='z').map(c => "{c}").join("")
}

fn expect_order(original: Str, ours: Str, theirs: Str, expected: Str) {
  for merged in [merge_sets(original, ours, theirs), merge_keyed(original, ours, theirs)] {
    expect letters_in(merged) == expected
    expect merged.conflicts().is_empty()
  }
}

// A keyed list asks, and a set takes our order.
fn expect_disagreement(original: Str, ours: Str, theirs: Str) {
  var keyed = merge_keyed(original, ours, theirs)
  expect keyed.conflicts().map(conflict => conflict.kind) == [:order]
  keyed.settle("", :ours)
  expect letters_in(keyed) == ours
  expect letters_in(merge_sets(original, ours, theirs)) == ours
}

test "one side's reordering is kept when both added an item in the same place" {
  (original, still, moved, expected) = each(
    ("ab", "abx", "bax", "bax"),
    ("abc", "abxc", "cabx", "cabx"),
    ("abc", "xabc", "xcab", "xcab"),
    ("ab", "abxy", "baxy", "baxy"),
    ("ab", "azbx", "bax", "bazx"),
  )

  expect_order(original, still, moved, expected)
  expect_order(original, moved, still, expected)
}

test "the sides still disagree if they added items in different places or orders" {
  expect_disagreement("abc", "axbc", "bacx")
  expect_disagreement("abc", "abcxy", "bacyx")
}
