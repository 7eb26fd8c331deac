// Turns letters into a set or a keyed list, and back. No field's name has a letter in it.

import recordmerge { Policy, Value }

pub const by_letter: Policy = :keyed("", ["#"])

pub fn as_set(letters: [Char]) -> Text { "[{letters.map(letter => "\"{letter}\"").join(",")}]" }

pub fn as_keyed(letters: [Char], is_edited: fn() -> Bool) -> Text {
  items = letters.map(letter => "\{\"#\": \"{letter}\", \"+\": {if is_edited() { 1 } else { 0 }}}")
  "[{items.join(",")}]"
}

pub fn letters_in(list: Value) -> List<Char> { list.json().char_list().filter(c => c is 'a'..='z') }
