fn letters(original: Str, ours: Str, theirs: Str) -> Orders<Char> {
  (before, our_items, their_items) = (original.char_list(), ours.char_list(), theirs.char_list())
  Orders.of(Set.of(before), Set.of(our_items), Set.of(their_items), _ => false)
}

test "one side's moves and both sides' additions are kept" {
  (original, ours, theirs, expected) = each(
    ("abc", "axbc", "abyc", "axbyc"),
    ("ab", "axb", "ayb", "axyb"),
    ("abc", "cab", "axbc", "caxb"),
    ("abc", "xabcy", "cab", "xcaby"),
    ("abc", "cba", "cba", "cba"),
    ("", "xz", "yz", "xyz"),
    ("ab", "b", "a", "ab"),
  )

  orders = letters(original, ours, theirs)
  expect orders.arranged(try orders.lead()) == expected.char_list()
}

test "nobody leads if the sides moved items differently, or added one in different places" {
  expect letters("abc", "bac", "acb").lead() is none
  expect letters("a", "xa", "ax").lead() is none
}

type Item = a | b | c | d | e

test "no item is lost or repeated, and a side that leads keeps its whole order" (
  original: List<Item>,
  ours: List<Item>,
  theirs: List<Item>,
  lead: Version,
) {
  orders = Orders.of(Set.of(original), Set.of(ours), Set.of(theirs), _ => false)
  arranged = orders.arranged(lead)
  expect Set.of(arranged) == Set.of(ours + theirs) and arranged.size == Set.of(arranged).size
  if lead is :ours {
    expect arranged.filter(item => ours.has(item)) == orders.ours.keys()
  }

  if lead is :theirs {
    expect arranged.filter(item => theirs.has(item)) == orders.theirs.keys()
  }
}

// Each order of some of these letters.
fn arrangements(pool: Str) -> List<Text> {
  var all: List<Text> = [""]
  for letter in pool.chars {
    all.append(arrangements(pool.replace("{letter}", "")).map(rest => "{letter}{rest}"))
  }

  all
}

test "an added item stays after the one that it followed, or at the start or the end" {
  chosen = each(Version.all)
  for ours in arrangements("abcx") {
    for theirs in arrangements("abcy") {
      orders = letters("abc", ours, theirs)
      arranged = orders.arranged(orders.lead() else chosen)
      shared = arranged.filter(item => orders.ours.has(item) and orders.theirs.has(item))
      for (side, added) in [(ours, Char('x')), (theirs, Char('y'))] {
        items = side.char_list()
        at = items.find(added) else continue
        followed = items[..at].filter(item => shared.has(item))
        follows = arranged[..try arranged.find(added)].filter(item => shared.has(item))
        if at == items.size - 1 {
          expect follows == shared
        } else {
          expect follows.last() == followed.last()
        }
      }
    }
  }
}
