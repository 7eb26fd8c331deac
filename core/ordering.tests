fn letters(original: Str, ours: Str, theirs: Str) -> Orders<Char> {
  Orders {
    original: Set.of(original.char_list()),
    ours: Set.of(ours.char_list()),
    theirs: Set.of(theirs.char_list()),
  }
}

test "one side's moves and both sides' additions are kept" {
  (original, ours, theirs, expected) = each(
    ("abc", "axbc", "abyc", "axbyc"),
    ("ab", "axb", "ayb", "axyb"),
    ("abc", "cab", "axbc", "caxb"),
    ("abc", "xabcy", "cab", "xcaby"),
    ("abc", "cba", "cba", "cba"),
    ("", "xz", "yz", "xyz"),
    ("ab", "b", "a", "ab"),
  )

  orders = letters(original, ours, theirs)
  expect orders.arranged(try orders.lead()) == expected.char_list()
}

test "nobody leads if the sides moved items differently, or added one in different places" {
  expect letters("abc", "bac", "acb").lead() is none
  expect letters("a", "xa", "ax").lead() is none
}

type Item = a | b | c | d | e

test "no item is lost or repeated, and a side that leads keeps its whole order" (
  original: List<Item>,
  ours: List<Item>,
  theirs: List<Item>,
  lead: Version,
) {
  orders = Orders { original: Set.of(original), ours: Set.of(ours), theirs: Set.of(theirs) }
  arranged = orders.arranged(lead)
  expect Set.of(arranged) == Set.of(ours + theirs) and arranged.size == Set.of(arranged).size
  if lead is :ours {
    expect arranged.filter(item => ours.has(item)) == orders.ours.keys()
  }

  if lead is :theirs {
    expect arranged.filter(item => theirs.has(item)) == orders.theirs.keys()
  }
}
