test "a pattern is names and stars, joined by dots" {
  expect parse("") == []
  expect parse(`a b.*."c.\"d"."*"`) == [:field("a b"), :any_field, :field(`c."d`), :field("*")]
}

test "brackets stand for a list's items, which a star doesn't match" {
  expect parse("[].a[]") == [:any_item, :field("a"), :any_item]
  expect parse(each("a.[]", "a[]b", "a[0]")) is none
  expect not overlap(try parse("a[]"), try parse("a.*"))
    and not overlap(try parse("a.*"), try parse("a[]"))
}

test "a malformed pattern is refused" {
  expect parse(each(".", "a.", ".a", "a..b", "a*", "**", "a,b", `"a`, `"a\"`, `"a"b`, `"\q"`))
    is none
}

test "so is a name with half a surrogate pair, which would match some other field" {
  expect parse(`a."\ud83d"`) is none
  expect parse(`"\ud83d\ude00"`) == [:field("😀")]
}

test "any fields' path can be used as their pattern" (names: List<Text>) {
  path = locations.path_of(names.map(name => locations.Step.field(name)))
  expect parse(path) == names.map(name => Segment.field(name))
}

test "patterns overlap if one place matches both" {
  expect overlap(try parse("*.b"), try parse("a.*"))
  expect not overlap(try parse("*.b"), try parse("a.c"))
  expect not overlap(try parse("a"), try parse("a.b"))
  expect encloses(try parse("a"), try parse("*.b"))
    and not encloses(try parse("a.b"), try parse("a"))
}
