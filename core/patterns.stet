// The paths that policies are declared for, such as `stock.*.count` or `phones[].calls`.

import json
import scan
import ./locations { Step }

pub type Segment = field(Text) | any_field | any_item

// The empty pattern is the root's.
pub type Pattern = List<Segment>

pub fn parse(path: Str) -> Pattern? {
  var input = scan.new(path), pattern = Pattern()
  while not input.is_at_end() {
    if input.eat("[]") {
      pattern.push(:any_item)
      continue
    }

    if not pattern.is_empty() and not input.eat(".") { return none }
    pattern.push(if input.eat("*") { :any_field } else { :field(try parse_name(edit input)) })
  }

  pattern
}

fn parse_name(edit input: scan.Scanner) -> Text? {
  start = input.offset()
  if not input.eat(`"`) {
    name = input.eat_chars_while(c => locations.needs_no_quotes(c))
    return if name.is_empty() { none } else { name }
  }

  while not input.eat(`"`) {
    _ = input.eat(`\`)  // An escaped quote doesn't end the name.
    _ = try input.next()
  }

  // No field has half a surrogate pair in its name, and `unquote` would make it U+FFFD.
  quoted = input.text_since(start)
  if json.has_lone_surrogate(quoted) { none } else { json.unquote(quoted) }
}

// Returns the one place that the pattern matches, or none if it has a `*` or a `[]`.
pub fn only_place(pattern: [Segment]) -> List<Step>? {
  var place = List<Step>()
  for segment in pattern {
    :field(name) = segment else return none
    place.push(:field(name))
  }

  place
}

// What a pattern means: it has one segment for each step from the root to the place.
pub spec fn matches(pattern: [Segment], place: [Step]) -> Bool {
  pattern.size == place.size and every at in 0..pattern.size { allows(pattern[at], place[at]) }
}

pub spec fn allows(segment: Segment, step: Step) -> Bool {
  match segment {
    :field(name) => step is :field(actual) and actual == name
    :any_field => step is :field(_)
    :any_item => step is :item(_)
  }
}

// Whether some step is allowed by both.
pub spec fn share_a_step(a: Segment, b: Segment) -> Bool {
  a == b or (a is :any_field and b is :field(_)) or (a is :field(_) and b is :any_field)
}

pub spec fn share_a_place(a: [Segment], b: [Segment]) -> Bool {
  a.size == b.size and every at in 0..a.size { share_a_step(a[at], b[at]) }
}

pub fn Segment.matches_field(self, name: Str) -> Bool {
  match self {
    :field(own_name) => own_name == name
    :any_field => true
    :any_item => false
  }
}

// Whether some place matches both patterns.
pub fn overlap(a: [Segment], b: [Segment]) -> Bool {
  claim result == share_a_place(a, b)

  a.size == b.size and encloses(a, b)
}

// Whether some place that matches `inner` is at or inside one that matches `outer`.
pub fn encloses(outer: [Segment], inner: [Segment]) -> Bool {
  claim result
    == (outer.size <= inner.size
      and every at in 0..outer.size { share_a_step(outer[at], inner[at]) })

  if outer.size > inner.size { return false }
  for at, segment in outer {
    is_shared = match inner[at] {
      :field(name) => segment.matches_field(name)
      :any_field => segment is not :any_item
      :any_item => segment is :any_item
    }

    if not is_shared { return false }
  }

  true
}

// Whether every place that matches `inner` is at or inside one that matches `outer`.
pub fn always_encloses(outer: [Segment], inner: [Segment]) -> Bool {
  if outer.size > inner.size { return false }
  for at, segment in outer {
    if segment != inner[at] and not (segment is :any_field and inner[at] is :field(_)) {
      return false
    }
  }

  true
}
