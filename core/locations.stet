// Where a value is in a tree, and how that's written as a path.

import json
import ./identities { Identity, has_identity }
import ./values { Value }

pub type Step =
  | field(Text)
  // Several fields of a record that travel together. It's always the last step.
  | fields(List<Text>)
  // An item of a keyed list.
  | item(Identity)

pub spec fn Step.covers(self, name: Str) -> Bool {
  match self {
    :field(own) => own == name
    :fields(names) => names.has(name)
    :item(_) => false
  }
}

// Whether a value can be put at this step without reaching any other place.
pub spec fn Step.admits(self, version: Value?) -> Bool {
  value = version else return true
  match self {
    :field(_) => true
    :fields(names) => value is :record(fields) and every name, _ in fields { names.has(name) }
    :item(identity) => has_identity(value, identity)
      and every key in identity { key.value is not :null }
  }
}

// A name with any other character is written in quotes, so that no two places have the same path.
pub fn needs_no_quotes(c: Char) -> Bool {
  c >= ' ' and c is not ('.' | ',' | '*' | '=' | '"' | '[' | ']' | '(' | ')')
}

// The root's path is empty.
pub fn path_of(steps: [Step]) -> Text {
  var path = ""
  for step in steps {
    if not path.is_empty() and step is not :item(_) { path.push('.') }
    match step {
      :field(name) => path.add(written_name(name))
      :fields(names) => path.add("({names.map(name => written_name(name)).join(",")})")
      :item(identity) => {
        keys = identity.map(key => "{written_name(key.name)}={key.value.value()}")
        path.add("[{keys.join(",")}]")
      }
    }
  }

  path
}

fn written_name(name: Str) -> Text {
  is_bare = not name.is_empty() and name.chars.all(c => needs_no_quotes(c))
  if is_bare { name } else { json.quote(name) }
}

expect path_of([]) == ""
expect path_of([:field("home"), :field("straße 2")]) == "home.straße 2"
expect path_of([:field("a.b"), :field(""), :field("*")]) == `"a.b".""."*"`
expect path_of([:field("home"), :fields(["street", "a,b"])]) == `home.(street,"a,b")`
