test "JSON reads back as it was written" {
  source = each(
    `null`,
    `[true,false,-12.5,"a \"b\"\né",[],{}]`,
    `{"z":1,"a":{"":[null]}}`,
    `9007199254740993000000001`,
    `1e999999999`,
  )

  expect Value.from_json(source).json() == source
}

test "a number keeps its value, but not its spelling" {
  expect Value.from_json(`[2.0,100000000000000000000000,1.50]`).json() == `[2,1e23,1.5]`
}

test "neither the spelling of a number nor the order of fields makes a difference" {
  expect Value.from_json(`{"a": 1.50, "b": -0}`) == Value.from_json(`{"b": 0, "a": 15e-1}`)
  expect Value.from_json(`[1, 2]`) != Value.from_json(`[2, 1]`)
  expect Value.from_json(`{"a": null}`) != Value.from_json(`{}`)
}

test "JSON that can't be kept exactly is refused" {
  source = each(`{"a": 1, "a": 2}`, `1e99999999999999999999`, `1e-99999999999999999999`, `[1,`, "")
  expect Value.from_json(source) fails json.Error { .. }
}

// JavaScript writes these for text that was cut inside an emoji. A Text can't hold one.
test "so is half a surrogate pair, which would make different texts read alike" {
  source = each(`"Ada \ud83d"`, `[{"id": "\ud83e"}]`, `{"\ude00": 1}`)
  expect Value.from_json(source) fails json.Error { .. }
}

test "a half in a comment does no harm, and a caller can choose to lose the others" {
  expect Value.from_json(`/* \ud83d */ 1`, json.Options { allow_comments: true }).json() == "1"
  expect Value.of(json.decode<json.Tree>(`"\ud83d"`)) == Value.from_json(`"\ufffd"`)
}

// Pieces of a JSON string. Only a high half that's right before a low half makes a character.
table Piece | written: Str {
  letter    | "u"
  accent    | `\u00e9`
  zero      | `\u0000`
  unknown   | `\ufffd`
  quote     | `\"`
  backslash | `\\`
  digits    | "ud83d"
  high_half | `\uD83D`
  low_half  | `\ude00`
}

// `json.normalize` gives two texts one spelling just if they have exactly the same value.
test "whatever JSON is read keeps its exact value, and only a lone half is refused" (
  pieces: List<Piece>,
  digits: Int,
  exponent: i16,
) {
  inside = pieces.map(piece => piece.written).join("")
  text = "\"{inside}\""
  source = each(text, "[{digits}e{exponent}, {text}]", "\{{text}: {digits}.50}")
  unpaired = inside.replace(`\uD83D\ude00`, "")
  if unpaired.contains(`\uD83D`) or unpaired.contains(`\ude00`) {
    expect Value.from_json(source) fails json.Error { .. }
  } else {
    expect json.normalize(Value.from_json(source).json()) == json.normalize(source)
  }
}

test "the caller chooses how deep JSON may be" {
  deep = "[".repeat(150) + "]".repeat(150)
  expect Value.from_json(deep) fails json.Error { .. }
  expect Value.from_json(deep, json.Options { max_depth: 150 }).json() == deep
}

data Customer is Json { name: Text, tags: List<Text> }

test "a caller's own type converts to a value and back" {
  customer = Customer { name: "Ada", tags: ["vip"] }
  expect Value.of(customer) == Value.from_json(`{"name": "Ada", "tags": ["vip"]}`)
  expect Value.of(customer).decode<Customer>() == customer
  expect Value.from_json(`{"name": 7}`).decode<Customer>() fails json.Error { .. }
}

data Folder is Json { children: List<Folder> }

fn folders(levels: Int) -> Folder {
  var folder = Folder { children: [] }
  for _ in 1..levels { folder = Folder { children: [folder] } }
  folder
}

test "so does a type that contains itself, unless it's too deep" {
  expect Value.of(folders(2)).json() == `{"children":[{"children":[]}]}`
  options = json.Options { max_depth: 10_000 }
  expect Value.of(folders(200), options).decode<Folder>() == folders(200)
  expect Value.of(folders(200)) fails json.Error { cause: :too_deep, .. }
  expect Value.of(folders(2000), options) fails json.Error { cause: :too_deep, .. }
}

const samples: List<Text> = [
  `null`,
  `0`,
  `1`,
  `1.0`,
  `"1"`,
  `true`,
  `[]`,
  `[null]`,
  `[1, 2]`,
  `[2, 1]`,
  `{}`,
  `{"a": null}`,
  `{"b": null}`,
  `{"a": 1, "b": [{}]}`,
  `{"b": [{}], "a": 1.0}`,
  `{"a": 1, "b": [[]]}`,
]

test "`same` agrees with `==`" {
  (a, b) = (Value.from_json(each(samples)), Value.from_json(each(samples)))
  expect same(a, b) == (a == b)
  expect not same(a, none) and not same(none, b) and same(none, none)
}
