import decimal { Unbounded }
import ./identities { KeyField }
import ./values { Scalar }

// Names and keys that look like pieces of a path.
const names: List<Text> = ["a", "b", "", "a.b", "a,b", "(a)", "(a,b)", "[a=1]", `"a"`, `a"."b`, `\`]

fn all_steps() -> List<Step> {
  keys: List<Scalar> = [
    :number(Unbounded.of_int(1)),
    :number(Unbounded.of_int(10)),
    :text("1"),
    :bool(true),
    :text("true"),
    :text("1,b=1"),
    :text(`1"]."b`),
  ]

  var steps = List<Step>()
  for name in names {
    steps.append([:field(name), :fields([name]), :fields([name, "b"])])
    for value in keys {
      key = KeyField { name, value }
      steps.append([:item([key]), :item([key, KeyField { name: "b", value }])])
    }
  }

  steps
}

// `merge` panics if two conflicts have one path.
test "no two places have the same path" {
  steps = all_steps()
  var paths = Set.of([path_of([])])
  for first in steps {
    expect paths.add(path_of([first]))
    for second in steps { expect paths.add(path_of([first, second])) }
  }
}
