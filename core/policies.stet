// What the caller knows about the data that its shape doesn't show.

import ./patterns { Pattern }

// Each case begins with the path that it's for.
pub type Policy =
  // The value is taken whole from one side.
  | unit(Text)
  // These fields of the record are taken together from one side.
  | together(Text, List<Text>)
  // The number gets what each side added or took away.
  | tally(Text)
  // The list holds plain values, and gets what each side added or removed.
  | set(Text)

pub table PolicyProblem | reason: Str {
  malformed_path        | "its path is malformed"
  clash                 | "it contradicts an earlier policy for the same place"
  tally_in_unit         | "a tally mixes both sides' changes, so it can't be part of a unit"
}

pub data BadPolicy { path: Text, problem: PolicyProblem }

pub BadPolicy is Shown {
  fn text(self) -> Text { "can't use the policy for '{@path}': {@problem.reason}" }
}

// How a value is merged when both sides have changed it.
pub type Treatment = usual | unit | tally | set

type Effect = treat(Treatment) | tie(List<Text>)

data Rule { pattern: Pattern, effect: Effect }

// The policies for one value and all that's inside it. Their patterns start from that value.
pub type Policies { rules: List<Rule> }

pub fn Policies.of(declared: [Policy]) -> Policies fails BadPolicy {
  var rules = List<Rule>()
  for policy in declared {
    (path, effect) = match policy {
      :unit(path) => (path, Effect.treat(:unit))
      :together(path, names) => (path, Effect.tie(names))
      :tally(path) => (path, Effect.treat(:tally))
      :set(path) => (path, Effect.treat(:set))
    }

    pattern = patterns.parse(path) else fail BadPolicy { path, problem: :malformed_path }
    rule = Rule { pattern, effect }
    if rules.any(earlier => clash(earlier, rule)) { fail BadPolicy { path, problem: :clash } }
    if rules.any(earlier => earlier.holds_tally(rule) or rule.holds_tally(earlier)) {
      fail BadPolicy { path, problem: :tally_in_unit }
    }

    rules.push(rule)
  }

  Policies { rules }
}

// With clashes refused, the order in which policies are declared makes no difference.
fn clash(a: Rule, b: Rule) -> Bool {
  if a.effect == b.effect or not patterns.overlap(a.pattern, b.pattern) { return false }
  match (a.effect, b.effect) {
    (:treat(_), :treat(_)) => true
    (:tie(names), :tie(others)) => names.any(name => others.has(name))
    (:treat(_), :tie(_)) | (:tie(_), :treat(_)) => false
  }
}

// Whether this rule makes a unit that the other rule's tally would be part of.
fn Rule.holds_tally(self, other: Rule) -> Bool {
  if other.effect is not :treat(:tally) { return false }
  match @effect {
    :treat(treatment) => treatment is :unit and patterns.encloses(@pattern, other.pattern)
    :tie(names) => names.any(name => patterns.encloses(@pattern + [:field(name)], other.pattern))
  }
}

internal fn Policies.treatment(self) -> Treatment {
  for rule in @rules {
    if rule.pattern.is_empty() and rule.effect is :treat(treatment) { return treatment }
  }

  :usual
}

// Returns the fields that travel with this one, itself included, or none if it travels alone.
internal fn Policies.tied_with(self, name: Str) -> List<Text>? {
  for rule in @rules {
    if rule.pattern.is_empty() and rule.effect is :tie(names) and names.has(name) { return names }
  }

  none
}

internal fn Policies.for_field(self, name: Str) -> Policies {
  applicable = @rules.filter_map(rule => {
    if (try rule.pattern.first()).matches_field(name) { rule.one_level_down() } else { none }
  })

  Policies { rules: applicable }
}

fn Rule.one_level_down(self) -> Rule { Rule { pattern: copy @pattern[1..], effect: @effect } }
