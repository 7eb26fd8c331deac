// What the caller knows about the data that its shape doesn't show.

import ./identities { Keying }
import ./locations { Step }
import ./patterns { Pattern, Segment }

// Each case begins with the path that it's for. A field's name is written as it is in a path.
pub type Policy =
  // The value is taken whole from one side.
  | unit(Text)
  // These fields of the record are taken together from one side.
  | together(Text, List<Text>)
  // The number gets what each side added or took away.
  | tally(Text)
  // The list holds plain values, and gets what each side added or removed.
  | set(Text)
  // The list holds records, which are matched up by these fields.
  | keyed(Text, List<Text>)
  // The list is keyed by this field, which holds a whole number. New items are never matched up.
  | numbered(Text, Text)
  // The value is an id from the numbered list at the second path, or a list of such ids.
  | refers(Text, Text)
  // The value is a stamp, and gets the later of the two sides' numbers or texts.
  | latest(Text)

pub table PolicyProblem | reason: Str {
  malformed_path        | "its path is malformed"
  clash                 | "it contradicts an earlier policy for the same place"
  tally_in_unit         | "a tally mixes both sides' changes, so it can't be part of a unit"
  no_key                | "a keyed list needs at least one key field"
  not_keyed             | "it's for the items of a list that isn't keyed"
  not_a_record          | "it's for the fields of a list, tally or stamp. A keyed list's items need []"
  not_numbered          | "it has to refer to a numbered list's own path, with no * or []"
}

// If a name or a second path is malformed, `path` ends with it, as in `orders(customer.id)`.
pub data BadPolicy { path: Text, problem: PolicyProblem }

pub BadPolicy is Shown {
  fn text(self) -> Text { "can't use the policy for '{@path}': {@problem.reason}" }
}

// How a value is merged when both sides have changed it.
pub type Treatment = usual | unit | tally | set | keyed(Keying) | latest

type Effect = treat(Treatment) | tie(List<Text>) | refer(List<Step>)

data Rule { pattern: Pattern, effect: Effect }

// The policies for one value and all that's inside it. Their patterns start from that value.
// If it's an item of a keyed list, its key fields are exempt from them, so it keeps its identity.
pub type Policies {
  rules: List<Rule>,
  key_fields: List<Text> = [],
  // The value is in an item that may be an old one under a new key, so its original is unknown.
  internal readonly may_be_renamed: Bool = false,
}
  claim agree(@rules)

// No place has two treatments, and no field is in two different units. A reference is to one list,
// and isn't a tally, a keyed list or a stamp.
spec fn agree(rules: [Rule]) -> Bool {
  every a in rules {
    every b in rules { not contradict(a, b) }
  }
}

spec fn contradict(a: Rule, b: Rule) -> Bool {
  a.effect != b.effect and patterns.share_a_place(a.pattern, b.pattern) and match a.effect {
    :treat(:tally | :keyed(_) | :latest) => b.effect is (:treat(_) | :refer(_))
    :treat(_) => b.effect is :treat(_)
    :refer(_) => b.effect is (:refer(_) | :treat(:tally | :keyed(_) | :latest))
    :tie(names) => b.effect is :tie(others) and any name in names { others.has(name) }
  }
}

// No tally is inside a unit, where one side's count would be lost.
spec fn keep_tallies_apart(rules: [Rule]) -> Bool {
  every outer in rules {
    every inner in rules {
      not (inner.effect is :treat(:tally) and is_in_unit(inner.pattern, outer))
    }
  }
}

spec fn is_in_unit(pattern: [Segment], rule: Rule) -> Bool {
  depth = rule.pattern.size
  depth <= pattern.size
    and patterns.share_a_place(rule.pattern, pattern[..depth])
    and match rule.effect {
      :refer(_) => false
      :treat(treatment) => treatment is :unit
      :tie(names) => depth < pattern.size
        and any name in names { pattern[depth].matches_field(name) }
    }
}

// Whether there's a policy with this effect for the place. The lookups' claims are in these terms.
spec fn Policies.declares(self, effect: Effect, place: [Step]) -> Bool {
  any rule in @rules {
    rule.effect == effect and patterns.matches(rule.pattern, place)
  }
}

internal spec fn Policies.is_key(self, name: Str) -> Bool { @key_fields.has(name) }

// These declare for each place just what `outer` declares for it, one step further down.
spec fn Policies.is_below(self, outer: Policies, step: Step) -> Bool {
  every effect: Effect {
    every place: List<Step> {
      @declares(effect, place) == outer.declares(effect, [step] + place)
    }
  }
}

spec fn Rule.stands_for(self, policy: Policy) -> Bool {
  patterns.parse(policy.path()) == some(@pattern) and match policy {
    :unit(_) => @effect is :treat(:unit)
    :together(_, names) => @effect is :tie(tied) and spell(names, tied)
    :tally(_) => @effect is :treat(:tally)
    :set(_) => @effect is :treat(:set)
    :latest(_) => @effect is :treat(:latest)
    :keyed(_, keys) => @effect is :treat(:keyed(:by_fields(own))) and spell(keys, own)
    :numbered(_, key) => @effect is :treat(:keyed(:by_number(own))) and spell([key], [own])
    :refers(_, list) => @effect is :refer(place)
      and patterns.parse(list) is some(target)
      and patterns.only_place(target) == some(place)
  }
}

// Read as a path, each name that was written is just that one field.
spec fn spell(written: [Text], names: [Text]) -> Bool {
  written.size == names.size and every at, name in names {
    patterns.parse(written[at]) is some([:field(own)]) and own == name
  }
}

pub fn Policies.of(declared: [Policy]) -> Policies fails BadPolicy {
  // Each policy is kept, with the effect that it asks for, and there are no others.
  claim if succeeds {
    result.key_fields.is_empty()
      and result.rules.size == declared.size
      and every at, policy in declared { result.rules[at].stands_for(policy) }
  }

  claim if succeeds {
    keep_tallies_apart(result.rules) and not result.may_be_renamed
  }

  var rules = List<Rule>()
  for policy in declared {
    path = policy.path()
    effect: Effect = match policy {
      :unit(_) => :treat(:unit)
      :together(_, names) => :tie(parse_names(names, path))
      :tally(_) => :treat(:tally)
      :set(_) => :treat(:set)
      :latest(_) => :treat(:latest)
      :keyed(_, []) => fail BadPolicy { path, problem: :no_key }
      :keyed(_, keys) => :treat(:keyed(:by_fields(parse_names(keys, path))))
      :numbered(_, key) => :treat(:keyed(:by_number(parse_names([key], path)[0])))
      :refers(_, list) => :refer(parse_place(list, path))
    }

    pattern = patterns.parse(path) else fail BadPolicy { path, problem: :malformed_path }
    rule = Rule { pattern, effect }
    if rules.any(earlier => clash(earlier, rule)) { fail BadPolicy { path, problem: :clash } }
    if rules.any(earlier => earlier.holds_tally(rule) or rule.holds_tally(earlier)) {
      fail BadPolicy { path, problem: :tally_in_unit }
    }

    rules.push(rule)
  }

  if rules.find_where(rule => rule.effect is :refer(list) and not is_numbered(list, rules))
      is some(at) {
    fail BadPolicy { path: declared[at].path(), problem: :not_numbered }
  }

  if rules.find_where(rule => not can_reach(rule.pattern, rules)) is some(at) {
    fail BadPolicy { path: declared[at].path(), problem: :not_keyed }
  }

  if rules.find_where(rule => rules.any(outer => outer.shuts_out(rule))) is some(at) {
    fail BadPolicy { path: declared[at].path(), problem: :not_a_record }
  }

  Policies { rules }
}

// A name such as `billing.country` is refused, since as one field it would silently match nothing.
fn parse_names(written: [Text], path: Str) -> List<Text> fails BadPolicy {
  claim if succeeds { spell(written, result) }

  written.map(text => {
    some([:field(name)]) = patterns.parse(text)
      else fail BadPolicy { path: "{path}({text})", problem: :malformed_path }
    name
  })
}

// An id doesn't say which list it's from, so a reference has to name just one.
fn parse_place(written: Str, path: Str) -> List<Step> fails BadPolicy {
  pattern = patterns.parse(written)
    else fail BadPolicy { path: "{path}({written})", problem: :malformed_path }
  patterns.only_place(pattern) else fail BadPolicy { path, problem: :not_numbered }
}

fn is_numbered(place: List<Step>, rules: [Rule]) -> Bool {
  rules.any(rule => rule.numbers_a_list() and patterns.only_place(rule.pattern) == place)
}

fn Rule.numbers_a_list(self) -> Bool { @effect is :treat(:keyed(:by_number(_))) }

fn Policy.path(self) -> Str {
  match self {
    :unit(path) | :together(path, _) | :tally(path) | :set(path) | :keyed(path, _) => path
    :numbered(path, _) | :refers(path, _) | :latest(path) => path
  }
}

// A list that isn't keyed is merged whole, so a policy for its items would silently do nothing.
fn can_reach(pattern: Pattern, rules: [Rule]) -> Bool {
  for at, segment in pattern {
    if segment is not :any_item { continue }
    is_keyed = rules.any(rule => {
      rule.effect is :treat(:keyed(_)) and patterns.overlap(rule.pattern, pattern[..at])
    })

    if not is_keyed { return false }
  }

  true
}

// Whether this rule says that there's a list or a plain value wherever the other needs a record.
// The other would silently do nothing, as `homes.address` would in place of `homes[].address`.
fn Rule.shuts_out(self, other: Rule) -> Bool {
  if @effect is not :treat(:keyed(_) | :set | :tally | :latest) { return false }
  needs_record = match other.pattern.get(@pattern.size) {
    some(next) => next is not :any_item
    none => other.effect is :tie(_)
  }

  needs_record and patterns.always_encloses(@pattern, other.pattern)
}

// With clashes refused, the order in which policies are declared makes no difference.
fn clash(a: Rule, b: Rule) -> Bool {
  claim result == contradict(a, b) and result == contradict(b, a)

  if a.effect == b.effect or not patterns.overlap(a.pattern, b.pattern) { return false }
  match (a.effect, b.effect) {
    (:treat(_), :treat(_)) | (:refer(_), :refer(_)) => true
    (:treat(treatment), :refer(_)) | (:refer(_), :treat(treatment)) =>
      treatment is (:tally | :keyed(_) | :latest)
    (:tie(names), :tie(others)) => names.any(name => others.has(name))
    (:treat(_) | :refer(_), :tie(_)) | (:tie(_), :treat(_) | :refer(_)) => false
  }
}

// Whether this rule makes a unit that the other rule's tally would be part of.
fn Rule.holds_tally(self, other: Rule) -> Bool {
  claim result == (other.effect is :treat(:tally) and is_in_unit(other.pattern, self))

  if other.effect is not :treat(:tally) { return false }
  match @effect {
    :refer(_) => false
    :treat(treatment) => treatment is :unit and patterns.encloses(@pattern, other.pattern)
    :tie(names) =>
      names.any(name => patterns.encloses(copy @pattern + [:field(name)], other.pattern))
  }
}

internal fn Policies.treatment(self) -> Treatment {
  claim result is :usual or @declares(:treat(result), [])
  claim every treatment: Treatment {
    if @declares(:treat(treatment), []) { result == treatment }
  }

  for rule in @rules {
    if rule.pattern.is_empty() and rule.effect is :treat(treatment) { return treatment }
  }

  :usual
}

// Whether one is declared for this value or any inside it.
internal fn Policies.has_numbered_list(self) -> Bool { @rules.any(rule => rule.numbers_a_list()) }

internal fn Policies.has_reference(self) -> Bool { @rules.any(rule => rule.effect is :refer(_)) }

internal fn Policies.has_stamp(self) -> Bool { @rules.any(rule => rule.effect is :treat(:latest)) }

// If this value is a reference, returns the steps from the root to its list.
internal fn Policies.referred_list(self) -> List<Step>? {
  claim if result is some(list) { @declares(:refer(list), []) }

  for rule in @rules {
    if rule.pattern.is_empty() and rule.effect is :refer(list) { return list }
  }

  none
}

// Returns the fields that travel with this one, itself included, or none if it travels alone.
internal fn Policies.tied_with(self, name: Str) -> List<Text>? {
  claim if @is_key(name) { result is none }
  claim if result is some(tied) { tied.has(name) }
  claim result is none or any names: List<Text> { @declares(:tie(names), []) and names.has(name) }
  claim every names: List<Text> {
    if @declares(:tie(names), []) and names.has(name) and not @is_key(name) {
      result is some(tied) and tied == names.filter(other => not @key_fields.has(other))
    }
  }

  if @key_fields.has(name) { return none }
  for rule in @rules {
    if rule.pattern.is_empty() and rule.effect is :tie(names) and names.has(name) {
      return names.filter(other => not @key_fields.has(other))
    }
  }

  none
}

// Each field of a unit finds the same unit.
internal proof fn ties_are_mutual(policies: Policies, name: Text, other: Text) {
  claim if policies.tied_with(name) is some(names) and names.has(other) {
    policies.tied_with(other) == some(names)
  }
}

internal fn Policies.for_field(self, name: Str) -> Policies {
  claim result.key_fields.is_empty() and result.may_be_renamed == @may_be_renamed
  claim every step: Step {
    if step is :field(own) and own == name {
      if @is_key(name) { result.rules.is_empty() } else { result.is_below(self, step) }
    }
  }

  if @key_fields.has(name) {
    return Policies { rules: [], may_be_renamed: @may_be_renamed }
  }

  applicable = @rules.filter_map(rule => {
    if (try rule.pattern.first()).matches_field(name) { rule.one_level_down() } else { none }
  })

  Policies { rules: applicable, may_be_renamed: @may_be_renamed }
}

// The policies for merging each item of a keyed list. No policy reaches its key fields.
internal fn Policies.for_merging_items(self, keys: [Text]) -> Policies { @for_items(keys) }

// The policies for finding the ids and references in each item. A key can be a reference, so only
// a numbered item's own id is exempt from these.
internal fn Policies.for_renumbering_items(self, keying: Keying) -> Policies {
  claim every name: Text {
    result.is_key(name) == (keying is :by_number(own) and own == name)
  }

  if keying is :by_number(name) { @for_items([name]) } else { @for_items([]) }
}

fn Policies.for_items(self, exempt: [Text]) -> Policies {
  claim result.key_fields == exempt and result.may_be_renamed == @may_be_renamed
  claim every step: Step {
    if step is :item(_) { result.is_below(self, step) }
  }

  applicable = @rules.filter(rule => rule.pattern.first() is some(:any_item))
  Policies {
    rules: applicable.map(rule => rule.one_level_down()),
    key_fields: copy exempt,
    may_be_renamed: @may_be_renamed,
  }
}

// The same policies, for an item that may be an old one under a new key.
internal fn Policies.for_renamed(self) -> Policies {
  claim result.may_be_renamed
    and identical(result.rules, @rules)
    and result.key_fields == @key_fields

  Policies { ..self, may_be_renamed: true }
}

fn Rule.one_level_down(self) -> Rule { Rule { pattern: copy @pattern[1..], effect: @effect } }
