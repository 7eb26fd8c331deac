import recordmerge { BadPolicy, CannotSettle, Merge, Policies, Policy }
import ./helpers/merging { expect_refusal, merge_json, open_paths, value }

const oslo = `{"home": {"street": "A", "city": "Oslo"}, "name": "Ada"}`
const new_street = `{"home": {"street": "B", "city": "Oslo"}, "name": "Ada"}`
const new_city = `{"home": {"street": "A", "city": "Rome"}, "name": "Ada L"}`

test "a unit that both sides changed is one conflict, even if they changed different fields" {
  var merged = merge_json(oslo, new_street, new_city, [:unit(each("home", "*"))])
  expect open_paths(merged) == ["home"]
  merged.settle("home", :ours)
  expect merged.finish() == value(`{"home": {"street": "B", "city": "Oslo"}, "name": "Ada L"}`)
}

test "a unit that one side changed, or both alike, is taken" {
  merged = merge_json(
    oslo,
    each(oslo, `{"home": {"street": "A", "city": "Rome"}, "name": "Ada"}`),
    new_city,
    [:unit("home")],
  )
  expect merged.finish() == value(new_city)
}

test "a unit that both sides added isn't mixed" {
  merged = merge_json(`{}`, `{"home": {"street": "A"}}`, `{"home": {"city": "B"}}`, [:unit("home")])
  expect open_paths(merged) == ["home"] and merged.draft() == value(`{}`)
}

fn plan_conflict() -> Merge {
  merge_json(
    `{"plan": "s", "price": 5, "note": ""}`,
    `{"plan": "m", "note": ""}`,
    `{"plan": "s", "price": 4, "note": "hi"}`,
    [:together("", ["plan", "price"])],
  )
}

test "fields that travel together conflict as one, and the rest of their record is merged" {
  var merged = plan_conflict()
  expect "{merged.conflicts()[0]}"
    == `(plan,price): was {"plan":"s","price":5}, ours is {"plan":"m"}, theirs is {"plan":"s","price":4}`
  expect merged.draft() == value(`{"plan": "s", "price": 5, "note": "hi"}`)
  merged.settle("(plan,price)", :ours)
  expect merged.finish() == value(`{"plan": "m", "note": "hi"}`)
}

test "they can't be settled one by one, or with a value that reaches other fields" {
  var merged = plan_conflict()
  expect merged.settle("price", :theirs) fails CannotSettle { refusal: :no_such_conflict, .. }
  stray = value(each(`{"plan": "l", "note": "x"}`, `7`))
  expect merged.settle("(plan,price)", :value(stray)) fails CannotSettle {
    refusal: :not_these_fields,
    ..,
  }

  merged.settle("(plan,price)", :value(value(`{"plan": "l", "price": 9}`)))
  expect merged.finish() == value(`{"plan": "l", "price": 9, "note": "hi"}`)
}

test "settling them with an empty record leaves none of them" {
  var merged = plan_conflict()
  merged.settle("(plan,price)", :value(value(`{}`)))
  expect merged.finish() == value(`{"note": "hi"}`)
}

test "adding one of them conflicts with deleting another" {
  merged = merge_json(`{"a": 1}`, `{}`, `{"a": 1, "b": 2}`, [:together("", ["a", "b"])])
  expect open_paths(merged) == ["(a,b)"] and merged.draft() == value(`{"a": 1}`)
}

test "a malformed path, or a field in two units, is refused" {
  expect Policies.of([:unit("a..b")]) fails BadPolicy { path: "a..b", problem: :malformed_path }
  expect Policies.of([:together("*", ["a", "b"]), :together("x", ["b", "c"])]) fails BadPolicy {
    path: "x",
    problem: :clash,
  }

  _ = Policies.of([
    :together("x", ["a", "b"]),
    :together("y", ["b", "c"]),
    :together("x", ["c", "d"]),
  ])
}

test "a group can be given twice, but only with its names in the same order" {
  group = Policy.together("", ["a", "b"])
  expect_refusal([group, :together("", ["b", "a"])], :clash)
  _ = Policies.of([group, group])
}

test "a name that looks like a path is refused, and the message shows it" {
  (policy, name) = each(
    (Policy.together("", ["billing.country", "tax_id"]), "billing.country"),
    (Policy.together("", ["*"]), "*"),
    (Policy.together("", ["plan,price"]), "plan,price"),
    (Policy.keyed("orders", ["customer.id"]), "customer.id"),
  )

  expect Policies.of([policy]) fails BadPolicy { problem: :malformed_path, .. }
  _ = Policies.of([policy]) catch BadPolicy(refused) { expect "{refused}".contains(name) }
}

test "the refusal has the policy's path too" {
  expect Policies.of([:keyed("orders", ["id", "customer.id"])]) fails BadPolicy {
    path: "orders(customer.id)",
    problem: :malformed_path,
  }
}

test "a name is the same field with quotes and without" {
  _ = Policies.of([:keyed("a", ["id"]), :keyed("a", [`"id"`])])
  expect Policies.of([:together("", ["a", "b"]), :together("", [`"b"`, "c"])]) fails BadPolicy {
    problem: :clash,
    ..,
  }

  expect Policies.of([:together("", [`"a.b"`, "c"]), :tally(`"a.b"`)]) fails BadPolicy {
    problem: :tally_in_unit,
    ..,
  }
}

test "a name in quotes is one field" {
  merged = merge_json(`{"a.b": 1, "c": 1}`, `{"a.b": 2, "c": 1}`, `{"a.b": 1, "c": 2}`, [
    :together("", [`"a.b"`, "c"]),
  ])

  expect open_paths(merged) == [`("a.b",c)`]
}
