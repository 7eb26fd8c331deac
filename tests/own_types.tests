// Merges values of a caller's own types, which go in by `Value.of`.

import format
import json { Json }
import recordmerge { Policies, Policy, Value, merge }
import time
import ./helpers/merging { merge_json, open_paths, value }

fn merge_typed<T: Json + Owned>(original: T, ours: T, theirs: T, declared: [Policy]) -> T {
  merged = merge(Value.of(original), Value.of(ours), Value.of(theirs), Policies.of(declared))
  merged.finish().decode<T>()
}

data Account is Json { credits: Int = 10 }

data TerseAccount { credits: Int = 10 }
TerseAccount is Json { omits_defaults = true }

data Stock { count: Int = 0 }
Stock is Json { omits_defaults = true }

data Phone { id: Int, tel: Text }
data PhoneBook { phones: List<Phone>, main: Int = 1 }
PhoneBook is Json { omits_defaults = true }

data Customer is Json { account: TerseAccount }

fn expect_refused<T: Json>(typed: T, field: Str) {
  expect Value.of(typed) fails json.Error { .. }
  _ = Value.of(typed) catch e {
    expect "{e}".contains("omits_defaults") and "{e}".contains(field)
  }
}

test "a type that leaves out its defaults is refused, and the message says why" {
  expect_refused(TerseAccount { credits: each(10, 9) }, "credits")
  expect_refused(Customer { account: TerseAccount {} }, "TerseAccount")
  expect_refused(Stock { count: each(1, 0) }, "count")
  expect_refused(PhoneBook { phones: [Phone { id: 1, tel: "b" }] }, "main")
}

test "a tally's default counts, unless it's really missing from the JSON" {
  tally = Policy.tally("credits")
  expect merge_typed(Account {}, Account { credits: 9 }, Account { credits: 8 }, [tally]).credits
    == 7
  expect merge_json(`{}`, `{"credits":9}`, `{"credits":8}`, [tally]).finish()
    == value(`{"credits":17}`)
}

// Each way that one type can be written inside another.
data InField<T> { inner: T }
InField<T: Json> is Json

data InItems<T> { inner: List<Map<Text, (Bool, T?)>> }
InItems<T: Json> is Json

data Flattened<T> { inner: format.Flat<T> }
Flattened<T: Json> is Json

type InCase<T> = closed | open(T)
InCase<T: Json> is Json

type InChain<T> = last(T) | link(Box<InChain<T>>)
InChain<T: Json> is Json

type Wallet { credits: Int }
Wallet is Json

Wallet is StandIn {
  fn stand_in(self) -> TerseAccount { TerseAccount { credits: @credits } }
  fn from_stand_in(take account: TerseAccount) -> Wallet? { Wallet { credits: account.credits } }
}

// Whether the value has the credits somewhere in it. Returns none if its type is refused.
fn has_credits<T: Json>(typed: T, credits: Int) -> Bool? {
  converted = Value.of(typed) catch json.Error(_) { return none }
  converted.json().contains("\"credits\":{credits}}")
}

fn has_credits_in_each_place<T: Json + Owned + Copy>(account: T, credits: Int) -> List<Bool?> {
  [
    has_credits(account, credits),
    has_credits(InField { inner: account }, credits),
    has_credits(InItems<T> { inner: [Map.of_pairs([("a", (true, some(account)))])] }, credits),
    has_credits(Flattened { inner: format.Flat(account) }, credits),
    has_credits(InCase.open(account), credits),
    has_credits(InChain.link(Box.of(InChain.last(account))), credits),
  ]
}

test "wherever a type is, its fields are all kept or it's refused, and a plain one is never refused" {
  credits = each(0..=20)
  expect has_credits_in_each_place(Account { credits }, credits).all(kept => kept == true)
  expect not has_credits_in_each_place(TerseAccount { credits }, credits).has(false)
  expect has_credits(Wallet { credits }, credits) != false
}

// Its option has nothing to leave out, since a none is left out anyway.
data Remark { text: Text, author: Text? = none }
Remark is Json { omits_defaults = true }

// The version before is only ever read.
data NewAccount { credits: Int = 10 }

NewAccount is Json {
  is_saved = true
  version = 2
  fn upgrade(take old: TerseAccount) -> NewAccount { NewAccount { credits: old.credits } }
}

test "the option alone doesn't get a type refused, if nothing that's written is affected" {
  expect Value.of(Remark { text: "" }) == value(`{"text":""}`)
  expect Value.of(NewAccount {}).decode<NewAccount>() == NewAccount {}
}

data Stamped<T> { at: T }
Stamped<T: Json> is Json

fn merge_stamps<T: Json + Owned + Copy>(original: T, ours: T, theirs: T) -> T {
  saves = [original, ours, theirs].map(at => Stamped<T> { at })
  merge_typed(saves[0], saves[1], saves[2], [:latest("at")]).at
}

test "a Timestamp is written with varying decimals, so the earlier can win" {
  times = ["00", "05", "05.5"].map(
    seconds => json.decode<time.Timestamp>("\"2027-01-01T08:00:{seconds}Z\"")
  )

  expect merge_stamps(times[0], times[1], times[2]) == times[1]
}

test "an i128 is written as text, so 9 is a later stamp than 10, and a tally is a misfit" {
  expect merge_stamps(i128(1), i128(9), i128(10)) == 9

  counts = [1, 9, 10].map(count => Value.of(i128(count)))
  merged = merge(counts[0], counts[1], counts[2], Policies.of([:tally("")]))
  expect merged.conflicts().map(each => each.kind) == [:misfit]
}

data Amount { n: Int }
type Discount = cents(Amount) | percent(Amount)
Discount is Json { tag = :member("kind") }

data Offer is Json { off: Discount }

test "a variant's cases are mixed, unless it's declared a unit" {
  original = Offer { off: :cents(Amount { n: 10 }) }
  ours = Offer { off: :cents(Amount { n: 90 }) }
  theirs = Offer { off: :percent(Amount { n: 10 }) }
  expect Value.of(merge_typed(original, ours, theirs, []))
    == value(`{"off":{"kind":"percent","n":90}}`)

  merged = merge(Value.of(original), Value.of(ours), Value.of(theirs), Policies.of([:unit("off")]))
  expect merged.conflicts().map(each => (each.path, each.kind)) == [("off", :both_changed)]
}

type Payment = cash | card(Text) | bank(Text)
data Order is Json { pay: Payment }

test "one with no tag can get two cases at once, and then doesn't decode" {
  original = Value.of(Order { pay: :cash })
  (ours, theirs) = (Value.of(Order { pay: :card("a") }), Value.of(Order { pay: :bank("b") }))
  mixed = merge(original, ours, theirs, Policies.of([])).finish()
  expect mixed == value(`{"pay":{"card":"a","bank":"b"}}`)
  expect mixed.decode<Order>() fails json.Error { .. }
  expect open_paths(merge(original, ours, theirs, Policies.of([:unit("pay")]))) == ["pay"]
}
