// Merges values of a caller's own types, which go in by `Value.of`.

import json { Json }
import recordmerge { Policies, Policy, Value, merge }
import ./helpers { merge_json, value }

fn merge_typed<T: Json + Owned>(original: T, ours: T, theirs: T, declared: [Policy]) -> T {
  merged = merge(Value.of(original), Value.of(ours), Value.of(theirs), Policies.of(declared))
  merged.finish().decode<T>()
}

data Account is Json { credits: Int = 10 }

data TerseAccount { credits: Int = 10 }
TerseAccount is Json { omits_defaults = true }

data Stock { count: Int = 0 }
Stock is Json { omits_defaults = true }

data Phone { id: Int, tel: Text }
data PhoneBook { phones: List<Phone>, main: Int = 1 }
PhoneBook is Json { omits_defaults = true }

data Customer is Json { account: TerseAccount }

fn expect_refused<T: Json>(typed: T, field: Str) {
  expect Value.of(typed) fails json.Error { .. }
  _ = Value.of(typed) catch e {
    expect "{e}".contains("omits_defaults") and "{e}".contains(field)
  }
}

test "a type that leaves out its defaults is refused, and the message says why" {
  expect_refused(TerseAccount { credits: each(10, 9) }, "credits")
  expect_refused(Customer { account: TerseAccount {} }, "TerseAccount")
  expect_refused(Stock { count: each(1, 0) }, "count")
  expect_refused(PhoneBook { phones: [Phone { id: 1, tel: "b" }] }, "main")
}

test "a tally's default counts, unless it's really missing from the JSON" {
  tally = Policy.tally("credits")
  expect merge_typed(Account {}, Account { credits: 9 }, Account { credits: 8 }, [tally]).credits
    == 7
  expect merge_json(`{}`, `{"credits":9}`, `{"credits":8}`, [tally]).finish()
    == value(`{"credits":17}`)
}
