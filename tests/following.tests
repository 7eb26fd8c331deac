// Checks that nothing is fused or repointed, without working out any new id. Each item has its own
// tag, and beside each reference is the tag of the item that its author meant.

import random
import recordmerge { Number, Policies, Value, merge }
import ./helpers/merging { field }

const lists: List<Text> = ["phones", "orders"]

fn items(tree: Value, list: Str) -> List<Value> {
  some(:list(all)) = field(tree, list) else panic("each tree has both lists")
  all
}

fn tagged(tag: Str, id: Int?) -> Map<Text, Value> {
  number = id.map(n => Value.number(Number.of_int(n))) else Value.null
  Map.of_pairs([("id", number), ("tag", Value.text(tag))])
}

// Each list has two old items and some new ones, and each item has a link into each list.
fn version(edit rng: random.Rng, author: Str, most_added: Int) -> Value {
  var drawn = Map<Text, List<Map<Text, Value>>>()
  for list in lists {
    var own: List<Map<Text, Value>> = [tagged("old {list} 0", 0), tagged("old {list} 3", 3)]
    for id in [some(1), some(4), none, some(2), some(5)][..most_added] {
      if rng.below(3) == 0 { continue }
      own.insert(rng.below(own.size + 1), tagged("{author} {list} {own.size}", id))
    }

    drawn[list] = own
  }

  :record(
    Map.of(
      lists,
      list => (
        list,
        Value.list(drawn[list].map(item => {
          var fields = copy item
          for target in lists {
            choices = drawn[target].filter(each => each["id"] is not :null)
            fields[target] =
              :record(choices[if rng.below(2) == 0 { 0 } else { rng.below(choices.size) }])
          }

          Value.record(fields)
        })),
      ),
    )
  )
}

// Returns how many items were renumbered.
fn run_case(seed: u64) -> Int {
  var rng = random.new(seed)
  original = version(edit rng, "old", 0)
  ours = version(edit rng, "our", 5)
  theirs = version(edit rng, "their", 5)
  policies = Policies.of([
    :numbered("phones", "id"),
    :numbered("orders", "id"),
    :unit("*[].*"),
    :refers("*[].phones.id", "phones"),
    :refers("*[].orders.id", "orders"),
  ])

  var merged = merge(original, ours, theirs, policies)
  for conflict in merged.conflicts() {
    expect conflict.kind == :both_changed and conflict.steps.size == 3
    merged.settle(conflict.path, if rng.below(2) == 0 { :ours } else { :theirs })
  }

  result = merged.finish()
  for list in lists {
    all = items(result, list)
    for item in items(ours, list) + items(theirs, list) {
      kept = all.filter(each => field(each, "tag") == field(item, "tag"))
      expect kept.size == 1
      if items(ours, list).has(item) { expect field(kept[0], "id") == field(item, "id") }
    }

    for item in all {
      id = field(item, "id")
      expect id == Value.null or all.count(each => field(each, "id") == id) == 1
      for target in lists {
        link = field(item, target) else panic("each item has both links")
        found = items(result, target).filter(each => field(each, "id") == field(link, "id"))
        expect found.map(each => field(each, "tag")) == [field(link, "tag")]
      }
    }
  }

  merged.renumbered().size
}

test "each item is kept once, and each reference points at the item that was meant" (seed: u64) {
  _ = run_case(seed)
}

test "fixed cases do too, and renumber many items" {
  expect List.filled_by(200, seed => run_case(u64(seed))).sum() > 400
}
