// Plays out two people's edits of nested stock lists, and so knows what a merge can't: which items
// were only given a new key, what each count should really come to, and which lines there are.

import random
import recordmerge { Number, Policies, Policy, Value, merge }
import ./helpers/merging { open_paths, unordered }

// An item's `lots` are a list of items too.
const levels = 3

fn stock_policies() -> Policies {
  var declared = List<Policy>()
  for level in 0..levels {
    list = "[].lots".repeat(level)
    declared.push(:numbered("{list}[].lines", "id"))
    declared.append([:keyed(list, ["sku"]), :tally("{list}[].count"), :tally("{list}[].bins.*")])
  }

  Policies.of(declared)
}

// What both sides did to an item, unless the name says that just one did.
type Fate = kept | renamed | added | deleted | deleted_by_us | deleted_by_them

// One place in each version, and in the result that has just what both sides added or took away.
data Story<T: Owned> { original: T, ours: T, theirs: T, truth: T }

// `in_doubt` has the truth of each tally and numbered list that the three versions can't account
// for.
type Author { rng: random.Rng, in_doubt: Map<Text, Value> = Map() }

fn number(n: Int) -> Value { :number(Number.of_int(n)) }

fn item(sku: Str, count: Value, bin: Value, lines: Value, lots: Value) -> Value {
  bins = Value.record(Map.of_pairs([("north", bin)]))
  :record(Map.of_pairs([
    ("sku", Value.text(sku)),
    ("count", count),
    ("bins", bins),
    ("lines", lines),
    ("lots", lots),
  ]))
}

fn Author.tally(edit self, path: Str, is_new: Bool, is_in_doubt: Bool) -> Story<Value> {
  start = if is_new { 0 } else { @rng.below(9) }
  our_change = @rng.below(3) - 1
  their_change = @rng.below(3) - 1
  truth = number(start + our_change + their_change)
  if is_in_doubt { @in_doubt[path] = truth }
  Story {
    original: number(start),
    ours: number(start + our_change),
    theirs: number(start + their_change),
    truth,
  }
}

fn line(id: Int?, author: Str) -> Value {
  :record(Map.of_pairs([
    ("id", id.map(n => number(n)) else Value.null),
    ("by", Value.text(author)),
  ]))
}

// Each side keeps the old lines and may add one. In truth, there's one of each.
fn Author.lines(edit self, path: Str, is_new: Bool, is_in_doubt: Bool) -> Story<Value> {
  size = if is_new { 0 } else { @rng.below(3) }

  // An old line with no id is a misfit anyway, unless a new key hides the original.
  has_ids = (size > 0 and not is_in_doubt) or @rng.below(3) > 0
  ids = List.filled_by(size + 2, id => if has_ids { some(id) } else { none })
  original = ids[..size].map(id => line(id, "nobody"))
  var ours = copy original, theirs = copy original
  if @rng.below(2) == 0 { ours.push(line(ids[size], "us")) }
  var truth = copy ours
  if @rng.below(2) == 0 {
    theirs.push(line(ids[size], "them"))
    truth.push(line(ids[truth.size], "them"))
  }

  if is_in_doubt and not ours.is_empty() and not theirs.is_empty() {
    @in_doubt[path] = :list(truth)
  }

  Story { original: :list(original), ours: :list(ours), theirs: :list(theirs), truth: :list(truth) }
}

// `is_new` says that the list is inside an item that both sides really added.
fn Author.list(edit self, path: Str, level: Int, is_new: Bool, is_in_doubt: Bool) -> Story<Value> {
  size = if level < levels { @rng.below(4) } else { 0 }
  fates =
    List.filled_by(size, _ => if is_new { :added } else { Fate.all[@rng.below(Fate.all.size)] })
  has_lost_a_key = fates.has(:renamed) or fates.has(:deleted)
  var story = Story<List<Value>> { original: [], ours: [], theirs: [], truth: [] }
  for at, fate in fates {
    old_sku = "A{at}"
    if fate is (:deleted | :deleted_by_us | :deleted_by_them) {
      unedited = item(old_sku, number(5), number(3), :list([]), :list([]))
      story.original.push(unedited)
      if fate is :deleted_by_them { story.ours.push(unedited) }
      if fate is :deleted_by_us { story.theirs.push(unedited) }

      // An item with a new key has no original, so what just one side kept in it counts as added.
      if is_in_doubt and fate is not :deleted { story.truth.push(unedited) }
      continue
    }

    sku = if fate is :kept { old_sku } else { "B{at}" }
    place = "{path}[sku=\"{sku}\"]"
    is_added = fate is :added
    may_be_renamed = is_in_doubt or (has_lost_a_key and fate is not :kept)
    count = @tally("{place}.count", is_added, may_be_renamed)
    bin = @tally("{place}.bins.north", is_added, may_be_renamed)
    lines = @lines("{place}.lines", is_added, may_be_renamed)
    lots = @list("{place}.lots", level + 1, is_added, may_be_renamed)
    if not is_added {
      story.original.push(
        item(old_sku, count.original, bin.original, lines.original, lots.original)
      )
    }

    story.ours.push(item(sku, count.ours, bin.ours, lines.ours, lots.ours))
    story.theirs.push(item(sku, count.theirs, bin.theirs, lines.theirs, lots.theirs))
    story.truth.push(item(sku, count.truth, bin.truth, lines.truth, lots.truth))
  }

  Story {
    original: Value.list(story.original),
    ours: Value.list(story.ours),
    theirs: Value.list(story.theirs),
    truth: Value.list(story.truth),
  }
}

fn run_case(seed: u64) {
  var author = Author { rng: random.new(seed) }
  story = author.list("", 0, is_new: false, is_in_doubt: false)
  var merged = merge(story.original, story.ours, story.theirs, stock_policies())
  asked = open_paths(merged)
  for conflict in merged.conflicts() {
    expect conflict.kind == if conflict.path.ends_with(".lines") { :misfit } else { :both_changed }
    expect conflict.original is none
    truth = author.in_doubt.get(conflict.path) else panic("{conflict.path} isn't in doubt")
    merged.settle(conflict.path, :value(truth))
  }

  expect unordered(merged.finish()) == unordered(story.truth)
  expect Set.of(asked) == Set.of(author.in_doubt.keys())
}

test "tallies and lines have just what was added or taken away, or are in doubt and asked about" (
  seed: u64,
) {
  run_case(seed)
}

test "they do in fixed cases too" {
  for seed in 0..1000 { run_case(u64(seed)) }
}
