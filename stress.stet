// Gives a talking toy the stress pattern of every word it knows, in about four bits a word.
//
//     toy = stress.build([Entry { word: "apple", pattern: 0 }, Entry { word: "banana", pattern: 1 }])
//     pattern = toy.lookup("banana")
//
// Careful: a table stores none of its words, so looking up an unknown one gives an arbitrary
// pattern, and not an error. If the table has check bits, `find` can tell most of them, but not
// all.

pub module

part saving, proofs/stress

import ./buckets { Buckets, equations_of }
import ./cells { Cells }
import ./checks { Checks, most_check_bits }
import ./construction
import ./edges { Layout, answer, distinct, passes }
import ./hashing { Hasher }

// One of eight stress patterns. What each number means is up to you.
pub type Pattern = u8 where it < 8

// Words are compared byte for byte, so "Apple" and "apple" are different words.
pub data Entry { word: Str, pattern: Pattern }

// A table records its seed in 32 bits.
pub type SeedCount = Int where 1 <= it <= 1 << 32

// How many bits a table spends in each cell on telling unknown words from its own, from 0 to 16.
pub type CheckBits = checks.CheckBits

// The longest list that `build` takes. Its entries alone would fill 600 GB.
pub const most_entries = construction.most_edges

// A word that was given two different patterns, in the order that they came.
pub data Conflict { word: Text, first: Pattern, second: Pattern }

pub type BuildError = conflict(Conflict) | out_of_seeds(SeedCount)

BuildError is Shown {
  fn text(self) -> Text {
    match self {
      :conflict(c) => "\"{c.word}\" was given both pattern {c.first} and pattern {c.second}"
      :out_of_seeds(tried) => "no table was found with max_seeds = {tried}"
    }
  }
}

// Even with no check bits, the saved table needs more bytes than the budget. This isn't a case of
// BuildError, so that callers of `build` don't have to handle it.
pub data OverBudget { budget: Int, needed: Int }

OverBudget is Shown {
  fn text(self) -> Text {
    "the budget is {@budget} bytes, and the table needs {@needed} even with no check bits"
  }
}

pub type Table { hasher: Hasher, layout: Layout, cells: Cells, checks: Checks }
  where cells.count == layout.cell_count(),
    checks.count == layout.cell_count(),
    hasher.method is not :xxh64 or (layout is :sections(_) and checks.bits == 0)

// Whether no word has two different patterns.
pub spec fn agree(entries: [Entry]) -> Bool {
  every a in entries {
    every b in entries { a.word != b.word or a.pattern == b.pattern }
  }
}

// Whether this describes the first entry that contradicts an earlier one.
pub spec fn is_first_conflict(entries: [Entry], conflict: Conflict) -> Bool {
  any at, entry in entries {
    agree(entries[..at])
      and entry.word == conflict.word
      and entry.pattern == conflict.second
      and conflict.first != conflict.second
      and any earlier in entries[..at] {
        earlier.word == conflict.word and earlier.pattern == conflict.first
      }
  }
}

// How many different words there are.
pub spec fn word_count(entries: [Entry]) -> Int {
  decreases entries.size

  latest = entries.last() else return 0
  earlier = entries[..entries.size - 1]
  word_count(earlier) + Int(every entry in earlier { entry.word != latest.word })
}

// Whether the words, as this seed hashes them, make a hypergraph that can't be peeled.
pub spec fn is_unlucky(entries: [Entry], seed: u32) -> Bool {
  if entries.size > most_entries { return false }
  equations = equations_of(entries, Hasher(:quick, seed))
  construction.is_tangled(equations, construction.layout_for(distinct(equations).size))
}

// Whether this is the first seed that isn't unlucky.
spec fn is_first_lucky(entries: [Entry], seed: u32) -> Bool {
  entries.size <= most_entries
    and not is_unlucky(entries, seed)
    and every earlier in 0..Int(seed) { is_unlucky(entries, u32(earlier)) }
}

// Whether a table has that seed, and the layout that goes with it. Check bits play no part in
// either.
spec fn Table.has_first_lucky_seed(self, entries: [Entry], max_seeds: SeedCount) -> Bool {
  @hasher.seed < max_seeds
    and is_first_lucky(entries, @hasher.seed)
    and @layout == layout_with(entries, @hasher.seed)
}

spec fn layout_with(entries: [Entry], seed: u32) -> Layout {
  require entries.size <= most_entries

  construction.layout_for(distinct(equations_of(entries, Hasher(:quick, seed))).size)
}

// Whether this many bytes are at most four bits a word. A small table may have 36 bytes more.
pub spec fn is_compact(bytes: Int, words: Int) -> Bool { is_compact_with(bytes, words, 0) }

// Each check bit may add four thirds of a bit a word to that, and 12 bytes more to a small table.
pub spec fn is_compact_with(bytes: Int, words: Int, check_bits: Int) -> Bool {
  slack = if words < 1000 { 36 + 12 * check_bits } else { 0 }
  3 * 8 * (bytes - slack) <= (3 * 4 + 4 * check_bits) * words
}

// Returns a table that gives each entry's word its pattern. It tries up to `max_seeds` seeds, and
// most seeds work. An entry may be repeated, and the order of the entries makes no difference.
//
// Each check bit about halves the unknown words that `find` gives a pattern, and takes up to four
// thirds of a bit for each word.
pub fn build(entries: [Entry], max_seeds: SeedCount = 64, check_bits: CheckBits = 0) -> Table
    fails BuildError {
  claim terminates

  // The limit is written out, so that lowering `most_entries` can't lower the promise with it.
  claim never panics except [too_many_entries]
  claim before too_many_entries() { entries.size > 25_000_000_000 }

  claim if succeeds {
    every entry in entries { result.lookup(entry.word) == entry.pattern }
  }

  claim if succeeds {
    result.check_bits() == check_bits
      and every entry in entries { result.find(entry.word) == entry.pattern }
  }

  // A word with two patterns is always reported as that, and nothing else ever is.
  claim (fails :conflict(_)) == not agree(entries)
  claim if fails :conflict(conflict) { is_first_conflict(entries, conflict) }

  // It only gives up when every one of its seeds is unlucky.
  claim if fails :out_of_seeds(tried) {
    tried == max_seeds and every seed in 0..max_seeds { is_unlucky(entries, u32(seed)) }
  }

  claim if succeeds { result.has_first_lucky_seed(entries, max_seeds) }

  // A contradiction is never settled silently in favor of one side.
  claim if any a in entries {
    any b in entries { a.word == b.word and a.pattern != b.pattern }
  } {
    fails
  }

  claim if succeeds {
    is_compact_with(result.save().size, word_count(entries), check_bits)
  }

  if entries.size > most_entries { too_many_entries() }
  for seed in 0..max_seeds {
    // The first seed would have found any conflict, so the others are only tried for bad luck.
    invariant seed == 0 or agree(entries)
    invariant every earlier in 0..seed { is_unlucky(entries, u32(earlier)) }

    if try_seed(entries, u32(seed), check_bits) is some(built) { return built }
  }

  fail :out_of_seeds(max_seeds)
}

// Returns the table that `build` makes with the most check bits that can be saved in `budget`
// bytes. If `build` fails, so does this, whatever the budget.
pub fn build_within(entries: [Entry], budget: Int, max_seeds: SeedCount = 64) -> Table
    fails BuildError | OverBudget {
  claim terminates
  claim never panics except [too_many_entries]
  claim before too_many_entries() { entries.size > 25_000_000_000 }

  claim if succeeds { result.save().size <= budget }
  claim if succeeds { result == build(entries, max_seeds, result.check_bits()) }
  claim if succeeds {
    every entry in entries { result.find(entry.word) == entry.pattern }
  }

  claim if succeeds {
    result.has_first_lucky_seed(entries, max_seeds)
      and every more in result.check_bits() + 1..=16 { saved_size(result.layout, more) > budget }
  }

  claim if fails BuildError(error) { build(entries, max_seeds) fails same and same == error }
  claim if fails OverBudget(error) {
    error.budget == budget and error.needed > budget and build(entries, max_seeds) returns _
  }

  claim if fails OverBudget(error) {
    every seed: u32 {
      if is_first_lucky(entries, seed) { error.needed == saved_size(layout_with(entries, seed), 0) }
    }
  }

  // The layout depends on how many different words there are, which takes a build to find out.
  plain = build(entries, max_seeds)
  needed = saved_size(plain.layout, 0)
  if needed > budget { fail OverBudget { budget, needed } }
  for check_bits in reverse 1..=most_check_bits {
    if saved_size(plain.layout, check_bits) <= budget {
      return build(entries, max_seeds, check_bits)
    }
  }

  plain
}

// This isn't a `require`, since callers that prove their guards would all have to test for it.
fn too_many_entries() -> never { panic("a stress table takes at most 25 billion entries") }

// Returns the pattern that `word` was given when the table was built.
//
// Careful: any other word gets an arbitrary pattern, which looks just like a real answer.
pub fn Table.lookup(self, word: Str) -> Pattern {
  claim Cells.get.calls.size + Cells.row.calls.size == 3
  claim Checks.get never called
  claim never allocates
  claim never panics

  answer(@hasher.hash(word), @layout, @cells)
}

// Returns the pattern that `lookup` gives, or none if the table can tell that `word` is unknown.
//
// Careful: none is certain, but a pattern isn't. With k check bits, about one in 2^k unknown words
// still gets an arbitrary pattern. With no check bits, they all do.
pub simd fn Table.find(self, word: Str) -> Pattern? {
  claim if result is some(pattern) { pattern == @lookup(word) } else { @check_bits() > 0 }
  claim Cells.get.calls.size + Cells.row.calls.size + Checks.get.calls.size <= 6
  claim never allocates
  claim never panics

  hash = @hasher.hash(word)
  if not passes(hash, @layout, @checks) { return none }
  answer(hash, @layout, @cells)
}

pub fn Table.check_bits(self) -> CheckBits { @checks.bits }

// Whether the letters A to Z are taken for a to z. Everything else is always matched exactly.
pub fn Table.ignores_capitals(self) -> Bool { @hasher.method is :caseless }

// Returns none if this seed doesn't work.
fn try_seed(entries: [Entry], seed: u32, check_bits: CheckBits = 0) -> Table? fails BuildError {
  require entries.size <= most_entries
  claim never panics
  claim if succeeds and result is some(built) {
    every entry in entries { built.lookup(entry.word) == entry.pattern }
  }

  claim if succeeds and result is some(built) {
    built.check_bits() == check_bits
      and every entry in entries { built.find(entry.word) == entry.pattern }
  }

  claim fails == not agree(entries)
  claim if succeeds { (result is none) == is_unlucky(entries, seed) }
  claim if succeeds and result is some(built) {
    built.hasher.seed == seed and built.layout == layout_with(entries, seed)
  }

  claim if fails {
    fails :conflict(conflict) and is_first_conflict(entries, conflict)
  }

  claim if succeeds and result is some(built) {
    is_compact_with(built.save().size, word_count(entries), check_bits)
  }

  hasher = Hasher(:quick, seed)
  buckets = Buckets.of(entries, hasher)
  repeats = construction.repeats_in(buckets) catch _ {
    // A clash is almost always one word with two patterns, but two words may share a hash.
    if first_conflict(entries) is some(conflict) { fail :conflict(conflict) }
    proof construction.a_clash_is_a_tangle(
      buckets.equations,
      construction.layout_for(distinct(buckets.equations).size),
    )
    return none
  }

  edge_count = construction.count_without(repeats, entries.size, buckets.equations)
  layout = construction.layout_for(edge_count)
  proof a_word_has_one_equation(entries, hasher)
  proof a_layout_is_compact(edge_count, word_count(entries), check_bits)
  (cells, checks) = try construction.solve(buckets, repeats, layout, check_bits)

  // This is proved to pass. But a table can't be mended once it's in a toy, so each one is still
  // tried on all of its words first.
  if not buckets.are_answered(layout, cells, checks) {
    panic("a bug in construction gave a word the wrong answer")
  }

  Table { hasher, layout, cells, checks }
}

// Finds the first entry that contradicts an earlier one.
fn first_conflict(entries: [Entry]) -> Conflict? {
  claim if result is some(conflict) { is_first_conflict(entries, conflict) } else { agree(entries) }

  var patterns = Map<Str, Pattern>()
  for at, entry in entries {
    invariant every earlier in entries[..at] { patterns.get(earlier.word) == earlier.pattern }
    invariant every word, _ in patterns {
      any earlier in entries[..at] { earlier.word == word }
    }

    first = patterns.get_or_insert(entry.word, entry.pattern)
    if first != entry.pattern {
      return Conflict { word: entry.word, first, second: entry.pattern }
    }
  }

  none
}
