// Gives a talking toy the stress pattern of every word it knows, in about four bits a word.
//
//     toy = stress.build([Entry { word: "apple", pattern: 0 }, Entry { word: "banana", pattern: 1 }])
//     pattern = toy.lookup("banana")
//
// Careful: a table stores none of its words, so looking up an unknown one gives an arbitrary
// pattern, and not an error. If the table has check bits, `find` can tell most of them, but not
// all.
//
// saving.stet has `save` and `load`, and terms.stet defines the terms that the claims use.

pub module

part saving, terms, proofs/stress

import ./buckets { Buckets, equations_of }
import ./cells { Cells }
import ./checks { Checks, most_check_bits }
import ./construction
import ./edges { Layout, answer, distinct, passes }
import ./hashing { Hasher }

// One of eight stress patterns. What each number means is up to you.
pub type Pattern = u8 where it < 8

// Words are compared byte for byte, so "Apple" and "apple" are different words, unless the
// build is asked to ignore capitals.
pub data Entry { word: Str, pattern: Pattern }

// A table records its seed in 32 bits.
pub type SeedCount = Int where 1 <= it <= 1 << 32

// How many bits a table spends in each cell on telling unknown words from its own, from 0 to 16.
pub type CheckBits = checks.CheckBits

// The longest list that `build` takes. Its entries alone would fill 600 GB.
pub const most_entries = construction.most_edges

// A word that was given two different patterns, in the order that they came.
pub data Conflict { word: Text, first: Pattern, second: Pattern }

pub type BuildError = conflict(Conflict) | out_of_seeds(SeedCount)

BuildError is Shown {
  fn text(self) -> Text {
    match self {
      :conflict(c) => "\"{c.word}\" was given both pattern {c.first} and pattern {c.second}"
      :out_of_seeds(tried) => "no table was found with max_seeds = {tried}"
    }
  }
}

// Even with no check bits, the saved table needs more bytes than the budget. This isn't a case of
// BuildError, so that callers of `build` don't have to handle it.
pub data OverBudget { budget: Int, needed: Int }

OverBudget is Shown {
  fn text(self) -> Text {
    "the budget is {@budget} bytes, and the table needs {@needed} even with no check bits"
  }
}

pub type Table { hasher: Hasher, layout: Layout, cells: Cells, checks: Checks }
  where cells.count == layout.cell_count(),
    checks.count == layout.cell_count(),
    hasher.method is not :xxh64 or (layout is :sections(_) and checks.bits == 0)

// Returns a table that gives each entry's word its pattern. It tries up to `max_seeds` seeds, and
// most seeds work. An entry may be repeated, and the order of the entries makes no difference.
//
// Each check bit about halves the unknown words that `find` gives a pattern, and takes up to four
// thirds of a bit for each word.
//
// With `ignore_capitals`, the table takes the letters A to Z for a to z, both in the entries and in
// the words that it's asked. So "Polish" and "polish" are one word, and conflict if their patterns
// differ. Careful: everything else is still matched exactly, so "É" isn't "é".
pub fn build(
  entries: [Entry],
  max_seeds: SeedCount = 64,
  check_bits: CheckBits = 0,
  ignore_capitals: Bool = false,
) -> Table fails BuildError {
  claim terminates

  // The limit is written out, so that lowering `most_entries` can't lower the promise with it.
  claim never panics except [too_many_entries]
  claim before too_many_entries() { entries.size > 25_000_000_000 }

  claim if succeeds {
    every entry in entries { result.lookup(entry.word) == entry.pattern }
  }

  claim if succeeds {
    result.check_bits() == check_bits
      and every entry in entries { result.find(entry.word) == entry.pattern }
  }

  claim if succeeds { result.ignores_capitals() == ignore_capitals }

  // A word with two patterns is always reported as that, and nothing else ever is.
  claim (fails :conflict(_)) == not agree_with(entries, ignore_capitals)
  claim if fails :conflict(conflict) { is_first_conflict_with(entries, conflict, ignore_capitals) }

  // It only gives up when every one of its seeds is unlucky.
  claim if fails :out_of_seeds(tried) {
    tried == max_seeds
      and every seed in 0..max_seeds { is_unlucky_with(entries, u32(seed), ignore_capitals) }
  }

  claim if succeeds {
    result.has_first_lucky_seed(entries, max_seeds, ignore_capitals)
  }

  claim if succeeds {
    fits_its_room(result.save().size, word_count_with(entries, ignore_capitals), check_bits)
  }

  if entries.size > most_entries { too_many_entries() }
  for seed in 0..max_seeds {
    // The first seed would have found any conflict, so the others are only tried for bad luck.
    invariant seed == 0 or agree_with(entries, ignore_capitals)
    invariant every earlier in 0..seed { is_unlucky_with(entries, u32(earlier), ignore_capitals) }

    if try_seed(entries, u32(seed), check_bits, ignore_capitals) is some(built) { return built }
  }

  fail :out_of_seeds(max_seeds)
}

// Returns the table that `build` makes with the most check bits that can be saved in `budget`
// bytes. If `build` fails, so does this, whatever the budget.
pub fn build_within(
  entries: [Entry],
  budget: Int,
  max_seeds: SeedCount = 64,
  ignore_capitals: Bool = false,
) -> Table fails BuildError | OverBudget {
  claim terminates
  claim never panics except [too_many_entries]
  claim before too_many_entries() { entries.size > 25_000_000_000 }

  claim if succeeds { result.save().size <= budget }
  claim if succeeds { result.ignores_capitals() == ignore_capitals }
  claim if succeeds {
    result == build(entries, max_seeds, result.check_bits(), ignore_capitals)
  }

  claim if succeeds {
    every entry in entries { result.find(entry.word) == entry.pattern }
  }

  claim if succeeds {
    result.has_first_lucky_seed(entries, max_seeds, ignore_capitals)
      and every more in result.check_bits() + 1..=16 { saved_size(result.layout, more) > budget }
  }

  claim if fails BuildError(error) {
    build(entries, max_seeds, 0, ignore_capitals) fails same and same == error
  }

  claim if fails OverBudget(error) {
    error.budget == budget
      and error.needed > budget
      and build(entries, max_seeds, 0, ignore_capitals) returns _
  }

  claim if fails OverBudget(error) {
    every seed: u32 {
      if is_first_lucky(entries, seed, ignore_capitals) {
        error.needed == saved_size(layout_of(entries, seed, ignore_capitals), 0)
      }
    }
  }

  // The layout depends on how many different words there are, which takes a build to find out.
  plain = build(entries, max_seeds, 0, ignore_capitals)
  needed = saved_size(plain.layout, 0)
  if needed > budget { fail OverBudget { budget, needed } }
  for check_bits in reverse 1..=most_check_bits {
    if saved_size(plain.layout, check_bits) <= budget {
      return build(entries, max_seeds, check_bits, ignore_capitals)
    }
  }

  plain
}

// This isn't a `require`, since callers that prove their guards would all have to test for it.
fn too_many_entries() -> never { panic("a stress table takes at most 25 billion entries") }

// Returns the pattern that `word` was given when the table was built.
//
// Careful: any other word gets an arbitrary pattern, which looks just like a real answer.
pub fn Table.lookup(self, word: Str) -> Pattern {
  claim Cells.get.calls.size + Cells.row.calls.size == 3
  claim Checks.get never called
  claim never allocates
  claim never panics

  answer(@hasher.hash(word), @layout, @cells)
}

// Returns the pattern that `lookup` gives, or none if the table can tell that `word` is unknown.
//
// Careful: none is certain, but a pattern isn't. With k check bits, about one in 2^k unknown words
// still gets an arbitrary pattern. With no check bits, they all do.
pub simd fn Table.find(self, word: Str) -> Pattern? {
  claim if result is some(pattern) { pattern == @lookup(word) } else { @check_bits() > 0 }
  claim Cells.get.calls.size + Cells.row.calls.size + Checks.get.calls.size <= 6
  claim never allocates
  claim never panics

  hash = @hasher.hash(word)
  if not passes(hash, @layout, @checks) { return none }
  answer(hash, @layout, @cells)
}

pub fn Table.check_bits(self) -> CheckBits { @checks.bits }

// Whether the letters A to Z are taken for a to z. Everything else is always matched exactly.
pub fn Table.ignores_capitals(self) -> Bool { @hasher.method is :caseless }

fn hasher_for(seed: u32, ignore_capitals: Bool) -> Hasher {
  Hasher(if ignore_capitals { :caseless } else { :quick }, seed)
}

// Returns none if this seed doesn't work.
fn try_seed(entries: [Entry], seed: u32, check_bits: CheckBits, ignore_capitals: Bool) -> Table?
    fails BuildError {
  require entries.size <= most_entries
  claim never panics
  claim if succeeds and result is some(built) {
    every entry in entries { built.lookup(entry.word) == entry.pattern }
  }

  claim if succeeds and result is some(built) {
    built.check_bits() == check_bits
      and built.ignores_capitals() == ignore_capitals
      and every entry in entries { built.find(entry.word) == entry.pattern }
  }

  claim fails == not agree_with(entries, ignore_capitals)
  claim if succeeds {
    (result is none) == is_unlucky_with(entries, seed, ignore_capitals)
  }

  claim if succeeds and result is some(built) {
    built.hasher.seed == seed and built.layout == layout_of(entries, seed, ignore_capitals)
  }

  claim if fails {
    fails :conflict(conflict) and is_first_conflict_with(entries, conflict, ignore_capitals)
  }

  claim if succeeds and result is some(built) {
    fits_its_room(built.save().size, word_count_with(entries, ignore_capitals), check_bits)
  }

  hasher = hasher_for(seed, ignore_capitals)
  buckets = Buckets.of(entries, hasher)
  repeats = construction.repeats_in(buckets) catch _ {
    // A clash is almost always one word with two patterns, but two words may share a hash.
    if first_conflict(entries, ignore_capitals) is some(conflict) { fail :conflict(conflict) }
    proof construction.a_clash_is_a_tangle(
      buckets.equations,
      construction.layout_for(distinct(buckets.equations).size),
    )
    return none
  }

  edge_count = construction.count_without(repeats, entries.size, buckets.equations)
  layout = construction.layout_for(edge_count)
  proof a_word_has_one_equation(entries, seed, ignore_capitals)
  proof a_layout_is_compact(edge_count, word_count_with(entries, ignore_capitals), check_bits)
  (cells, checks) = try construction.solve(buckets, repeats, layout, check_bits)

  // This is proved to pass. But a table can't be mended once it's in a toy, so each one is still
  // tried on all of its words first.
  if not buckets.are_answered(layout, cells, checks) {
    panic("a bug in construction gave a word the wrong answer")
  }

  Table { hasher, layout, cells, checks }
}

// Finds the first entry that contradicts an earlier one.
fn first_conflict(entries: [Entry], ignore_capitals: Bool) -> Conflict? {
  claim if result is some(conflict) {
    is_first_conflict_with(entries, conflict, ignore_capitals)
  } else {
    agree_with(entries, ignore_capitals)
  }

  if not ignore_capitals { return first_conflict_by(entries, at => entries[at].word) }

  // The search borrows each spelling, which saves copying the words. So ones that have to be made
  // need a list to own them.
  lowered = entries.map(entry => entry.word.lower_ascii())
  first_conflict_by(entries, at => lowered[at])
}

// Takes two entries for the same word if `spelling_at` gives the same text for their positions.
inline fn first_conflict_by(entries: [Entry], spelling_at: pure fn(Size) -> Str) -> Conflict? {
  var patterns = Map<Str, Pattern>()
  for at, entry in entries {
    invariant every earlier in 0..at {
      patterns.get(spelling_at(earlier)) == entries[earlier].pattern
    }

    invariant every word, _ in patterns {
      any earlier in 0..at { spelling_at(earlier) == word }
    }

    first = patterns.get_or_insert(spelling_at(at), entry.pattern)
    if first != entry.pattern {
      return Conflict { word: entry.word, first, second: entry.pattern }
    }
  }

  none
}
