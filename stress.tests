// How `build` goes through its seeds. These tests need private names, and the other tests of the
// package's calls are in tests/, by subject.
import splitmix

import ./tests/helpers/formats { seed_of, version_of }
import ./tests/helpers/vocabulary { expect_every_pattern, numbered_words, tagged }

// Tries one seed with `build`'s defaults.
fn table_for_seed(entries: [Entry], seed: u32) -> Table? {
  try_seed(entries, seed, check_bits: 0, ignore_capitals: false)
}

// Returns a vocabulary for which peeling stalls with each of the first two seeds.
fn unlucky_words() -> List<Text> {
  for count in 0..2000 {
    words = numbered_words(count)
    if [0, 1].all(seed => table_for_seed(tagged(words), u32(seed)) is none) { return words }
  }

  panic("no vocabulary stalled twice")
}

test "a stall is followed by a fresh seed, until they run out" {
  words = unlucky_words()
  entries = tagged(words)
  toy = build(entries)
  expect toy.hasher.seed >= 2
  expect_every_pattern(toy, entries)

  needed = Int(toy.hasher.seed) + 1
  expect build(entries, max_seeds: needed).hasher.seed == toy.hasher.seed
  expect build(entries, max_seeds: needed - 1) fails :out_of_seeds(_)
  expect build(entries, max_seeds: 1) fails :out_of_seeds(1)
  expect "{BuildError.out_of_seeds(1)}" == "no table was found with max_seeds = 1"
}

test "a stall in lanes is followed by a fresh seed, unless there's none left" {
  set_time_limit(120s)

  // This is the first prefix whose words stall with seed 0.
  words = List.filled_by(400_000, n => "28-{n}")
  entries = tagged(words)
  expect build(entries, max_seeds: 1) fails :out_of_seeds(1)

  saved = build(entries, max_seeds: 2).save()
  expect version_of(saved) == 3 and seed_of(saved) == 1
  expect_every_pattern(load(saved), entries)
}

test "so it is with check bits, when capitals are ignored" {
  set_time_limit(120s)
  words = List.filled_by(400_000, n => "28-{n}")
  entries = tagged(words)
  expect build(entries, max_seeds: 1, check_bits: 3, ignore_capitals: true) fails :out_of_seeds(1)

  saved = build(entries, max_seeds: 2, check_bits: 3, ignore_capitals: true).save()
  expect saved.size == 365_666 and version_of(saved) == 9 and seed_of(saved) == 1
  expect_every_pattern(load(saved), entries)
}

test "check bits change neither the seed that works, nor the cells, nor an error" {
  words = unlucky_words()
  entries = tagged(words)
  plain = build(entries)
  for bits in 1..=16 {
    toy = build(entries, check_bits: bits)
    expect toy.hasher == plain.hasher and toy.cells == plain.cells
    expect build(entries, max_seeds: 2, check_bits: bits) fails :out_of_seeds(2)
    expect build(entries + [Entry { word: "word1", pattern: 5 }], check_bits: bits) fails :conflict(
      Conflict { word: "word1", first: 1, second: 5 }
    )
  }
}

test "running out of seeds is reported whatever the budget" {
  words = unlucky_words()
  expect build_within(tagged(words), each(0, 100_000), max_seeds: 2) fails BuildError.out_of_seeds(
    2
  )
}

// The proofs say that a seed works unless it makes a knot, but not that knots are rare. A worse
// hash or a tighter layout would only show here.
test "most seeds work, at every scale" {
  set_time_limit(120s)
  (count, seeds) =
    each((10, 100), (100, 100), (1000, 100), (5000, 100), (50_000, 10), (399_999, 5), (400_000, 5))
  words = numbered_words(count)
  entries = tagged(words)
  var solved = 0
  for seed in 0..seeds {
    solved += Int(table_for_seed(entries, u32(seed)) is not none)
  }

  expect 100 * solved >= 70 * seeds
}

// Returns a seed and two words that both hash to 0 with it, because their ends cancel its first
// key.
fn colliding_words() -> (u32, List<Text>) {
  for seed in 0..100_000 {
    var state = u64(seed)
    key = splitmix.next(edit state).le_bytes()
    if key.is_ascii() {
      return (
        u32(seed),
        ["one", "two"].map(middle => concat([key[..4], middle, key[4..]]).utf8_lossy()),
      )
    }
  }

  panic("no key was text")
}

test "two words with the same hash aren't a conflict, and only cost a seed if they disagree" {
  (seed, words) = colliding_words()
  expect words.all(word => Hasher(:quick, seed).hash(word) == 0)
  expect table_for_seed(tagged(words), seed) is none
  expect table_for_seed(tagged(words), seed + 1) is not none

  agreeing = words.map(word => Entry { word, pattern: 6 })
  expect_every_pattern(table_for_seed(agreeing, seed) else panic("it stalled"), agreeing)
}

// XXH64, which hashes words of over 16 bytes, has collisions that no seed undoes. In these two, the
// second eight bytes cancel the difference that the first eight made.
test "two words that collide with every seed use up the seeds, unless they agree" {
  words: List<Text> = ["\u{13}jg\0\u{7f}~\u{6}8p0U=\u{14}l\u{1}Ox", "3]fh#2t+p0U=e t8x"]
  check_bits: CheckBits = each(0, 1, 16)
  expect build(tagged(words), check_bits: check_bits) fails :out_of_seeds(64)

  agreeing = words.map(word => Entry { word, pattern: 6 })
  expect_every_pattern(build(agreeing, check_bits: check_bits), agreeing)
}
