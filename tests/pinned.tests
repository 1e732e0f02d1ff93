// Bytes that mustn't change. Toys keep their tables for years, so a change to a hash, a layout or
// the saved form has to fail these tests.
import codec
import xxh

import ./helpers/formats { stored_table, version_of }
import ./helpers/vocabulary {
  expect_every_pattern, let_through, numbered_words, tagged, two_entries, words_of_every_size,
}
import ../stress { build, build_within, load }

// What each table in tables/ holds. Its words are `words_of_every_size` and then `numbered` of the
// numbered words, which were given as "Word0" and so on if it ignores capitals. The last two
// columns are what it gave for unknown words when it was saved.
table Stored | version: u8 | check_bits: Int | ignores_capitals: Bool | numbered: Size
    | let_through: Int | lookups: Str {
  v2 | 2 | 0  | false | 584  | 20_000 | "45166527443163031104"
  v3 | 3 | 0  | false | 1000 | 20_000 | "70300226017703402274"
  v4 | 4 | 11 | false | 300  | 5      | "57551447152320276646"
  v5 | 5 | 5  | false | 300  | 656    | "00500630160570020702"
  v6 | 6 | 0  | true  | 300  | 20_000 | "57551447152320276646"
  v7 | 7 | 0  | true  | 300  | 20_000 | "50506720413575010734"
  v8 | 8 | 5  | true  | 300  | 641    | "57551447152320276646"
  v9 | 9 | 5  | true  | 300  | 641    | "50506720413575010734"
}

test "a stored table in each of formats 2 to 9 still gives its answers" {
  stored = each(Stored.all)
  saved = stored_table(stored.version)
  toy = load(saved)
  expect version_of(saved) == stored.version and toy.save() == saved
  expect toy.check_bits() == stored.check_bits
  expect toy.ignores_capitals() == stored.ignores_capitals

  words = words_of_every_size() + numbered_words(stored.numbered)
  expect_every_pattern(toy, tagged(words))
  expect let_through(toy, 20_000, n => "y{n}") == stored.let_through
  expect List.filled_by(20, n => "{toy.lookup("y".repeat(2 * n + 2))}").join("") == stored.lookups

  if stored.ignores_capitals {
    shouted = words.map(word => word.upper_ascii())
    expect_every_pattern(toy, tagged(shouted))
    expect let_through(toy, 20_000, n => "Y{n}") == stored.let_through
  }
}

test "a stored table in format 1 still gives its answers" {
  header = "5354525301010000000e00000000000000"
  cells = "0060209071000000000050000000100000"
  toy = load(codec.from_hex("{header}{cells}febc82fa") else panic("that isn't hex"))
  words = "bear rabbit giraffe elephant banana kangaroo rhinoceros armadillo".words()
  expect words.map(word => Int(toy.lookup(word))) == [0, 1, 2, 3, 4, 5, 6, 7]
  expect toy.check_bits() == 0
  expect not toy.ignores_capitals()
}

test "with no options, two words save as these 36 bytes, and no word is unknown" {
  saved = build(two_entries()).save()
  expect codec.hex(saved)
    == "5354525302000000000c00000000000000440000000000000000000000000000bd4c4464"
  expect build(two_entries(), check_bits: 0).save() == saved

  toy = load(saved)
  expect toy.check_bits() == 0 and not toy.ignores_capitals()
  expect toy.lookup("banana") == 4 and toy.lookup("Banana") == 0
  expect toy.find("banana") == 4 and toy.find("Banana") == 0
  expect let_through(toy, 1000, n => "w{n}") == 1000
}

test "README.md's example saves as these 76 bytes" {
  saved = build(two_entries(), check_bits: 8, ignore_capitals: true).save()
  expect codec.hex(saved)
    == "5354525308000000000c00000000000000084400000000000000000000000000008d00f00000"
      + "0000000000000000000000000000000000000000000000000000000000000000000077f4d4f9"

  toy = load(saved)
  expect toy.find("Banana") == 4 and toy.find("rabbits") is none
}

// These tables are too large to keep here. While the digests match, the tests read the very bytes
// that a toy would have. If you mean to build other cells, record new digests, but leave the tables
// in tables/ as they are.
test "either side of 400,000 words, the table is right, small and has its recorded digest" {
  set_time_limit(120s)
  (count, version, digest) =
    each((399_999, 2, u64(0x40c0_ae68_77a7_a52f)), (400_000, 3, u64(0xe0e1_7283_6272_8415)))
  words = numbered_words(count)
  entries = tagged(words)
  saved = build(entries).save()
  expect version_of(saved) == version
  expect 8 * saved.size <= 4 * count
  expect_every_pattern(load(saved), entries)
  expect xxh.xxh64(saved, 0) == digest
}

test "a table has its recorded digest, whether it's given check bits or a budget" {
  set_time_limit(120s)
  (count, bits, digest) = each(
    (1000, 0, u64(0x84ea_8368_ff8a_ddbd)),
    (1000, 1, u64(0x5669_3ca2_ff12_fc68)),
    (1000, 16, u64(0x57ae_2f13_ee63_89ae)),
    (400_000, 5, u64(0x58dd_08cb_563a_7448)),
  )
  words = List.filled_by(count, n => "{"Word".repeat(1 + n % 5)}{n}")
  entries = tagged(words)
  saved = build(entries, check_bits: bits).save()
  expect xxh.xxh64(saved, 0) == digest
  expect build_within(entries, saved.size).save() == saved
}
