import codec

import ./helpers/formats { forged }
import ./helpers/vocabulary {
  entries_of, expect_every_pattern, numbered_words, tagged, two_entries, words_of_every_size,
}
import ../stress { LoadError, Pattern, build, load }

fn saved_sample() -> List<u8> {
  words = numbered_words(40)
  build(tagged(words)).save()
}

test "any vocabulary gets its patterns back after saving and loading" (
  patterns: Map<Text, Pattern>,
) {
  entries = entries_of(patterns)
  expect_every_pattern(load(build(entries).save()), entries)
}

test "every small size survives saving and loading, in four bits a word and 36 bytes" {
  for count in 0..300 {
    words = numbered_words(count)
    entries = tagged(words)
    saved = build(entries).save()
    expect saved.size <= count / 2 + 36
    expect_every_pattern(load(saved), entries)
  }
}

test "each field is read and written where the format says" (seed: u32, cells: [u8; 10]) {
  saved = forged(each(1, 2, 6), seed, 8, cells)
  expect load(saved).save() == saved
}

test "a table with any bit flipped is refused" {
  var saved = saved_sample()
  for at in 0..saved.size {
    for bit in 0..8 {
      saved[at] ^= u8(1) << bit
      expect load(saved) fails _
      saved[at] ^= u8(1) << bit
    }
  }

  expect load(saved).lookup("word7") == 7
}

test "a table that's cut short or has bytes added is refused" {
  saved = saved_sample()
  for size in 0..4 { expect load(saved[..size]) fails :not_a_table }
  for size in 4..saved.size { expect load(saved[..size]) fails :wrong_size }
  expect load(saved + [0]) fails :wrong_size
  expect load(saved + saved) fails :wrong_size
}

test "a table whose end was erased, as by an unfinished write to flash, is refused" {
  var saved = saved_sample()
  saved[each(17..saved.size - 1)..].fill(each(0x00, 0xff))
  expect load(saved) fails :bad_checksum
}

test "a header that lies is refused, even with a correct checksum" {
  cells = [u8(0); 10]
  lie: u64 = each(0, 7, 9, 1 << 32, 1 << 54, (1 << 54) + 1, (u64(1) << 63) + 8, u64.max_value())
  expect load(forged(each(1, 2, 6), 0, lie, cells)) fails :wrong_size
  expect load(forged(each(1, 2, 6), 0, 0, [0])) fails :wrong_size
  expect load(forged(0, 0, 8, cells)) fails :unknown_version(0)
  expect load(forged(10, 0, 8, cells)) fails :unknown_version(10)
  expect load("a list of words, and not a table") fails :not_a_table
}

test "each refusal says what's wrong" {
  expect "{LoadError.not_a_table}" == "this isn't a stress table"
  expect "{LoadError.unknown_version(10)}"
    == "the stress table has version 10, and only 1 to 9 are known"
  expect "{LoadError.wrong_size}"
    == "the stress table is damaged: its size doesn't match its header"
  expect "{LoadError.bad_checksum}" == "the stress table is damaged: its checksum doesn't match"
}

test "a header for lanes is read as the format says, and refused if it lies" (seed: u32) {
  cells = [u8(5); 3 * (4 + 2 * 2) + 1]
  version: u8 = each(3, 7)
  saved = forged(version, seed, 4 + (2 << 32), cells)
  expect load(saved).save() == saved

  // The first two have the right number of rows.
  for (starts, window) in [
    (0, 4),
    (8, 0),
    (3, 2),
    (4, 3),
    (4, 65_537),
    (0xffff_ffff, 0xffff_ffff),
  ] {
    expect load(forged(version, seed, u64(starts) | (u64(window) << 32), cells)) fails :wrong_size
  }
}

test "a header with check bits is read as the format says, and refused if it lies" (seed: u32) {
  // Both layouts have 24 cells, so each check bit takes three bytes.
  version: u8 = each(4, 5, 8, 9)
  layout: u64 = if version is 4 | 8 { 8 } else { 1 + (1 << 32) }
  for bits in 0..=255 {
    saved = forged(version, seed, layout, [u8(bits)] + List.filled(10 + 3 * bits + 3, u8(5)))
    if 1 <= bits <= 16 {
      expect load(saved).check_bits() == bits
      expect load(saved).save() == saved
    } else {
      expect load(saved) fails :wrong_size
    }

    expect load(
      forged(version, seed, layout, [u8(bits)] + List.filled(10, u8(5)))
    ) fails :wrong_size
  }

  expect load(forged(version, seed, layout, [])) fails :wrong_size
}

// Toys keep their tables for years, so a change to the hash or the layout has to fail this test.
test "a table that version 1 saved still gives its answers" {
  header = "5354525301010000000e00000000000000"
  cells = "0060209071000000000050000000100000"
  toy = load(codec.from_hex("{header}{cells}febc82fa") else panic("that isn't hex"))
  words = "bear rabbit giraffe elephant banana kangaroo rhinoceros armadillo".words()
  expect words.map(word => Int(toy.lookup(word))) == [0, 1, 2, 3, 4, 5, 6, 7]
  expect toy.check_bits() == 0
  expect not toy.ignores_capitals()
}

// The second release wrote these, with seed 1. Never write them again: add a file for a new format.
// Its `build` only uses format 3 for large tables, so that one was given lanes by hand.
const format_2: [u8] = embed "tables/format-2.bin"
const format_3: [u8] = embed "tables/format-3.bin"

fn expect_old_answers(saved: [u8], numbered_count: Size, for_unknown_words: [Int]) {
  toy = load(saved)
  words = words_of_every_size() + numbered_words(numbered_count)
  expect_every_pattern(toy, tagged(words))
  expect List.filled_by(20, n => Int(toy.lookup("y".repeat(2 * n + 2)))) == for_unknown_words
  expect toy.save() == saved
  expect toy.check_bits() == 0
  expect not toy.ignores_capitals()
}

test "a table that was saved in format 2 still gives its answers" {
  expect format_2[4] == 2
  expect_old_answers(format_2, 584, [4, 5, 1, 6, 6, 5, 2, 7, 4, 4, 3, 1, 6, 3, 0, 3, 1, 1, 0, 4])
}

test "a table that was saved in format 3 still gives its answers" {
  expect format_3[4] == 3
  expect_old_answers(format_3, 1000, [7, 0, 3, 0, 0, 2, 2, 6, 0, 1, 7, 7, 0, 3, 4, 0, 2, 2, 7, 4])
}

// The release that added check bits wrote these in the same way.
const format_4: [u8] = embed "tables/format-4.bin"
const format_5: [u8] = embed "tables/format-5.bin"

test "a table that was saved with check bits still gives its answers" {
  (version, bits, let_through) = each((4, 11, 5), (5, 5, 656))
  saved = if version == 4 { format_4 } else { format_5 }
  toy = load(saved)
  words = words_of_every_size() + numbered_words(300)
  expect saved[4] == version and toy.check_bits() == bits
  expect not toy.ignores_capitals()
  expect_every_pattern(toy, tagged(words))
  expect List.filled_by(20_000, n => toy.find("y{n}")).count(found => found is not none)
    == let_through
  expect toy.save() == saved
}

// So did the release that let a table ignore capitals, from "Word0" and so on.
const format_6: [u8] = embed "tables/format-6.bin"
const format_7: [u8] = embed "tables/format-7.bin"
const format_8: [u8] = embed "tables/format-8.bin"
const format_9: [u8] = embed "tables/format-9.bin"

test "a saved table that ignores capitals still gives its answers" {
  (version, bits, let_through) = each((6, 0, 20_000), (7, 0, 20_000), (8, 5, 641), (9, 5, 641))
  tables = [format_6, format_7, format_8, format_9]
  saved = tables[version - 6]
  toy = load(saved)
  words = words_of_every_size() + numbered_words(300)
  shouted = words.map(word => word.upper_ascii())
  expect saved[4] == version and toy.check_bits() == bits and toy.ignores_capitals()
  expect_every_pattern(toy, tagged(words) + tagged(shouted))
  expect List.filled_by(20_000, n => toy.find("Y{n}")).count(found => found is not none)
    == let_through
  expect toy.save() == saved
}

test "a table with lanes is refused if it's damaged" {
  whole = if each(3, 5) == 3 { format_3 } else { format_5 }
  var saved = copy whole
  for at in 0..saved.size {
    expect load(saved[..at]) fails _
    saved[at] ^= u8(1) << (at % 8)
    expect load(saved) fails _
    saved[at] = whole[at]
  }
}

fn readme_table() -> List<u8> {
  build(two_entries(), check_bits: 8, ignore_capitals: true).save()
}

test "README.md's example saves as these 76 bytes" {
  saved = readme_table()
  expect codec.hex(saved)
    == "5354525308000000000c00000000000000084400000000000000000000000000008d00f00000"
      + "0000000000000000000000000000000000000000000000000000000000000000000077f4d4f9"

  toy = load(saved)
  expect toy.find("Banana") == 4 and toy.find("rabbits") is none
}

fn with_version(saved: [u8], version: u8) -> List<u8> {
  concat([saved[..4], [version], saved[5..]])
}

test "a table with another version's number is refused" {
  saved = readme_table()

  // Only version 4 has the same fields as this table's, which is 8.
  expect load(with_version(saved, 4)) fails :bad_checksum
  expect load(with_version(saved, each(1, 2, 3, 5, 6, 7, 9))) fails :wrong_size
  expect load(with_version(saved, 0)) fails :unknown_version(0)
  expect load(with_version(saved, 10)) fails :unknown_version(10)
}

test "the version is only read if there's room for a header and a checksum" {
  expect load(concat(["STRS", [10], List.filled(15, u8(0))])) fails :wrong_size
  expect load(concat(["STRS", [10], List.filled(16, u8(0))])) fails :unknown_version(10)
}
