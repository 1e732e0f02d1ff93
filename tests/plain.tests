// Compares the package with a plain version, which writes format 1 just as the first release did.
// It shares no code with the package, so that one slip can't change both.
import crc
import random
import xxh

import ../stress { BuildError, Conflict, Entry, Pattern, build, load }
import ../vocabulary { expect_every_pattern, numbered_words, tagged }

data PlainTable { seed: u32, section_size: Size, cells: List<u8> }

fn plain_cells_of(word: Str, seed: u32, section_size: Size) -> List<Size> {
  var hash = xxh.xxh64(word, seed) / 8 * 8, cells = List<Size>()
  for section in 0..3 {
    cells.push(section * section_size + Int(hash.mul_high(u64(section_size))))
    hash = hash *% 0x9e37_79b9_7f4a_7c15
  }

  cells
}

fn PlainTable.lookup(self, word: Str) -> u8 {
  var answer: u8 = 0
  for cell in plain_cells_of(word, @seed, @section_size) { answer ^= @cells[cell] }
  answer
}

fn plain_try_seed(patterns: Map<Str, Pattern>, seed: u32) -> PlainTable? {
  section_size = ((123 * patterns.size).ceil_div(100) + 32).ceil_div(3)
  var words_at = List.filled(3 * section_size, List<Str>())
  for word, _ in patterns {
    for cell in plain_cells_of(word, seed, section_size) { words_at[cell].push(word) }
  }

  var queue = List.filled_by(words_at.size, cell => cell), order = List<(Str, Size)>()
  while queue.pop() is some(cell) {
    if words_at[cell].size != 1 { continue }
    word = words_at[cell][0]
    order.push((word, cell))
    for touched in plain_cells_of(word, seed, section_size) {
      words_at[touched].retain(other => other != word)
      queue.push(touched)
    }
  }

  if order.size < patterns.size { return none }
  var plain = PlainTable { seed, section_size, cells: List.filled(3 * section_size, u8(0)) }
  for (word, cell) in reverse order {
    plain.cells[cell] = plain.lookup(word) ^ (patterns.get(word) else panic("it was supplied"))
  }

  plain
}

fn plain_build(entries: [Entry]) -> PlainTable fails BuildError {
  var patterns = Map<Str, Pattern>()
  for entry in entries {
    first = patterns.get_or_insert(entry.word, entry.pattern)
    if first != entry.pattern {
      fail :conflict(Conflict { word: entry.word, first, second: entry.pattern })
    }
  }

  for seed in 0..64 {
    if plain_try_seed(patterns, u32(seed)) is some(plain) { return plain }
  }

  fail :out_of_seeds(64)
}

fn PlainTable.save(self) -> List<u8> {
  var packed = List.filled((3 * @cells.size).ceil_div(8) + 1, u8(0))
  for bit in 0..3 * @cells.size {
    packed[bit / 8] |= ((@cells[bit / 3] >> (bit % 3)) & 1) << (bit % 8)
  }

  body = concat(["STRS", [u8(1)], @seed.le_bytes(), u64(@section_size).le_bytes(), packed])
  concat([body, crc.crc32(0, body).le_bytes()])
}

// Expects the same error from both versions, or the same answers from a table that's no larger.
fn expect_same_as_plain(entries: [Entry]) {
  plain = plain_build(entries) catch expected {
    _ = build(entries) catch found {
      expect found == expected
      return
    }

    panic("only the plain version failed")
  }

  saved = build(entries).save()
  expect saved.size <= plain.save().size
  toy = load(saved)
  for entry in entries { expect toy.lookup(entry.word) == plain.lookup(entry.word) }
}

test "any entries give the plain version's answers, or its error" (tags: List<(Text, Pattern)>) {
  expect_same_as_plain(tags.map(((word, pattern)) => Entry { word, pattern }))
}

test "so do merged lists of made-up words, with and without conflicts" (seed: u32, count: u8) {
  var rng = random.new(seed)
  words = List.filled_by(Int(count) + 1, n => "{"ab".repeat(10).first_bytes(rng.below(20))}{n}")
  var entries = tagged(words)
  for _ in 0..rng.below(50) { entries.push(entries[rng.below(entries.size)]) }
  for _ in 0..rng.below(4) { entries[rng.below(entries.size)].pattern = u8(rng.below(8)) }
  rng.shuffle(edit entries)
  expect_same_as_plain(entries)
}

test "a table in format 1 gives the answers that it always did, even for unknown words" {
  words = numbered_words(each(0, 1, 500)) + List.filled_by(40, n => "z".repeat(n))
  entries = tagged(words)
  plain = plain_build(entries)
  toy = load(plain.save())
  expect_every_pattern(toy, entries)
  for n in 0..40 {
    expect toy.lookup("y".repeat(n)) == plain.lookup("y".repeat(n))
  }

  expect toy.save() == plain.save()
}
