// Compares the package with a plain version, which builds tables in format 1 and reads formats 2
// to 5. It shares no code with the package, so that one slip can't change both.
import random
import splitmix
import xxh

import ./helpers/formats { forged }
import ../stress { BuildError, Conflict, Entry, Pattern, build, load }
import ./helpers/vocabulary { expect_every_pattern, numbered_words, tagged }

data PlainTable { seed: u32, section_size: Size, cells: List<u8> }

fn plain_cells_of(word: Str, seed: u32, section_size: Size) -> List<Size> {
  plain_sections(xxh.xxh64(word, seed), section_size)
}

fn plain_sections(word_hash: u64, section_size: Size) -> List<Size> {
  var hash = word_hash / 8 * 8, cells = List<Size>()
  for section in 0..3 {
    cells.push(section * section_size + Int(hash.mul_high(u64(section_size))))
    hash = hash *% 0x9e37_79b9_7f4a_7c15
  }

  cells
}

fn PlainTable.lookup(self, word: Str) -> u8 {
  var answer: u8 = 0
  for cell in plain_cells_of(word, @seed, @section_size) { answer ^= @cells[cell] }
  answer
}

fn plain_try_seed(patterns: Map<Str, Pattern>, seed: u32) -> PlainTable? {
  section_size = ((123 * patterns.size).ceil_div(100) + 32).ceil_div(3)
  var words_at = List.filled(3 * section_size, List<Str>())
  for word, _ in patterns {
    for cell in plain_cells_of(word, seed, section_size) { words_at[cell].push(word) }
  }

  var queue = List.filled_by(words_at.size, cell => cell), order = List<(Str, Size)>()
  while queue.pop() is some(cell) {
    if words_at[cell].size != 1 { continue }
    word = words_at[cell][0]
    order.push((word, cell))
    for touched in plain_cells_of(word, seed, section_size) {
      words_at[touched].retain(other => other != word)
      queue.push(touched)
    }
  }

  if order.size < patterns.size { return none }
  var plain = PlainTable { seed, section_size, cells: List.filled(3 * section_size, u8(0)) }
  for (word, cell) in reverse order {
    plain.cells[cell] = plain.lookup(word) ^ (patterns.get(word) else panic("it was supplied"))
  }

  plain
}

fn plain_build(entries: [Entry]) -> PlainTable fails BuildError {
  var patterns = Map<Str, Pattern>()
  for entry in entries {
    first = patterns.get_or_insert(entry.word, entry.pattern)
    if first != entry.pattern {
      fail :conflict(Conflict { word: entry.word, first, second: entry.pattern })
    }
  }

  for seed in 0..64 {
    if plain_try_seed(patterns, u32(seed)) is some(plain) { return plain }
  }

  fail :out_of_seeds(64)
}

fn PlainTable.save(self) -> List<u8> {
  var packed = List.filled((3 * @cells.size).ceil_div(8) + 1, u8(0))
  for bit in 0..3 * @cells.size {
    packed[bit / 8] |= ((@cells[bit / 3] >> (bit % 3)) & 1) << (bit % 8)
  }

  forged(1, @seed, u64(@section_size), packed)
}

// Expects the same error from both versions, or the same answers from a table that's no larger.
fn expect_same_as_plain(entries: [Entry]) {
  plain = plain_build(entries) catch expected {
    _ = build(entries) catch found {
      expect found == expected
      return
    }

    panic("only the plain version failed")
  }

  saved = build(entries).save()
  expect saved.size <= plain.save().size
  toy = load(saved)
  for entry in entries { expect toy.lookup(entry.word) == plain.lookup(entry.word) }
}

test "any entries give the plain version's answers, or its error" (tags: List<(Text, Pattern)>) {
  expect_same_as_plain(tags.map(((word, pattern)) => Entry { word, pattern }))
}

test "so do merged lists of made-up words, with and without conflicts" (seed: u32, count: u8) {
  var rng = random.new(seed)
  words = List.filled_by(Int(count) + 1, n => "{"ab".repeat(10).first_bytes(rng.below(20))}{n}")
  var entries = tagged(words)
  for _ in 0..rng.below(50) { entries.push(entries[rng.below(entries.size)]) }
  for _ in 0..rng.below(4) { entries[rng.below(entries.size)].pattern = u8(rng.below(8)) }
  rng.shuffle(edit entries)
  expect_same_as_plain(entries)
}

test "a table in format 1 gives the answers that it always did, even for unknown words" {
  words = numbered_words(each(0, 1, 500)) + List.filled_by(40, n => "z".repeat(n))
  entries = tagged(words)
  plain = plain_build(entries)
  toy = load(plain.save())
  expect_every_pattern(toy, entries)
  for n in 0..40 {
    expect toy.lookup("y".repeat(n)) == plain.lookup("y".repeat(n))
  }

  expect toy.save() == plain.save()
}

// The rest of this file reads formats 2 to 5 the slow way, so that a change to them is noticed.

fn number_in(bytes: [u8]) -> u64 {
  var number: u64 = 0
  for byte in reverse bytes { number = number * 256 + byte }
  number
}

fn plain_hash(word: [u8], seed: u32) -> u64 {
  n = word.size
  if n == 0 or n > 16 { return xxh.xxh64(word, seed) }

  var outer = number_in([word[0], 0, 0, 0, word[n - 1]]), inner = u64(word[n / 2])
  if n >= 4 {
    step = n / 8 * 4
    outer = number_in(concat([word[..4], word[n - 4..]]))
    inner = number_in(concat([word[step..step + 4], word[n - step - 4..n - step]]))
  }

  var state = u64(seed)
  a = outer ^ splitmix.next(edit state)
  b = inner ^ (splitmix.next(edit state) +% u64(n) *% 0x9e37_79b9_7f4a_7c15)
  (a *% b) ^ a.mul_high(b)
}

fn plain_lanes(hash: u64, starts: Int, window: Int) -> List<Size> {
  first = Int(hash.mul_high(u64(starts)))
  second = first + 1 + (Int(hash / 8) & (window - 1))
  third = first + 1 + window + (Int(hash / (1 << 19)) & (window - 1))
  [first, second, third].map(row => 8 * row + Int(hash % 8))
}

fn plain_answer(packed: [u8], cells: [Size]) -> u8 {
  var answer: u8 = 0
  for cell in cells {
    for k in 0..3 {
      answer ^= ((packed[(3 * cell + k) / 8] >> ((3 * cell + k) % 8)) & 1) << k
    }
  }

  answer
}

test "formats 2 and 3 give the plain reader's answers, for words of every size" (seed: u32) {
  var rng = random.new(seed)
  (starts, window) = (3 + 3 * rng.below(20), 3 * (1 << rng.below(6)))
  rows = starts + 2 * window
  packed = rng.bytes(3 * rows + 1)
  in_sections = load(forged(2, seed, u64(8 * rows / 3), packed))
  in_lanes = load(forged(3, seed, u64(starts + (window << 32)), packed))

  var word = ""
  for _ in 0..20 {
    hash = plain_hash(word, seed)
    expect in_sections.lookup(word) == plain_answer(packed, plain_sections(hash, 8 * rows / 3))
    expect in_lanes.lookup(word) == plain_answer(packed, plain_lanes(hash, starts, window))

    word.push(u8(rng.below(128)))
  }
}

test "so does format 3 with each window that `build` can choose" {
  (starts, window) = (70_001, 1 << each(1..=16))
  var rng = random.new(1)
  packed = rng.bytes(3 * (starts + 2 * window) + 1)
  toy = load(forged(3, 9, u64(starts + (window << 32)), packed))
  for word in numbered_words(200) {
    expect toy.lookup(word)
      == plain_answer(packed, plain_lanes(plain_hash(word, 9), starts, window))
  }
}

fn plain_passes(packed: [u8], bits: Size, cells: [Size], hash: u64) -> Bool {
  for k in 0..bits {
    ones = cells.count(cell => (packed[(bits * cell + k) / 8] >> ((bits * cell + k) % 8)) % 2 == 1)
    if ones % 2 != Int((splitmix.mix(hash) >> k) % 2) { return false }
  }

  true
}

test "formats 4 and 5 give the plain reader's answers, with any number of check bits" {
  set_time_limit(120s)
  (version, bits) = (u8(each(4, 5)), each(1..=16))
  (starts, window, rows) = (13, 4, 21)
  var rng = random.new(1)
  (packed, checks) = (rng.bytes(3 * rows + 1), rng.bytes(bits * rows + 3))
  layout = if version == 4 { 8 * rows / 3 } else { starts + (window << 32) }
  toy = load(forged(version, 9, u64(layout), concat([[u8(bits)], packed, checks])))

  // With many check bits, it takes a lot of words for a few to get through.
  var asked = 0, passed = 0
  while asked < 200 or passed < 2 {
    word = "word{asked}"
    hash = plain_hash(word, 9)
    cells = if version == 4 {
      plain_sections(hash, 8 * rows / 3)
    } else {
      plain_lanes(hash, starts, window)
    }

    check_cells =
      cells.map(cell => Size(if version == 4 { cell } else { cell % 8 * rows + cell / 8 }))
    expect toy.lookup(word) == plain_answer(packed, cells)
    if plain_passes(checks, bits, check_cells, hash) {
      expect toy.find(word) == plain_answer(packed, cells)
      passed += 1
    } else {
      expect toy.find(word) is none
    }

    asked += 1
  }
}

test "formats 6 to 9 answer as formats 2 to 5 do for the word in lower case" (seed: u32) {
  version: u8 = each(2, 3, 4, 5)
  (starts, window, rows) = (13, 4, 21)
  var rng = random.new(seed)
  (packed, checks) = (rng.bytes(3 * rows + 1), rng.bytes(rows + 3))
  layout = u64(if version is 2 | 4 { 8 * rows / 3 } else { starts + (window << 32) })
  body = if version < 4 { packed } else { concat([[u8(1)], packed, checks]) }
  exact = load(forged(version, seed, layout, body))
  caseless = load(forged(version + 4, seed, layout, body))
  expect caseless.ignores_capitals() and not exact.ignores_capitals()

  var word = ""
  for _ in 0..40 {
    expect caseless.lookup(word) == exact.lookup(word.lower_ascii())
    expect caseless.find(word) == exact.find(word.lower_ascii())

    word.push(u8(rng.below(128)))
  }
}
