import ./vocabulary { expect_every_pattern, numbered_words, tagged }

test "any vocabulary gets its patterns back" (patterns: Map<Text, Pattern>) {
  var entries = List<Entry>()
  for word, pattern in patterns { entries.push(Entry { word, pattern }) }
  expect_every_pattern(build(entries), entries)
}

test "every small size gets its patterns back, and so do some larger ones" {
  for count in List.filled_by(300, n => n) + [1000, 4096, 20_000] {
    words = numbered_words(count)
    entries = tagged(words)
    expect_every_pattern(build(entries), entries)
  }
}

test "words that barely differ are told apart" {
  long = "la".repeat(5000)
  words: List<Text> = [
    "",
    " ",
    "\0",
    "\0\0",
    "a",
    "A",
    "a ",
    "a\0",
    "\u{e9}",
    "e\u{301}",
    long,
    "{long}a",
    "{long}b",
  ]
  entries = tagged(words)
  expect_every_pattern(build(entries), entries)
}

test "an unknown word gets some pattern, even from an empty table" (word: Text, count: u8) {
  words = numbered_words(count)
  expect build(tagged(words)).lookup(word) < 8
}

// Returns a vocabulary for which peeling stalls with each of the first two seeds.
fn unlucky_words() -> List<Text> {
  for count in 0..2000 {
    words = numbered_words(count)
    if [0, 1].all(seed => try_seed(tagged(words), u32(seed)) is none) { return words }
  }

  panic("no vocabulary stalled twice")
}

test "a stall is followed by a fresh seed, until they run out" {
  words = unlucky_words()
  entries = tagged(words)
  toy = build(entries)
  expect toy.seed >= 2
  expect_every_pattern(toy, entries)

  needed = Int(toy.seed) + 1
  expect build(entries, max_seeds: needed).seed == toy.seed
  expect build(entries, max_seeds: needed - 1) fails :out_of_seeds(_)
  expect build(entries, max_seeds: 1) fails :out_of_seeds(1)
}
