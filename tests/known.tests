// Every word that was supplied gets its own pattern back, from a table that fits its room.
import ./helpers/vocabulary { expect_every_pattern, numbered_words, short_words, tagged }
import ../stress { CheckBits, Entry, Pattern, build, load }

test "any vocabulary is known, with or without check bits, before and after saving" (
  patterns: Map<Text, Pattern>,
  some_bits: CheckBits,
) {
  var entries = List<Entry>()
  for word, pattern in patterns { entries.push(Entry { word, pattern }) }
  for bits in [0, some_bits] {
    toy = build(entries, check_bits: bits)
    loaded = load(toy.save())
    expect toy.check_bits() == bits and loaded == toy
    expect_every_pattern(toy, entries)
    expect_every_pattern(loaded, entries)
  }
}

test "every small size gets its patterns back, and so do some larger ones" {
  for count in List.filled_by(300, n => n) + [1000, 4096, 20_000] {
    words = numbered_words(count)
    entries = tagged(words)
    expect_every_pattern(build(entries), entries)
  }
}

test "words that barely differ are told apart" {
  long = "la".repeat(5000)
  words: List<Text> = [
    "",
    " ",
    "\0",
    "\0\0",
    "a",
    "A",
    "a ",
    "a\0",
    "\u{e9}",
    "e\u{301}",
    long,
    "{long}a",
    "{long}b",
  ]
  entries = tagged(words)
  expect_every_pattern(build(entries), entries)
}

test "every small size survives saving and loading, in four bits a word and 36 bytes" {
  for count in 0..300 {
    words = numbered_words(count)
    entries = tagged(words)
    saved = build(entries).save()
    expect saved.size <= count / 2 + 36
    expect_every_pattern(load(saved), entries)
  }
}

test "small tables fit their room, on both sides of 1,000 words" {
  set_time_limit(120s)
  bits = each(0..=16)
  for count in List.filled_by(100, n => n) + List.filled_by(30, n => 990 + n) {
    words = short_words(count)
    entries = tagged(words)
    saved = build(entries, check_bits: bits).save()
    expect saved.size <= count * (3 + bits) / 6 + if count < 1000 { 36 + 12 * bits } else { 0 }
    expect_every_pattern(load(saved), entries)
  }
}
