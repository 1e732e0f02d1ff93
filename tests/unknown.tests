// What a table gives for words that weren't supplied, and how many its check bits let through.
import ./helpers/vocabulary {
  expect_every_pattern, let_through, numbered_words, short_words, tagged, two_entries,
}
import ../stress { CheckBits, build, load }

test "an unknown word gets some pattern, even from an empty table" (word: Text, count: u8) {
  words = numbered_words(count)
  expect build(tagged(words)).lookup(word) < 8
}

test "only 0 to 16 check bits are accepted" {
  for bits in -20..300 { expect (CheckBits.of(bits) is not none) == (0 <= bits <= 16) }
}

test "two words with 16 check bits are known, and hardly any others are" {
  toy = load(build(two_entries(), check_bits: 16).save())
  expect toy.check_bits() == 16
  expect_every_pattern(toy, two_entries())
  expect let_through(toy, 100_000, n => "w{n}") <= 10
}

test "a million words with 8 check bits fit their room, and turn away near misses" {
  set_time_limit(120s)
  words = short_words(1_000_000)
  entries = tagged(words)
  saved = build(entries, check_bits: 8).save()
  expect saved.size <= 1_833_333

  toy = load(saved)
  expect_every_pattern(toy, entries)
  expect let_through(toy, 1_000_000, n => "W{n}") <= 4300
  expect let_through(toy, 1_000_000, n => "w{n}s") <= 4300
}

test "a table of no words turns others away too" {
  toy = build([], check_bits: 8)
  expect toy.save().size <= 132
  expect let_through(toy, 100_000, n => "w{n}") <= 500
}

test "each check bit about halves the near misses that get through, at every scale" {
  set_time_limit(120s)
  words = short_words(each(0, 1, 30, 1000, 50_000, 400_000))
  bits = each(1..=16)
  toy = build(tagged(words), check_bits: bits)
  count = 1 << 17
  expected = count >> bits
  for passed in [
    let_through(toy, count, n => "W{n}"),
    let_through(toy, count, n => "w{n}s"),
    let_through(toy, count, n => "w{n} is a much longer word"),
  ] {
    // That's at least five standard deviations.
    expect (passed - expected).abs() <= 5 * (expected.isqrt() + 1)
  }
}
