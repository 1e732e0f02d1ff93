// Which spellings of a word get its pattern, in a table that ignores capitals.
import ./helpers/vocabulary {
  expect_every_pattern, expect_pattern, let_through, short_words, tagged, two_entries,
  words_of_every_size,
}
import ../stress { Entry, build, load }

test "a word gets its pattern however it's capitalized, before and after saving" {
  built = build(two_entries(), check_bits: 16, ignore_capitals: true)
  for toy in [load(built.save()), built] {
    expect toy.ignores_capitals() and toy.check_bits() == 16
    expect_pattern(toy, 4, ["banana", "Banana", "BANANA", "bAnAnA"])
    expect_pattern(toy, 1, ["Rabbit"])
  }
}

test "the dictionary may have capitals" {
  entries = [Entry { word: "London", pattern: 1 }, Entry { word: "McDonald", pattern: 4 }]
  toy = load(build(entries, ignore_capitals: true).save())
  expect_pattern(toy, 1, ["London", "london", "LONDON"])
  expect_pattern(toy, 4, ["McDonald", "mcdonald"])
}

test "a million words are known in capitals, and near misses are still turned away" {
  set_time_limit(120s)
  words = short_words(1_000_000)
  saved = build(tagged(words), check_bits: 8, ignore_capitals: true).save()
  expect saved.size <= 1_833_333

  toy = load(saved)
  shouted = words.map(word => word.upper_ascii())
  expect_every_pattern(toy, tagged(shouted))
  expect let_through(toy, 1_000_000, n => "W{n}S") <= 4300
}

// Each of these pairs differs in the same bit as a capital and its small letter.
test "only the letters A to Z are affected, in short words and long ones" {
  (known, other) = each(("é", "É"), ("[", "\{"), ("@", "`"))
  ending = each("", " and enough letters to make it long")
  words = List.filled_by(1000, n => "{known}{n}{ending}")
  toy = build(words.map(word => Entry { word, pattern: 2 }), check_bits: 16, ignore_capitals: true)
  expect let_through(toy, 1000, n => "{other}{n}{ending}") <= 3
}

test "words of every size are known in capitals" {
  words = words_of_every_size() + ["La".repeat(5000)]
  toy = build(tagged(words), check_bits: each(0..=16), ignore_capitals: true)
  shouted = words.map(word => word.upper_ascii())
  expect_every_pattern(load(toy.save()), tagged(shouted))
}

test "an accented letter has to keep its case and its Unicode form" {
  toy = build([Entry { word: "caf\u{e9}", pattern: 1 }], check_bits: 16, ignore_capitals: true)
  expect_pattern(toy, 1, ["caf\u{e9}", "Caf\u{e9}", "CAF\u{e9}"])
  expect toy.find("CAF\u{c9}") is none and toy.find("cafe\u{301}") is none
}
