// A word that's given two different patterns is an error, which names the first such entry.
import ./helpers/vocabulary { expect_every_pattern, numbered_words, tagged }
import ../stress { BuildError, Conflict, Entry, build, build_within }

test "a word with two patterns is an error that names it" {
  words = numbered_words(100)
  entries = tagged(words) + [Entry { word: "word42", pattern: 5 }]
  conflict = Conflict { word: "word42", first: 2, second: 5 }
  expect build(entries, max_seeds: each(1, 64)) fails :conflict(Conflict {
    word: "word42",
    first: 2,
    second: 5,
  })

  expect "{BuildError.conflict(conflict)}" == `"word42" was given both pattern 2 and pattern 5`
}

// With so few words, most generated lists repeat one.
type Word = record | present | object

test "a build fails exactly when two entries disagree" (tags: List<(Word, Bool)>) {
  entries =
    tags.map(((word, is_verb)) => Entry { word: word.name, pattern: if is_verb { 1 } else { 0 } })
  if entries.any(a => entries.any(b => a.word == b.word and a.pattern != b.pattern)) {
    expect build(entries) fails :conflict(_)
  } else {
    expect_every_pattern(build(entries), entries)
  }
}

test "the first conflict is the one that's named, even when its entries are hashed far apart" {
  words = numbered_words(40_000)
  entries =
    tagged(words) + [Entry { word: "word9", pattern: 0 }, Entry { word: "word3", pattern: 0 }]
  expect build(entries) fails :conflict(Conflict { word: "word9", first: 1, second: 0 })
}

test "the first conflict is named, even among many thousands of repeats" {
  set_time_limit(120s)
  words = numbered_words(400_000)
  entries = tagged(words) + List.filled(each(0, 70_000), Entry { word: "word399999", pattern: 7 })

  // The word that's contradicted first isn't the one that came first.
  late = [Entry { word: "word399999", pattern: 6 }, Entry { word: "word0", pattern: 1 }]
  expect build(entries + late[..each(1, 2)], max_seeds: 1) fails :conflict(Conflict {
    word: "word399999",
    first: 7,
    second: 6,
  })
}

test "a conflict is reported whatever the budget" {
  entries = [Entry { word: "record", pattern: 1 }, Entry { word: "record", pattern: 2 }]
  expect build_within(entries, each(-1, 0, 100_000)) fails BuildError.conflict(Conflict {
    word: "record",
    first: 1,
    second: 2,
  })
}

test "two patterns for words that differ only in capitals conflict, if those are ignored" {
  entries = [Entry { word: "polish", pattern: 1 }, Entry { word: "Polish", pattern: 2 }]
  expect_every_pattern(build(entries), entries)
  expect build(entries, check_bits: each(0, 16), ignore_capitals: true) fails :conflict(Conflict {
    word: "Polish",
    first: 1,
    second: 2,
  })

  expect build_within(entries, each(0, 1000), ignore_capitals: true) fails BuildError.conflict(
    Conflict { word: "Polish", first: 1, second: 2 }
  )
}

test "the conflict is the first to be contradicted, and there's none if capitals count" {
  entries = [
    Entry { word: "US", pattern: 2 },
    Entry { word: "Polish", pattern: 1 },
    Entry { word: "POLISH", pattern: 1 },
    Entry { word: "polish", pattern: 2 },
    Entry { word: "us", pattern: 0 },
  ]
  expect_every_pattern(build(entries), entries)
  _ = build(entries, ignore_capitals: true) catch error {
    expect "{error}" == `"polish" was given both pattern 1 and pattern 2`
    return
  }

  panic("a conflict was missed")
}

// With so few words, most generated lists have one in two forms.
const forms: [Str] = [
  "august", "August", "AUGUST", "été", "Été", "Antidisestablishment", "antidisestablishmenT",
]

test "the first entry that contradicts an earlier one is named as it's written" (
  tags: List<(u8, Bool)>,
) {
  entries = tags.map(((n, is_noun)) => Entry {
    word: forms[n % forms.size],
    pattern: if is_noun { 1 } else { 2 },
  })

  for at, entry in entries {
    earlier =
      entries[..at].first_where(other => other.word.equals_no_case_ascii(entry.word)) else continue
    if earlier.pattern == entry.pattern { continue }
    _ = build(entries, ignore_capitals: true) catch found {
      expect found
        == :conflict(Conflict { word: entry.word, first: earlier.pattern, second: entry.pattern })
      return
    }

    panic("a conflict was missed")
  }

  expect_every_pattern(build(entries, ignore_capitals: true), entries)
}
