// Vocabularies that several files of tests share, and ways to ask a table for their words.
import ../../stress { Entry, Pattern, Table }

pub fn numbered_words(count: Size) -> List<Text> { List.filled_by(count, n => "word{n}") }

// Returns w0, w1 and so on.
pub fn short_words(count: Size) -> List<Text> { List.filled_by(count, n => "w{n}") }

// Gives the words each of the eight patterns in turn.
pub fn tagged(words: [Text]) -> List<Entry> {
  var entries = List<Entry>()
  for n, word in words { entries.push(Entry { word, pattern: u8(n % 8) }) }
  entries
}

// Two words of each size that the hash treats in its own way, and of the sizes between. The saved
// tables in tests/tables/ were made from these, so they mustn't change.
pub fn words_of_every_size() -> List<Text> {
  var words: List<Text> = ["", "na\u{ef}ve", "\u{1f9f8}"]
  for size in 1..=40 {
    words.push("pneumonoultramicroscopicsilicovolcanoconiosis".first_bytes(size))
    words.push("hippopotomonstrosesquippedaliophobically".last_bytes(size))
  }

  words
}

pub fn two_entries() -> List<Entry> {
  [Entry { word: "rabbit", pattern: 1 }, Entry { word: "banana", pattern: 4 }]
}

pub fn expect_every_pattern(toy: Table, entries: [Entry]) {
  for entry in entries {
    expect toy.lookup(entry.word) == entry.pattern
    expect toy.find(entry.word) == entry.pattern
  }
}

pub fn expect_pattern(toy: Table, pattern: Pattern, words: [Str]) {
  expect_every_pattern(toy, words.map(word => Entry { word, pattern }))
}

// Returns how many of `count` words get a pattern, each of which has to be the lookup's.
pub fn let_through(toy: Table, count: Size, word_for: fn(Size) -> Text) -> Int {
  var passed = 0
  for n in 0..count {
    word = word_for(n)
    pattern = toy.find(word) else continue
    expect pattern == toy.lookup(word)
    passed += 1
  }

  passed
}
