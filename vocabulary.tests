// Vocabularies that several files of tests share.
import ./stress { Entry, Table }

pub fn numbered_words(count: Size) -> List<Text> { List.filled_by(count, n => "word{n}") }

// Gives the words each of the eight patterns in turn.
pub fn tagged(words: [Text]) -> List<Entry> {
  var entries = List<Entry>()
  for n, word in words { entries.push(Entry { word, pattern: u8(n % 8) }) }
  entries
}

pub fn expect_every_pattern(toy: Table, entries: [Entry]) {
  for entry in entries { expect toy.lookup(entry.word) == entry.pattern }
}
