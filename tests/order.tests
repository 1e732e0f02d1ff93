// Repeating entries, or reordering them, makes no difference to a table. The layout changes from
// sections to lanes at 400,000 different words, so some tests try both sides of that.
import ./helpers/formats { version_of }
import ./helpers/vocabulary { numbered_words, short_words, tagged }
import ../stress { Entry, build }

test "repeats and order make no difference to the table" {
  words = numbered_words(each(1, 2, 50, 500))
  entries = tagged(words)
  toy = build(entries)
  expect build(entries.reversed()) == toy
  expect build(entries + entries) == toy
  expect build(entries + List.filled(1000, entries[0])) == toy
}

test "repeats don't use up a seed" {
  entry = Entry { word: "again", pattern: 3 }
  expect build([entry, entry], max_seeds: 1).lookup("again") == 3
}

test "repeats and order make no difference to the check cells, in either layout" {
  set_time_limit(120s)
  words = short_words(each(1, 500, 399_999, 400_000))
  entries = tagged(words)
  merged = entries.reversed() + entries[..entries.size / 3] + List.filled(70_000, entries[0])
  expect build(merged, check_bits: 13).save() == build(entries, check_bits: 13).save()
}

// 65,536 copies are as many as a cell can count, and more than a bucket has slots for.
test "one word that's repeated many thousands of times changes nothing, in either layout" {
  set_time_limit(120s)
  words = numbered_words(each(399_999, 400_000))
  entries = tagged(words)
  toy = build(entries)
  again = List.filled(each(65_535, 65_536, 200_000), entries[123_456])
  expect build(again[..100] + entries.reversed() + again[100..]) == toy
}

test "half a million copies of one word make a table for one word" {
  set_time_limit(120s)
  entry = Entry { word: "again", pattern: 3 }
  expect build(List.filled(500_000, entry), max_seeds: 1) == build([entry])
}

test "a word that's repeated in capitals takes no room, in each of formats 6 to 9" {
  set_time_limit(120s)
  (count, bits, version) = each((1, 0, 6), (400_000, 0, 7), (399_999, 3, 8), (400_000, 3, 9))
  words = short_words(count)
  shouted = words.map(word => word.upper_ascii())
  saved = build(tagged(shouted) + tagged(words), check_bits: bits, ignore_capitals: true).save()
  expect version_of(saved) == version

  // Only the version and the checksum differ from those of a table that doesn't ignore capitals.
  exact = build(tagged(words), check_bits: bits).save()
  expect saved[5..saved.size - 4] == exact[5..exact.size - 4]
}
