// From 400,000 different words up, `build` peels in lanes and saves in format 3. These tests take
// it through each of its outcomes there, and just below.
import ./helpers/formats { seed_of, version_of }
import ./helpers/vocabulary { expect_every_pattern, numbered_words, tagged }
import ../stress { Conflict, Entry, build, load }

// 65,536 copies are as many as a cell can count, and more than a bucket has slots for.
test "one word that's repeated many thousands of times changes nothing, on either side" {
  set_time_limit(120s)
  words = numbered_words(each(399_999, 400_000))
  entries = tagged(words)
  toy = build(entries)
  again = List.filled(each(65_535, 65_536, 200_000), entries[123_456])
  expect build(again[..100] + entries.reversed() + again[100..]) == toy
}

test "half a million copies of one word make a table for one word" {
  set_time_limit(120s)
  entry = Entry { word: "again", pattern: 3 }
  expect build(List.filled(500_000, entry), max_seeds: 1) == build([entry])
}

test "the first conflict is named, even among many thousands of repeats" {
  set_time_limit(120s)
  words = numbered_words(400_000)
  entries = tagged(words) + List.filled(each(0, 70_000), Entry { word: "word399999", pattern: 7 })

  // The word that's contradicted first isn't the one that came first.
  late = [Entry { word: "word399999", pattern: 6 }, Entry { word: "word0", pattern: 1 }]
  expect build(entries + late[..each(1, 2)], max_seeds: 1) fails :conflict(Conflict {
    word: "word399999",
    first: 7,
    second: 6,
  })
}

test "a stall in lanes is followed by a fresh seed, unless there's none left" {
  set_time_limit(120s)

  // This is the first prefix whose words stall with seed 0.
  words = List.filled_by(400_000, n => "28-{n}")
  entries = tagged(words)
  expect build(entries, max_seeds: 1) fails :out_of_seeds(1)

  saved = build(entries, max_seeds: 2).save()
  expect version_of(saved) == 3 and seed_of(saved) == 1
  expect_every_pattern(load(saved), entries)
}

test "so it is with check bits, when capitals are ignored" {
  set_time_limit(120s)
  words = List.filled_by(400_000, n => "28-{n}")
  entries = tagged(words)
  expect build(entries, max_seeds: 1, check_bits: 3, ignore_capitals: true) fails :out_of_seeds(1)

  saved = build(entries, max_seeds: 2, check_bits: 3, ignore_capitals: true).save()
  expect saved.size == 365_666 and version_of(saved) == 9 and seed_of(saved) == 1
  expect_every_pattern(load(saved), entries)
}
