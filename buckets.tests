import ./stress { Pattern }
import ./tests/helpers/vocabulary { numbered_words, tagged }

fn expect_every_edge_once(entries: [Entry], hasher: Hasher) {
  buckets = Buckets.of(entries, hasher)
  var found = List<(u64, Pattern)>(), homes = Map<u64, Int>(), number = 0
  for lane in 0..lane_count {
    for range in 0..buckets.range_count() {
      for part in buckets.parts(lane, range) {
        for edge in part {
          // Repeats and clashes are only looked for within a bucket.
          expect homes.get_or_insert(hash_of(edge, lane), number) == number
          found.push((hash_of(edge, lane), wanted_answer(edge)))
        }
      }

      number += 1
    }
  }

  expect found.sorted() == entries.map(entry => (hasher.hash(entry.word), entry.pattern)).sorted()
}

test "each entry's edge is in its lane's buckets" (tags: List<(Text, Pattern)>, seed: u32) {
  entries = tags.map(((word, pattern)) => Entry { word, pattern })
  expect_every_edge_once(entries, Hasher(:quick, seed))
}

test "that holds with several batches, and several buckets in a lane" {
  words = numbered_words(32_768) + numbered_words(32_769)
  expect_every_edge_once(tagged(words), Hasher(:quick, 0))
}

test "the check notices one wrong answer in any batch" {
  words = numbered_words(smallest_batch + 1)
  var entries = words.map(word => Entry { word, pattern: 0 })
  zeros = Cells.of([0, 0, 0])
  expect Buckets.of(entries, Hasher(:quick, 0))
    .are_answered(:sections(1), zeros, Checks.of(0, 3, []))
  entries[each(0, smallest_batch)].pattern = 4
  expect not Buckets.of(entries, Hasher(:quick, 0))
    .are_answered(:sections(1), zeros, Checks.of(0, 3, []))
}
