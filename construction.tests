import ./edges { answer, lane_of, passes }
import ./hashing { Hasher }
import ./stress { Entry }
import ./tests/helpers/vocabulary { numbered_words, tagged }

// Only large tables are given lanes, so these tests ask for them.
test "lanes give every edge its answer, with or without repeats, and most seeds work" {
  words = numbered_words(each(0, 1, 100, 3000))
  entries = tagged(words)
  merged = entries + entries[..entries.size / 3] + entries[..entries.size / 20]
  layout = Layout.lanes(lanes_for(words.size + 100))
  bits: CheckBits = each(0, 1, 11, 16)
  var solved = 0
  for seed in 0..10 {
    hasher = Hasher(:quick, u32(seed))
    cells = solve_all(entries, hasher, layout, bits)
    expect solve_all(merged, hasher, layout, bits) == cells

    (found, checks) = cells else continue
    for entry in entries {
      expect answer(hasher.hash(entry.word), layout, found) == entry.pattern
      expect passes(hasher.hash(entry.word), layout, checks)
    }

    solved += 1
  }

  expect solved >= 7
}

fn solve_all(
  entries: [Entry],
  hasher: Hasher,
  layout: Layout,
  bits: CheckBits,
) -> (Cells, Checks)? {
  buckets = Buckets.of(entries, hasher)
  solve(buckets, repeats_in(buckets), layout, bits)
}

test "a stall in any one lane fails the table" {
  lane = each(0..lane_count)
  hasher = Hasher(:quick, 0)
  words = numbered_words(100).filter(word => lane_of(hasher.hash(word)) == lane)
  entry = Entry { word: words[0], pattern: 5 }
  layout = Layout.lanes(lanes_for(1000))
  no_repeats = List.filled(lane_count, List<Edge>())
  expect solve(Buckets.of([entry], hasher), no_repeats, layout, each(0, 8)) is not none
  expect solve(Buckets.of([entry, entry], hasher), no_repeats, layout, each(0, 8)) is none
}

test "the last defense notices check cells that would turn a word away" {
  words = numbered_words(10)
  buckets = Buckets.of(tagged(words), Hasher(:quick, 0))
  layout = layout_for(1000)
  (cells, checks) = solve(buckets, repeats_in(buckets), layout, 8) else panic("it stalled")
  expect buckets.are_answered(layout, cells, checks)

  blank = Checks.of(8, cells.count, List.filled(cells.count, u16(0)))
  expect not buckets.are_answered(layout, cells, blank)
}

test "no table has more cells than sections would take" {
  var count = 0
  while count < 20_000_000_000 {
    expect layout_for(count).cell_count() <= (123 * count).ceil_div(100) + 34
    count += 1 + count / 100
  }
}
