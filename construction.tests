import ./edges { answer, lane_of }
import ./hashing { Hasher }
import ./stress { Entry }
import ./vocabulary { numbered_words, tagged }

// Only large tables are given lanes, so these tests ask for them.
test "lanes give every edge its answer, with or without repeats, and most seeds work" {
  words = numbered_words(each(0, 1, 100, 3000))
  entries = tagged(words)
  merged = entries + entries[..entries.size / 3] + entries[..entries.size / 20]
  layout = Layout.lanes(lanes_for(words.size + 100))
  var solved = 0
  for seed in 0..10 {
    hasher = Hasher(:quick, u32(seed))
    cells = solve_all(entries, hasher, layout)
    expect solve_all(merged, hasher, layout) == cells

    found = cells else continue
    for entry in entries {
      expect answer(hasher.hash(entry.word), layout, found) == entry.pattern
    }

    solved += 1
  }

  expect solved >= 7
}

fn solve_all(entries: [Entry], hasher: Hasher, layout: Layout) -> Cells? {
  buckets = Buckets.of(entries, hasher)
  solve(buckets, repeats_in(buckets), layout)
}

test "a stall in any one lane fails the table" {
  lane = each(0..lane_count)
  hasher = Hasher(:quick, 0)
  words = numbered_words(100).filter(word => lane_of(hasher.hash(word)) == lane)
  entry = Entry { word: words[0], pattern: 5 }
  layout = Layout.lanes(lanes_for(1000))
  no_repeats = List.filled(lane_count, List<Edge>())
  expect solve(Buckets.of([entry], hasher), no_repeats, layout) is not none
  expect solve(Buckets.of([entry, entry], hasher), no_repeats, layout) is none
}

test "no table has more cells than sections would take" {
  var count = 0
  while count < 20_000_000_000 {
    expect layout_for(count).cell_count() <= (123 * count).ceil_div(100) + 34
    count += 1 + count / 100
  }
}
