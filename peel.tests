import splitmix

import ./edges { SectionSize, cells_of }

fn solve(edges: [Edge], section_size: SectionSize) -> Peeled? {
  var graph = Graph(:sections(section_size))
  graph.add(edges, 0)
  graph.peeled()
}

// The plain version of peeling searches all the edges for one that has a cell to itself.
fn can_be_peeled(edges: [Edge], section_size: SectionSize) -> Bool {
  var left = edges.map(edge => cells_of(edge, section_size))
  while left.find_where(((a, b, c)) => {
    left.count(other => other.0 == a) == 1
      or left.count(other => other.1 == b) == 1
      or left.count(other => other.2 == c) == 1
  }) is some(at) {
    _ = left.remove(at)
  }

  left.is_empty()
}

fn random_edges(count: Size, seed: u64) -> List<Edge> {
  var state = seed
  List.filled_by(count, _ => splitmix.next(edit state))
}

// Checks `solve` against the plain version, and returns whether the edges were solved.
fn solves_like_plain_version(edges: [Edge], section_size: SectionSize) -> Bool {
  solved = solve(edges, section_size)
  expect (solved is not none) == can_be_peeled(edges, section_size)

  peeled = solved else return false
  var fingerprints = List.filled(3 * section_size, u16(0))
  peeled.place_fingerprints(edges, 0, edit fingerprints)
  (cells, check_values) = (peeled.values(), peeled.check_values(fingerprints))
  for edge in edges {
    (a, b, c) = cells_of(edge, section_size)
    expect u64(cells[a] ^ cells[b] ^ cells[c]) == edge % 8
    expect check_values[a] ^ check_values[b] ^ check_values[c] == fingerprint(edge / 8 * 8)
  }

  true
}

test "any edges are solved, unless the plain version stalls too" (edges: List<Edge>, size: u8) {
  _ = solves_like_plain_version(edges, Int(size) + 1)
}

test "crowded graphs are solved, unless the plain version stalls too" {
  var solved = 0
  for seed in 0..200 {
    solved += Int(solves_like_plain_version(random_edges(44, u64(seed)), 20))
  }

  expect 20 < solved < 180  // Both outcomes were tried.
}

test "an edge of all zeros isn't mistaken for no edge" {
  expect solves_like_plain_version([0, u64.max_value()], 5)
}

test "a repeated edge stalls, even past what a cell's degree can count" {
  repeats = each(2, 3, 255, 256, 257, 513, 65_535, 65_536, 65_537)
  expect solve(List.filled(repeats, u64(0x1234_5678_9abc_def5)), 1000) is none
}
