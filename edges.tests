test "an edge has one cell in each section" (edge: Edge, size: SectionSize) {
  (a, b, c) = cells_of(edge, size)
  expect 0 <= a < size <= b < 2 * size <= c < 3 * size
}

test "an edge carries its answer, which doesn't move it" (word: Text, seed: u32, wanted: Cell) {
  edge = edge_of(word, Hasher(:quick, seed), wanted)
  expect wanted_answer(edge) == wanted
  expect cells_of(edge, 1 << 54) == cells_of(edge_of(word, Hasher(:quick, seed)), 1 << 54)
}

test "a fresh seed moves a word" {
  places = [0, 1].map(seed => cells_of(edge_of("banana", Hasher(:quick, u32(seed))), 1000))
  expect places[0] != places[1]
}

// If one cell could be guessed from the others, peeling would stall far more often.
test "similar words reach every combination of cells about equally" {
  var counts = Map<(Size, Size, Size), Int>()
  for n in 0..64_000 {
    counts.increment(cells_of(edge_of("word{n}", Hasher(:quick, 0)), 4))
  }

  expect counts.size == 64
  expect counts.all((_, count) => 850 < count < 1150)
}

test "an edge has three different rows, whatever its answer" (edge: Edge, lanes: Lanes) {
  (a, b, c) = rows_of(edge, lanes)
  expect 0 <= a < b <= a + lanes.window < c <= a + 2 * lanes.window < lanes.row_count()
  expect rows_of(edge ^ 7, lanes) == (a, b, c) and lane_of(edge ^ 7) == lane_of(edge)
}

test "similar words reach every combination of a lane and rows about equally" {
  var counts = Map<(Lane, (Size, Size, Size)), Int>()
  for n in 0..64_000 {
    edge = edge_of("word{n}", Hasher(:quick, 0))
    counts.increment((lane_of(edge), rows_of(edge, Lanes { starts: 2, window: 2 })))
  }

  expect counts.size == 64
  expect counts.all((_, count) => 850 < count < 1150)
}
