import ./hashing { Hasher }

fn hash(word: Str, seed: u32 = 0) -> u64 { Hasher(:quick, seed).hash(word) }

test "an edge has one cell in each section" (edge: Edge, size: SectionSize) {
  (a, b, c) = cells_of(edge, size)
  expect 0 <= a < size <= b < 2 * size <= c < 3 * size
}

test "an edge carries its answer, which doesn't move it" (word: Text, seed: u32, wanted: Cell) {
  edge = edge_of(hash(word, seed), wanted)
  expect wanted_answer(edge) == wanted
  expect cells_of(edge, 1 << 54) == cells_of(hash(word, seed), 1 << 54)
  expect hash_of(edge, lane_of(hash(word, seed))) == hash(word, seed)
}

test "a fresh seed moves a word" {
  expect cells_of(hash("banana", 0), 1000) != cells_of(hash("banana", 1), 1000)
}

// If one cell could be guessed from the others, peeling would stall far more often.
test "similar words reach every combination of cells about equally" {
  var counts = Map<(Size, Size, Size), Int>()
  for n in 0..64_000 { counts.increment(cells_of(hash("word{n}"), 4)) }
  expect counts.size == 64
  expect counts.all((_, count) => 850 < count < 1150)
}

test "any hash has three different rows" (any_hash: u64, lanes: Lanes) {
  (a, b, c) = rows_of(any_hash, lanes)
  expect 0 <= a < b <= a + lanes.window < c <= a + 2 * lanes.window < lanes.row_count()
}

test "similar words reach every combination of a lane and rows about equally" {
  var counts = Map<(Lane, (Size, Size, Size)), Int>()
  for n in 0..64_000 {
    word_hash = hash("word{n}")
    counts.increment((lane_of(word_hash), rows_of(word_hash, Lanes { starts: 2, window: 2 })))
  }

  expect counts.size == 64
  expect counts.all((_, count) => 850 < count < 1150)
}
