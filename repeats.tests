import random

// The plain version returns none for a clash.
fn plain_repeats(edges: [Edge]) -> List<Edge>? {
  var first_with_hash = Map<u64, Edge>(), repeats = List<Edge>()
  for edge in edges {
    if first_with_hash.has(edge / 8) { repeats.push(edge) }
    if first_with_hash.get_or_insert(edge / 8, edge) != edge { return none }
  }

  repeats.sorted()
}

fn expect_plain_repeats(edges: [Edge], cut: Size) {
  // A search mustn't be affected by what an earlier one left in the buffers.
  var finder = Finder()
  var distinct = Map.of(edges, edge => (edge / 8, edge)).values()
  finder.search([distinct[..]])
  expect finder.repeats.is_empty()

  finder.search([edges[..cut], edges[cut..]]) catch _ {
    expect plain_repeats(edges) is none
    return
  }

  expect plain_repeats(edges) == finder.repeats.sorted()
}

test "the repeats are the plain version's, however many edges share slots" (
  seed: u32,
  count: u8,
  has_clash: Bool,
) {
  // Hashes that differ in only some of their bits get through one round, or two, or all three.
  var rng = random.new(seed)
  varying = (u64.max_value() <<% rng.below(64)) & ~u64(7)
  var edges = List<Edge>()
  for _ in 0..=Int(count) {
    hash = rng.next() & varying
    edges.push(hash | (hash >> 61))
  }

  for _ in 0..rng.below(100) { edges.push(edges[rng.below(edges.size)]) }
  if has_clash {
    edges.push(edges[rng.below(edges.size)] ^ u64(1 + rng.below(7)))
  }

  rng.shuffle(edit edges)
  expect_plain_repeats(edges, rng.below(edges.size + 1))
}

test "an edge of all zeros or all ones isn't mistaken for a vacant slot" {
  edge: Edge = each(0, u64.max_value())
  expect_plain_repeats(List.filled(each(0, 1, 2, 11, 12, 100), edge), 0)
}

test "there may be more edges than slots" {
  var rng = random.new(1)
  edges = List.filled_by(most_slots + 100, _ => rng.next())
  expect_plain_repeats(edges + edges[..1000], 77)
}
