// Finds the edges that come more than once, which would stall peeling.
//
// Each edge is written to a slot that its hash chooses, and whatever it pushes out is set aside.
// An edge that was set aside is a repeat if its twin is what's left in the slot. The few others
// shared a slot by chance, and go through another round. Unlike probing a hash table, that has no
// branch on each edge for the processor to guess wrong.

part proofs/repeats

import ./edges { Edge }

// How far an edge is shifted right, to bring some of its hash's bits to the bottom.
type Shift = Int where 3 <= it <= 49

// Each round chooses slots after one of these shifts, and leaves about a tenth of its edges. What's
// left in the end is sorted, so even crafted words can't make the search slow.
const shifts: [Shift; 3] = [3, 18, 33]

// This many slots fit in the cache.
const most_slots = 1 << 15

// A mask that picks a slot.
type Mask = Int where 1 <= it < most_slots

// Fewer edges than this are sorted straight away.
const fewest_for_a_round = 12

// Two edges have the same hash, and want different answers.
pub type Clash {}

// It keeps its buffers from one search to the next.
pub type Finder {
  // Every copy of an edge but one.
  pub readonly repeats: List<Edge> = [],
  slots: List<Edge> = [],
  left: List<Edge> = [],
  spare: List<Edge> = [],
}

pub fn Finder.new() -> Finder { Finder {} }

pub spec fn is_clash(a: Edge, b: Edge) -> Bool { a != b and a >> 3 == b >> 3 }

pub spec fn has_clash(edges: [Edge]) -> Bool {
  any a in edges {
    any b in edges { is_clash(a, b) }
  }
}

// How many times an edge comes again after its first.
pub spec fn extra_copies(edges: [Edge], edge: Edge) -> Int { max(edges.count_of(edge) - 1, 0) }

pub spec fn joined(parts: [[Edge]]) -> [Edge] { parts.flat_map(part => part) }

// Adds the repeats among the edges of `parts`.
internal fn Finder.search(edit self, parts: [[Edge]]) fails Clash {
  proved require joined(parts).size <= 1 << 48
  claim never panics
  claim terminates
  claim fails == has_clash(joined(parts))
  claim if succeeds {
    every edge: Edge {
      @repeats.count_of(edge) == (old @repeats).count_of(edge) + extra_copies(joined(parts), edge)
    }
  }

  if size_of(parts) < fewest_for_a_round {
    @left.clear()
    for at, part in parts {
      invariant @left == joined(parts[..at])

      @left.extend(part)
    }
  } else {
    round(parts, shifts[0], edit @slots, edit @left, edit @repeats)
  }

  for shift in shifts[1..] {
    invariant is_reduced(joined(parts), old @repeats, @left, @repeats)

    if @left.size < fewest_for_a_round { break }
    swap(edit @left, edit @spare)
    round([@spare[..]], shift, edit @slots, edit @left, edit @repeats)
  }

  @left.sort()
  add_sorted_repeats(@left, edit @repeats)
}

inline fn size_of(parts: [[Edge]]) -> Size {
  proved require joined(parts).size <= 1 << 48
  claim never panics
  claim result == joined(parts).size

  var size = 0
  for at, part in parts {
    invariant size == joined(parts[..at]).size

    size += part.size
  }

  size
}

inline fn add_sorted_repeats(edges: [Edge], edit repeats: List<Edge>) fails Clash {
  proved require every j in 0..edges.size {
    every i in 0..j { edges[i] <= edges[j] }
  }

  claim fails == has_clash(edges)
  claim if succeeds { is_reduced(edges, old repeats, [], repeats) }

  for at in 1..edges.size {
    invariant is_reduced(edges[..min(at, edges.size)], old repeats, [], repeats)

    if is_twin(edges[at], edges[at - 1]) { repeats.push(edges[at]) }
  }
}

// Settles all the edges with some of the hashes, and makes `left` the rest.
simd fn round(
  parts: [[Edge]],
  shift: Shift,
  edit slots: List<Edge>,
  edit left: List<Edge>,
  edit repeats: List<Edge>,
) fails Clash {
  proved require joined(parts).size <= 1 << 48
  claim never panics
  claim terminates
  claim if fails {
    has_clash(joined(parts))
  } else {
    is_reduced(joined(parts), old repeats, left, repeats)
  }

  count = size_of(parts)
  mask = min(4 << min(count, most_slots).bit_width(), most_slots) - 1

  // A slot is vacant while what's in it belongs in another.
  slots.clear()
  slots.grow_to(mask + 1, 0)
  slots[0] = u64.max_value()
  left.grow_to(count, 0)

  aside = set_aside(parts, shift, mask, edit slots, edit left)
  proof a_round_reduces(joined(parts), left[..aside], shift, mask, slots, repeats)
  sift(aside, shift, mask, slots, edit left, edit repeats)
}

inline fn slot_of(edge: Edge, shift: Shift, mask: Mask) -> Size { Int(edge >> shift) & mask }

// Writes each edge to its slot. Those that are pushed out go at the start of `left`, and it returns
// how many there are.
inline fn set_aside(
  parts: [[Edge]],
  shift: Shift,
  mask: Mask,
  edit slots: [Edge],
  edit left: [Edge],
) -> Size {
  require slots.size == mask + 1
  proved require joined(parts).size <= left.size
  proved require every edge: Edge { not is_in_slot(edge, shift, mask, slots) }
  claim result <= left.size
  claim every edge: Edge {
    joined(parts).count_of(edge)
      == left[..result].count_of(edge) + Int(is_in_slot(edge, shift, mask, slots))
  }

  slot_bits = u64(mask) <<% shift
  var aside = 0
  spec var seen = List<Edge>()
  for number, part in parts {
    invariant seen == joined(parts[..number]) and 0 <= aside <= seen.size <= left.size
    invariant every edge: Edge {
      seen.count_of(edge)
        == left[..aside].count_of(edge) + Int(is_in_slot(edge, shift, mask, slots))
    }

    for at, edge in part {
      invariant seen == joined(parts[..number]) + part[..at]
        and 0 <= aside <= seen.size <= left.size
      invariant every other: Edge {
        seen.count_of(other)
          == left[..aside].count_of(other) + Int(is_in_slot(other, shift, mask, slots))
      }

      found = replace(edit slots[slot_of(edge, shift, mask)], edge)
      left[aside] = found
      prove (((found ^ edge) & slot_bits) == 0)
        == (slot_of(found, shift, mask) == slot_of(edge, shift, mask)) by bits
      aside += Int(((found ^ edge) & slot_bits) == 0)
      spec seen = seen + [edge]
    }
  }

  aside
}

// Moves an edge from the first `aside` of `left` to `repeats` if its twin is in its slot.
inline fn sift(
  aside: Size,
  shift: Shift,
  mask: Mask,
  slots: [Edge],
  edit left: List<Edge>,
  edit repeats: List<Edge>,
) fails Clash {
  spec edges = (old left)[..aside]

  require slots.size == mask + 1, aside <= left.size
  claim fails == clashes_with_slots(edges, shift, mask, slots)
  claim if succeeds {
    left == unsettled(edges, shift, mask, slots)
      and repeats == old repeats + settled(edges, shift, mask, slots)
  }

  // Each edge is written to the ends of both lists, and only the right one grows.
  var left_end = 0, repeats_end = repeats.size
  repeats.grow_by(aside, 0)
  for at in 0..aside {
    invariant every later in at..aside { left[later] == edges[later] }
    invariant left[..left_end] == unsettled(edges[..at], shift, mask, slots)
    invariant repeats[..repeats_end] == old repeats + settled(edges[..at], shift, mask, slots)
    invariant not clashes_with_slots(edges[..at], shift, mask, slots)

    edge = left[at]
    is_repeat = is_twin(edge, slots[slot_of(edge, shift, mask)])
    (left[left_end], repeats[repeats_end]) = (edge, edge)
    left_end += Int(not is_repeat)
    repeats_end += Int(is_repeat)
  }

  left.truncate(left_end)
  repeats.truncate(repeats_end)
}

inline fn is_twin(a: Edge, b: Edge) -> Bool fails Clash {
  claim fails == is_clash(a, b)
  claim if succeeds { result == (a == b) }

  if (a ^ b) -% 1 < 7 { fail Clash {} }  // They differ, and only in their answers.
  a == b
}
