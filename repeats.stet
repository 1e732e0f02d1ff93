// Finds the edges that come more than once, which would stall peeling.
//
// Each edge is written to a slot that its hash chooses, and whatever it pushes out is set aside.
// An edge that was set aside is a repeat if its twin is what's left in the slot. The few others
// shared a slot by chance, and go through another round. Unlike probing a hash table, that has no
// branch on each edge for the processor to guess wrong.

import ./edges { Edge }

// The position of one of the hash's bits in an edge.
type Place = Int where 3 <= it < 64

// Each round chooses slots by the bits that start at one of these places, and leaves about a tenth
// of its edges. What's left in the end is sorted, so even crafted words can't make the search slow.
const places: [Place; 3] = [3, 18, 33]

// This many slots fit in the cache.
const most_slots = 1 << 15

// Fewer edges than this are sorted straight away.
const fewest_for_a_round = 12

// Two edges have the same hash, and want different answers.
pub type Clash {}

// It keeps its buffers from one search to the next.
pub type Finder {
  // Every copy of an edge but one.
  pub readonly repeats: List<Edge> = [],
  slots: List<Edge> = [],
  left: List<Edge> = [],
  spare: List<Edge> = [],
}

pub fn Finder.new() -> Finder { Finder {} }

// Adds the repeats among the edges of `parts`.
pub fn Finder.search(edit self, parts: [[Edge]]) fails Clash {
  if parts.sum(part => part.size) < fewest_for_a_round {
    @left.clear()
    for part in parts { @left.extend(part) }
  } else {
    round(parts, places[0], edit @slots, edit @left, edit @repeats)
  }

  for place in places[1..] {
    if @left.size < fewest_for_a_round { break }
    swap(edit @left, edit @spare)
    round([@spare[..]], place, edit @slots, edit @left, edit @repeats)
  }

  @left.sort()
  for at in 1..@left.size {
    if is_twin(@left[at], @left[at - 1]) { @repeats.push(@left[at]) }
  }
}

// Settles all the edges with some of the hashes, and makes `left` the rest.
simd fn round(
  parts: [[Edge]],
  place: Place,
  edit slots: List<Edge>,
  edit left: List<Edge>,
  edit repeats: List<Edge>,
) fails Clash {
  count = parts.sum(part => part.size)
  mask = min(4 << min(count, most_slots).bit_width(), most_slots) - 1

  // A slot is vacant while what's in it belongs in another.
  slots.clear()
  slots.grow_to(mask + 1, 0)
  slots[0] = u64.max_value()
  slot_bits = u64(mask) <<% place
  left.grow_to(count, 0)

  var aside = 0
  for part in parts {
    for edge in part {
      found = replace(edit slots[Int(edge >> place) & mask], edge)
      left[aside] = found
      aside += Int(((found ^ edge) & slot_bits) == 0)
    }
  }

  // Each edge is written to the ends of both lists, and only the right one grows.
  var left_end = 0, repeats_end = repeats.size
  repeats.grow_by(aside, 0)
  for at in 0..aside {
    edge = left[at]
    is_repeat = is_twin(edge, slots[Int(edge >> place) & mask])
    (left[left_end], repeats[repeats_end]) = (edge, edge)
    left_end += Int(not is_repeat)
    repeats_end += Int(is_repeat)
  }

  left.truncate(left_end)
  repeats.truncate(repeats_end)
}

inline fn is_twin(a: Edge, b: Edge) -> Bool fails Clash {
  if (a ^ b) -% 1 < 7 { fail Clash {} }  // They differ, and only in their answers.
  a == b
}
