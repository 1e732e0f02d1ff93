// Finds values for the cells that give every edge its answer.
//
// If only one edge touches a cell, that cell can be set last, to whatever makes the edge's answer
// right. So the edge is set aside, or peeled, which may leave other cells with only one edge. If
// every edge comes off like this, filling their cells in the reverse order satisfies them all.

import ./cells { Cell, Lane }
import ./edges { Edge, Layout, hash_of, places_of, wanted_answer }

// How one of an edge's three cells sees that edge. From the top, it has:
//
//   22 bits   the step from this cell to the edge's next one, which may be negative
//   22 bits   the step from there to the remaining one
//    4 bits   the answer that's wanted
//   16 bits   the number 1
//
// A cell keeps only the sum of its links, which is meant to wrap. The lowest bits of that count its
// edges, and once the count is 1, the sum is the link.
type Link = Int

const first_step_at = 42
const second_step_at = 20
const wanted_at = 16
const count_mask = (1 << wanted_at) - 1

// An edge's cells have to be closer together than this.
const reach = 1 << 21

// The answer and the count, which are the same in all three of an edge's links.
inline fn tail_of(link: Link) -> Int { link & ((1 << second_step_at) - 1) }

inline fn link_of(first_step: Int, second_step: Int, tail: Int) -> Link {
  (first_step <<% first_step_at) +% (second_step <<% second_step_at) +% tail
}

// Returns the links of the edge's next cell and its remaining one. The three steps go around in a
// circle, so they add up to 0, and the three links add up to three tails.
inline fn other_links(link: Link, first_step: Int, second_step: Int, tail: Int) -> (Link, Link) {
  next = link_of(second_step, -(first_step + second_step), tail)
  (next, 3 * tail -% link -% next)
}

inline fn steps_of(link: Link) -> (Int, Int) {
  // A negative second step has borrowed from the first, so the first is rounded to the nearest.
  first = (link +% (1 << (first_step_at - 1))) >> first_step_at
  (first, (link <<% (64 - first_step_at)) >> (64 - first_step_at + second_step_at))
}

// The edges that haven't been peeled, as a sum of links for each cell.
pub type Graph { layout: Layout, sums: List<Link>, edge_count: Int = 0 }

pub inline fn Graph.new(layout: Layout) -> Graph {
  Graph { layout, sums: List.filled(layout.graph_size(), 0) }
}

// Adds some of a lane's edges.
pub inline fn Graph.add(edit self, edges: [Edge], lane: Lane) {
  for edge in edges {
    add_links(edit @sums, places_of(hash_of(edge, lane), @layout), wanted_answer(edge), 1)
  }

  @edge_count += edges.size
}

// Takes away one copy of each of some edges that were added.
pub inline fn Graph.remove(edit self, edges: [Edge], lane: Lane) {
  for edge in edges {
    add_links(edit @sums, places_of(hash_of(edge, lane), @layout), wanted_answer(edge), -1)
  }

  @edge_count -= edges.size
}

inline fn add_links(edit sums: [Link], cells: (Size, Size, Size), wanted: Cell, times: Int) {
  require cells.0 < cells.1 < cells.2 < cells.0 + reach

  (a, b, c) = cells
  tail = (Int(wanted) << wanted_at) + 1
  link = link_of(b - a, c - b, tail)
  (b_link, c_link) = other_links(link, b - a, c - b, tail)
  sums[a] = sums[a] +% times *% link
  sums[b] = sums[b] +% times *% b_link
  sums[c] = sums[c] +% times *% c_link
}

// Returns a value for each cell, or none if peeling stalls, as it always does if two edges have the
// same three cells.
pub fn Graph.solve(take self) -> List<u8>? {
  var sums = take @sums
  order = try peel(edit sums, @edge_count)
  fill(sums, order)
}

// Returns the cells in the order that they came to have one edge. Each is left with the link of the
// edge that was peeled from it, or with 0 if that edge was peeled from another of its cells first.
simd fn peel(edit sums: [Link], edge_count: Size) -> List<u32>? {
  require sums.size < 1 << 32

  // A cell joins the queue when its count is 1, which happens at most once. That's hard to predict,
  // so each cell is written just past the end, and the end only moves if the cell belongs there.
  var queue = List.filled(sums.size + 1, u32(0)), end = 0, links = 0
  for cell, sum in sums {
    queue[end] = u32(cell)
    end += Int((sum & count_mask) == 1)
    links += sum & count_mask
  }

  // A count has overflowed. The average is under 3, so that takes words that were crafted for it.
  if links != 3 * edge_count { return none }

  var next = 0, peeled = 0
  while next < end {
    // If the link is 0, so are its steps, and all of this changes nothing. That saves a branch.
    a = Int(queue[next])
    link = sums[a]
    (a_to_b, b_to_c) = steps_of(link)
    (b_link, c_link) = other_links(link, a_to_b, b_to_c, tail_of(link))
    for (cell, gone) in [(a + a_to_b, b_link), (a + a_to_b + b_to_c, c_link)] {
      left = sums[cell] -% gone
      sums[cell] = left
      queue[end] = u32(cell)
      end += Int((left & count_mask) == 1)
    }

    peeled += link & 1
    next += 1
  }

  if peeled < edge_count { return none }
  queue.truncate(end)
  queue
}

simd fn fill(sums: [Link], order: [u32]) -> List<u8> {
  var values = List.filled(sums.size, u8(0))
  for a in reverse order {
    link = sums[a]
    (a_to_b, b_to_c) = steps_of(link)
    b = a + a_to_b
    values[a] = values[b] ^ values[b + b_to_c] ^ u8((link >> wanted_at) & 7)
  }

  values
}
