// Finds values for the cells that give every edge its answer.
//
// If only one edge touches a cell, that cell can be set last, to whatever makes the edge's answer
// right. So the edge is set aside, or peeled, which may leave other cells with only one edge. If
// every edge comes off like this, filling their cells in the reverse order satisfies them all.

part proofs/links

import ./cells { Cell, Lane }
import ./edges { Edge, Equation, Layout, copies_in, equation_of, hash_of, places_of, wanted_answer }

// How one of an edge's three cells sees that edge. From the top, it has:
//
//   22 bits   the step from this cell to the edge's next one, which may be negative
//   22 bits   the step from there to the remaining one
//    4 bits   the answer that's wanted
//   16 bits   the number 1
//
// A cell keeps only the sum of its links, which is meant to wrap. The lowest bits of that count its
// edges, and once the count is 1, the sum is the link.
type Link = Int

const first_step_at = 42
const second_step_at = 20
const wanted_at = 16
const count_mask = (1 << wanted_at) - 1

// An edge's cells have to be closer together than this.
const reach = 1 << 21

// The answer and the count, which are the same in all three of an edge's links.
inline fn tail_of(link: Link) -> Int { link & ((1 << second_step_at) - 1) }

inline fn link_of(first_step: Int, second_step: Int, tail: Int) -> Link {
  claim if are_steps(first_step, second_step) and is_tail(tail) {
    result == exact_link(first_step, second_step, tail)
  }

  (first_step <<% first_step_at) +% (second_step <<% second_step_at) +% tail
}

// Returns the links of the edge's next cell and its remaining one. The three steps go around in a
// circle, so they add up to 0, and the three links add up to three tails.
inline fn other_links(link: Link, first_step: Int, second_step: Int, tail: Int) -> (Link, Link) {
  spec third_step = -(first_step + second_step)

  claim if are_steps(first_step, second_step)
      and is_tail(tail)
      and link == exact_link(first_step, second_step, tail) {
    result.0 == exact_link(second_step, third_step, tail)
      and result.1 == exact_link(third_step, first_step, tail)
  }

  next = link_of(second_step, -(first_step + second_step), tail)
  (next, 3 * tail -% link -% next)
}

inline fn steps_of(link: Link) -> (Int, Int) {
  // A negative second step has borrowed from the first, so the first is rounded to the nearest.
  first = (link +% (1 << (first_step_at - 1))) >> first_step_at
  (first, (link <<% (64 - first_step_at)) >> (64 - first_step_at + second_step_at))
}

// Whether a link can hold the steps of any edge, and a u32 any cell.
pub fn can_peel(layout: Layout) -> Bool {
  layout.graph_size() < if layout is :sections(_) { reach } else { 1 << 32 }
}

// The edges that haven't been peeled, as a sum of links for each cell.
pub type Graph {
  pub readonly layout: Layout,
  pub readonly equations: ProofOnly<List<Equation>> = proof_only([]),
  sums: List<Link>,
  edge_count: Int = 0,
}
  claim can_peel(@layout) and are_sums(@sums, @equations, @layout)
  claim @edge_count == @equations.size

pub inline fn Graph.new(layout: Layout) -> Graph {
  require can_peel(layout)
  claim result.layout == layout and result.equations.size == 0

  Graph { layout, sums: List.filled(layout.graph_size(), 0) }
}

// Adds some of a lane's edges.
pub inline fn Graph.add(edit self, edges: [Edge], lane: Lane) {
  claim @layout == old @layout
  claim every equation: Equation {
    @equations.count_of(equation)
      == (old @equations).count_of(equation) + copies_in(edges, lane, equation)
  }

  for at, edge in edges {
    invariant are_sums(@sums, @equations, @layout) and @equations.size == @edge_count + at
    invariant every equation: Equation {
      @equations.count_of(equation)
        == (old @equations).count_of(equation) + copies_in(edges[..at], lane, equation)
    }

    spec before = @sums
    add_links(edit @sums, @layout, hash_of(edge, lane), wanted_answer(edge), 1)
    proof adding_keeps_sums(before, @sums, @equations, equation_of(edge, lane), @layout)
    @equations = proof_only(@equations + [equation_of(edge, lane)])
  }

  @edge_count += edges.size
}

// Takes away one copy of each of some edges that were added.
pub inline fn Graph.remove(edit self, edges: [Edge], lane: Lane) {
  proved require every equation: Equation {
    copies_in(edges, lane, equation) <= @equations.count_of(equation)
  }

  claim @layout == old @layout
  claim every equation: Equation {
    @equations.count_of(equation)
      == (old @equations).count_of(equation) - copies_in(edges, lane, equation)
  }

  for at, edge in edges {
    invariant are_sums(@sums, @equations, @layout) and @equations.size == @edge_count - at
    invariant every equation: Equation {
      @equations.count_of(equation)
        == (old @equations).count_of(equation) - copies_in(edges[..at], lane, equation)
    }

    spec (before, gone) = (@sums, equation_of(edge, lane))
    prove edges[..at].count_of(edge) < edges.count_of(edge) by {
      prove edges == edges[..at] + [edge] + edges[at + 1..]
    }

    prove @equations.count_of(gone) > 0
    add_links(edit @sums, @layout, hash_of(edge, lane), wanted_answer(edge), -1)
    proof removing_keeps_sums(before, @sums, @equations, gone, @layout)
    @equations = proof_only(minus(@equations, gone))
  }

  @edge_count -= edges.size
}

inline fn add_links(edit sums: [Link], layout: Layout, hash: u64, wanted: Cell, times: Int) {
  proved require can_peel(layout), sums.size == layout.graph_size(), times is 1 | -1
  claim is_shifted(old sums, sums, Equation { hash, wanted }, layout, times)

  (a, b, c) = places_of(hash, layout)
  tail = (Int(wanted) << wanted_at) + 1
  link = link_of(b - a, c - b, tail)
  (b_link, c_link) = other_links(link, b - a, c - b, tail)
  sums[a] = sums[a] +% times *% link
  sums[b] = sums[b] +% times *% b_link
  sums[c] = sums[c] +% times *% c_link
}

// Returns a value for each cell, or none if peeling stalls, as it always does if two edges have the
// same three cells.
pub fn Graph.solve(take self) -> List<u8>? {
  var sums = take @sums
  order = try peel(edit sums, @edge_count)
  fill(sums, order)
}

// Returns the cells in the order that they came to have one edge. Each is left with the link of the
// edge that was peeled from it, or with 0 if that edge was peeled from another of its cells first.
simd fn peel(edit sums: [Link], edge_count: Size) -> List<u32>? {
  require sums.size < 1 << 32

  // A cell joins the queue when its count is 1, which happens at most once. That's hard to predict,
  // so each cell is written just past the end, and the end only moves if the cell belongs there.
  var queue = List.filled(sums.size + 1, u32(0)), end = 0, links = 0
  for cell, sum in sums {
    queue[end] = u32(cell)
    end += Int((sum & count_mask) == 1)
    links += sum & count_mask
  }

  // A count has overflowed. The average is under 3, so that takes words that were crafted for it.
  if links != 3 * edge_count { return none }

  var next = 0, peeled = 0
  while next < end {
    // If the link is 0, so are its steps, and all of this changes nothing. That saves a branch.
    a = Int(queue[next])
    link = sums[a]
    (a_to_b, b_to_c) = steps_of(link)
    (b_link, c_link) = other_links(link, a_to_b, b_to_c, tail_of(link))
    for (cell, gone) in [(a + a_to_b, b_link), (a + a_to_b + b_to_c, c_link)] {
      left = sums[cell] -% gone
      sums[cell] = left
      queue[end] = u32(cell)
      end += Int((left & count_mask) == 1)
    }

    peeled += link & 1
    next += 1
  }

  if peeled < edge_count { return none }
  queue.truncate(end)
  queue
}

simd fn fill(sums: [Link], order: [u32]) -> List<u8> {
  var values = List.filled(sums.size, u8(0))
  for a in reverse order {
    link = sums[a]
    (a_to_b, b_to_c) = steps_of(link)
    b = a + a_to_b
    values[a] = values[b] ^ values[b + b_to_c] ^ u8((link >> wanted_at) & 7)
  }

  values
}
