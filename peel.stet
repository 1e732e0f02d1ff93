// Finds values for the cells that give every edge its answer.
//
// If only one edge touches a cell, that cell can be set last, to whatever makes the edge's answer
// right. So the edge is set aside, or peeled, which may leave other cells with only one edge. If
// every edge comes off like this, filling their cells in the reverse order satisfies them all. The
// same order serves for the check cells.

part proofs/filling, proofs/fingerprints, proofs/knots, proofs/links, proofs/peeling

import ./cells { Cell, Lane }
import ./edges {
  Edge, Equation, Layout, copies_in, equation_of, fingerprint, hash_of, places_of, wanted_answer,
}

// How one of an edge's three cells sees that edge. From the top, it has:
//
//   22 bits   the step from this cell to the edge's next one, which may be negative
//   22 bits   the step from there to the remaining one
//    4 bits   the answer that's wanted
//   16 bits   the number 1
//
// A cell keeps only the sum of its links, which is meant to wrap. The lowest bits of that count its
// edges, and once the count is 1, the sum is the link.
type Link = Int

const first_step_at = 42
const second_step_at = 20
const wanted_at = 16
const count_mask = (1 << wanted_at) - 1

// An edge's cells have to be closer together than this.
const reach = 1 << 21

inline fn count_in(sum: Link) -> Int {
  claim result == exact_count(sum)

  sum & count_mask
}

// The answer and the count, which are the same in all three of an edge's links.
inline fn tail_of(link: Link) -> Int { link & ((1 << second_step_at) - 1) }

inline fn link_of(first_step: Int, second_step: Int, tail: Int) -> Link {
  claim if are_steps(first_step, second_step) and is_tail(tail) {
    result == exact_link(first_step, second_step, tail)
  }

  (first_step <<% first_step_at) +% (second_step <<% second_step_at) +% tail
}

// Returns the links of the edge's next cell and its remaining one. The three steps go around in a
// circle, so they add up to 0, and the three links add up to three tails.
inline fn other_links(link: Link, first_step: Int, second_step: Int, tail: Int) -> (Link, Link) {
  spec third_step = -(first_step + second_step)

  claim if are_steps(first_step, second_step)
      and is_tail(tail)
      and link == exact_link(first_step, second_step, tail) {
    result.0 == exact_link(second_step, third_step, tail)
      and result.1 == exact_link(third_step, first_step, tail)
  }

  next = link_of(second_step, -(first_step + second_step), tail)
  (next, 3 * tail -% link -% next)
}

inline fn steps_of(link: Link) -> (Int, Int) {
  // A negative second step has borrowed from the first, so the first is rounded to the nearest.
  first = (link +% (1 << (first_step_at - 1))) >> first_step_at
  (first, (link <<% (64 - first_step_at)) >> (64 - first_step_at + second_step_at))
}

// An edge's cells. The proofs need to know no more about them than this.
pub spec fn places(equation: Equation, layout: Layout) -> (Int, Int, Int) {
  opaque

  claim 0 <= result.0 < result.1 < result.2 < layout.graph_size()
  claim if can_peel(layout) { result.2 - result.0 < reach }

  (a, b, c) = places_of(equation.hash, layout)
  (a, b, c)
}

pub spec fn touches(equation: Equation, layout: Layout, cell: Int) -> Bool {
  (a, b, c) = places(equation, layout)
  cell == a or cell == b or cell == c
}

// How many edges a cell has.
pub spec fn degree(equations: [Equation], layout: Layout, cell: Int) -> Int {
  equations.count(equation => touches(equation, layout, cell))
}

// Some edges that peeling can't get past. Either no cell has just one of them, or one cell has more
// than it can count. That number is written out, so that a narrower count can't excuse more stalls.
pub spec fn is_knot(knot: [Equation], layout: Layout) -> Bool {
  (knot.size > 0 and every cell in 0..layout.graph_size() { degree(knot, layout, cell) != 1 })
    or any cell in 0..layout.graph_size() { degree(knot, layout, cell) >= 65_536 }
}

// Whether an equation's three cells XOR to its answer.
pub spec fn satisfies(values: [u8], equation: Equation, layout: Layout) -> Bool {
  (a, b, c) = places(equation, layout)
  values.size == layout.graph_size() and values[a] ^ values[b] ^ values[c] == equation.wanted
}

pub spec fn solves(values: [u8], equations: [Equation], layout: Layout) -> Bool {
  values.size == layout.graph_size()
    and every equation in equations { satisfies(values, equation, layout) }
}

// Whether an equation's three check cells XOR to its fingerprint.
pub spec fn confirms(check_values: [u16], equation: Equation, layout: Layout) -> Bool {
  (a, b, c) = places(equation, layout)
  check_values.size == layout.graph_size()
    and check_values[a] ^ check_values[b] ^ check_values[c] == fingerprint(equation.hash)
}

pub spec data Group { equations: List<Equation> }

pub spec fn is_part(part: [Equation], whole: [Equation]) -> Bool {
  every equation: Equation { part.count_of(equation) <= whole.count_of(equation) }
}

pub spec fn has_knot(equations: [Equation], layout: Layout) -> Bool {
  any group: Group {
    is_part(group.equations, equations) and is_knot(group.equations, layout)
  }
}

// Whether a link can hold the steps of any edge, and a u32 any cell.
pub fn can_peel(layout: Layout) -> Bool {
  layout.graph_size() < if layout is :sections(_) { reach } else { 1 << 32 }
}

// The edges that haven't been peeled, as a sum of links for each cell.
pub type Graph {
  pub readonly layout: Layout,
  pub readonly equations: ProofOnly<List<Equation>> = proof_only([]),
  sums: List<Link>,
  edge_count: Int = 0,
}
  claim can_peel(@layout) and are_sums(@sums, @equations, @layout)
  claim @edge_count == @equations.size and @edge_count <= 1 << 48

pub inline fn Graph.new(layout: Layout) -> Graph {
  require can_peel(layout)
  claim result.layout == layout and result.equations.size == 0

  Graph { layout, sums: List.filled(layout.graph_size(), 0) }
}

// Adds some of a lane's edges.
internal inline fn Graph.add(edit self, edges: [Edge], lane: Lane) {
  proved require @equations.size + edges.size <= 1 << 48
  claim never panics
  claim @layout == old @layout and @equations.size == (old @equations).size + edges.size
  claim every equation: Equation {
    @equations.count_of(equation)
      == (old @equations).count_of(equation) + copies_in(edges, lane, equation)
  }

  for at, edge in edges {
    invariant are_sums(@sums, @equations, @layout) and @equations.size == @edge_count + at
    invariant every equation: Equation {
      @equations.count_of(equation)
        == (old @equations).count_of(equation) + copies_in(edges[..at], lane, equation)
    }

    add_links(edit @sums, @layout, hash_of(edge, lane), wanted_answer(edge), 1)
    @equations = proof_only(@equations + [equation_of(edge, lane)])
  }

  @edge_count += edges.size
}

// Takes away one copy of each of some edges that were added.
internal inline fn Graph.remove(edit self, edges: [Edge], lane: Lane) {
  proved require every equation: Equation {
    copies_in(edges, lane, equation) <= @equations.count_of(equation)
  }

  claim @layout == old @layout
  claim every equation: Equation {
    @equations.count_of(equation)
      == (old @equations).count_of(equation) - copies_in(edges, lane, equation)
  }

  for at, edge in edges {
    // The sums keep up with the equations, though the count doesn't until the end.
    invariant are_sums(@sums, @equations, @layout) and @equations.size == @edge_count - at
    invariant every equation: Equation {
      @equations.count_of(equation)
        == (old @equations).count_of(equation) - copies_in(edges[..at], lane, equation)
    }

    spec (before, gone) = (@sums, equation_of(edge, lane))
    add_links(edit @sums, @layout, hash_of(edge, lane), wanted_answer(edge), -1)
    proof removing_keeps_sums(before, @sums, @equations, gone, @layout)
    @equations = proof_only(minus(@equations, gone))
  }

  @edge_count -= edges.size
}

inline fn add_links(edit sums: [Link], layout: Layout, hash: u64, wanted: Cell, times: Int) {
  proved require can_peel(layout), sums.size == layout.graph_size(), times is 1 | -1
  claim is_shifted(old sums, sums, Equation { hash, wanted }, layout, times)

  (a, b, c) = places_of(hash, layout)
  (a_link, b_link, c_link) = links_of(a, b, c, wanted)
  sums[a] = sums[a] +% times *% a_link
  sums[b] = sums[b] +% times *% b_link
  sums[c] = sums[c] +% times *% c_link
}

// Returns an edge's link at each of its cells.
inline fn links_of(a: Size, b: Size, c: Size, wanted: Cell) -> (Link, Link, Link) {
  tail = (Int(wanted) << wanted_at) + 1
  a_link = link_of(b - a, c - b, tail)
  (b_link, c_link) = other_links(a_link, b - a, c - b, tail)
  (a_link, b_link, c_link)
}

// A graph whose edges have all come off. Each has left its link in the cell that it was peeled
// from.
pub type Peeled {
  pub readonly layout: Layout,
  pub readonly equations: ProofOnly<List<Equation>>,
  sums: List<Link>,
  order: List<u32>,
}
  claim can_peel(@layout) and @sums.size == @layout.graph_size()
  claim is_peeled(@equations, @layout, @sums, @order, []) and not has_knot(@equations, @layout)

// Returns none if peeling stalls, as it always does if two edges have the same three cells.
pub fn Graph.peeled(take self) -> Peeled? {
  claim never panics
  claim terminates
  claim (result is none) == has_knot(@equations, @layout)
  claim if result is some(peeled) { peeled.layout == @layout and peeled.equations == @equations }

  spec equations = @equations
  layout = @layout
  var sums = take @sums
  order = try peel(edit sums, @edge_count, proof_only(equations), proof_only(layout))
  Peeled { layout, equations: proof_only(equations), sums, order }
}

// Cells that have come to have one edge, which happens to each at most once.
type Queue { slots: List<u32>, end: Size = 0 }
  claim @end < @slots.size <= 1 << 32
  claim are_distinct(@slots[..@end]) and every cell in @slots[..@end] { cell < @slots.size - 1 }

spec fn Queue.cells(self) -> [u32] { @slots[..@end] }

// Whether a cell joins is hard to predict, so each is written just past the end, and the end only
// moves if the cell belongs there.
inline fn Queue.offer(edit self, cell: Int, sum: Link) {
  spec joins = count_in(sum) == 1

  proved require 0 <= cell < @slots.size - 1, not (joins and is_among(cell, @cells()))
  claim @slots.size == (old @slots).size
  claim @cells() == (old self).cells() + if joins { [u32(cell)] } else { [] }

  proof if joins { there_is_room(@cells(), u32(cell), @slots.size - 1) }
  @slots[@end] = u32(cell)
  @end += Int(count_in(sum) == 1)
}

// Returns the cells in the order that they came to have one edge. Each is left with the link of the
// edge that was peeled from it, or with 0 if that edge was peeled from another of its cells first.
simd fn peel(
  edit sums: [Link],
  edge_count: Size,
  equations: ProofOnly<List<Equation>>,
  layout: ProofOnly<Layout>,
) -> List<u32>? {
  require sums.size < 1 << 32
  proved require can_peel(layout), are_sums(sums, equations, layout), edge_count == equations.size
  claim never panics
  claim terminates
  claim if result is some(order) {
    is_peeled(equations, layout, sums, order, []) and not has_knot(equations, layout)
  } else {
    has_knot(equations, layout)
  }

  var queue = Queue { slots: List.filled(sums.size + 1, u32(0)) }, links = 0
  for cell, sum in sums {
    invariant queue.slots.size == sums.size + 1 and links == counted(sums[..cell])
    invariant every queued in queue.cells() { queued < cell and count_in(sums[queued]) == 1 }

    queue.offer(cell, sum)
    links += count_in(sum)
  }

  proof a_crowd_is_noticed(sums, equations, layout)

  // A count has overflowed. The average is under 3, so that takes words that were crafted for it.
  if links != 3 * edge_count { return none }

  var next = 0, peeled = 0
  spec var left = equations
  proof peeling_starts(equations, layout, sums, queue.cells())
  while next < queue.end {
    invariant peeled == edge_count - left.size and peeled <= next
    invariant is_peeling(equations, layout, sums, queue.cells(), next, left)

    // No edge of a knot ever comes off, so if they all do, there wasn't one.
    invariant are_knots_left(equations, layout, left)
    decreases sums.size - next

    a = Int(queue.slots[next])
    spec (earlier_sums, earlier_queue, gone) = (sums, queue.cells(), edge_at(left, layout, a))
    proof a_step_is_safe(equations, layout, sums, queue.cells(), next, left)
    proof a_step_leaves_knots(equations, layout, sums, queue.cells(), next, left)
    peeled += peel_from(a, edit sums, edit queue, proof_only(gone), layout)
    proof a_step_keeps_peeling(
      equations,
      layout,
      earlier_sums,
      sums,
      earlier_queue,
      queue.cells(),
      next,
      left,
    )
    spec left = if gone is some(equation) { minus(left, equation) } else { left }
    next += 1
  }

  // Every cell with one edge has had its turn, so any edges that are left make a knot.
  prove left.size == 0 or has_knot(equations, layout)
  if peeled < edge_count { return none }
  proof a_peeled_graph_had_no_knot(equations, layout, left)
  var order = take queue.slots
  order.truncate(next)
  order
}

// Takes cell a's edge out of its other two cells. Returns 1, or 0 if `a` has no edge left.
inline fn peel_from(
  a: Size,
  edit sums: [Link],
  edit queue: Queue,
  gone: ProofOnly<Equation?>,
  layout: ProofOnly<Layout>,
) -> Int {
  proved require can_peel(layout),
    sums.size == layout.graph_size(),
    queue.slots.size == sums.size + 1
  proved require can_step(a, sums, queue.cells(), gone, layout)
  claim queue.slots.size == sums.size + 1 and result == Int(gone is not none)
  claim is_step(a, old sums, sums, (old queue).cells(), queue.cells(), gone, layout)

  // If the link is 0, so are its steps, and all of this changes nothing. That saves a branch.
  link = sums[a]
  proof if gone is some(equation) { a_link_leads_on(equation, layout, a, link) }
  (a_to_b, b_to_c) = steps_of(link)
  (b_link, c_link) = other_links(link, a_to_b, b_to_c, tail_of(link))
  take_link(a + a_to_b, b_link, edit sums, edit queue)
  take_link(a + a_to_b + b_to_c, c_link, edit sums, edit queue)
  link & 1
}

inline fn take_link(cell: Int, link: Link, edit sums: [Link], edit queue: Queue) {
  proved require 0 <= cell < sums.size, queue.slots.size == sums.size + 1
  proved require not (count_in(sums[cell] -% link) == 1 and is_among(cell, queue.cells()))
  claim queue.slots.size == sums.size + 1
  claim sums == (old sums).with_item_at(cell, (old sums)[cell] -% link)
  claim queue.cells()
    == (old queue).cells() + if count_in(sums[cell]) == 1 { [u32(cell)] } else { [] }

  left = sums[cell] -% link
  sums[cell] = left
  queue.offer(cell, left)
}

// Returns a value for each cell. Each edge's answer is in its link.
pub simd fn Peeled.values(self) -> List<u8> {
  claim never panics
  claim solves(result, @equations, @layout)

  @fill<Link, u8>(@sums, link => u8((link >> wanted_at) & 7), equation => equation.wanted)
}

// Returns a value for each check cell, once `place_fingerprints` has placed every edge's.
internal simd fn Peeled.check_values(self, fingerprints: [u16]) -> List<u16> {
  proved require fingerprints.size == @layout.graph_size()
  proved require every equation in @equations { @is_placed(equation, fingerprints) }
  claim never panics
  claim result.size == @layout.graph_size()
    and every equation in @equations { confirms(result, equation, @layout) }

  @fill<u16, u16>(fingerprints, placed => placed, equation => fingerprint(equation.hash))
}

// What a cell holds until it's packed, which is a u8, or a u16 for a check cell. Stet has no trait
// of its own for XOR.
trait Bits: Addable { xor(self, other: Self) -> Self }

u8 is Bits {
  fn xor(self, other: u8) -> u8 { self ^ other }
}

u16 is Bits {
  fn xor(self, other: u16) -> u16 { self ^ other }
}

// Returns values with which each edge's three cells XOR to its target, which is `target_of` its
// equation. Only the proof has the equations by now, so the loop finds each target in `sources`, at
// the cell that has the edge's link.
//
// The cells and the check cells each get a pass of their own, in their own width, so that a table
// with no check bits pays nothing for them.
inline fn Peeled.fill<S: Plain, T: Bits>(
  self,
  sources: [S],
  target_in: pure fn(S) -> T,
  target_of: pure fn(Equation) -> T,
) -> List<T> {
  proved require sources.size == @sums.size
  proved require every equation in @equations {
    every cell, source in sources {
      if @has_link(equation, cell) { target_in(source) == target_of(equation) }
    }
  }

  claim result.size == @layout.graph_size()
    and every equation in @equations { xors_to(result, equation, @layout, target_of(equation)) }

  var values = List<T>.filled(@sums.size, 0)
  for at, a in reverse @order {
    // An edge has its target once none of its cells is still to be filled.
    invariant values.size == @sums.size and every equation in @equations {
      touches_any(equation, @layout, @order[..at])
        or xors_to(values, equation, @layout, target_of(equation))
    }

    spec earlier = values
    link = @sums[a]
    (a_to_b, b_to_c) = steps_of(link)
    b = a + a_to_b
    target = target_in(sources[a])
    values[a] = values[b].xor(values[b + b_to_c]).xor(target)
    prove every equation in @equations {
      touches_any(equation, @layout, @order[..at])
        or xors_to(values, equation, @layout, target_of(equation))
    } by {
      filling_a_cell(self, equation, target_of(equation), at, target, earlier, values)
    }
  }

  values
}

// A link has no room for a fingerprint. So this goes through some of a lane's edges again, and puts
// each one's in `fingerprints`, at the cell that has its link.
internal inline fn Peeled.place_fingerprints(
  self,
  edges: [Edge],
  lane: Lane,
  edit fingerprints: [u16],
) {
  proved require fingerprints.size == @layout.graph_size()
  proved require every edge in edges { @equations.count_of(equation_of(edge, lane)) > 0 }
  claim never panics
  claim every equation in @equations {
    if @is_placed(equation, old fingerprints) or copies_in(edges, lane, equation) > 0 {
      @is_placed(equation, fingerprints)
    }
  }

  for at, edge in edges {
    invariant every equation in @equations {
      if @is_placed(equation, old fingerprints) or copies_in(edges[..at], lane, equation) > 0 {
        @is_placed(equation, fingerprints)
      }
    }

    spec (earlier, latest) = (fingerprints, equation_of(edge, lane))
    place_fingerprint(@sums, @layout, hash_of(edge, lane), wanted_answer(edge), edit fingerprints)
    prove every equation in @equations {
      if @is_placed(equation, earlier) or equation == latest { @is_placed(equation, fingerprints) }
    } by {
      placing_displaces_none(self, latest, equation, earlier, fingerprints)
    }
  }
}

inline fn place_fingerprint(
  sums: [Link],
  layout: Layout,
  hash: u64,
  wanted: Cell,
  edit fingerprints: [u16],
) {
  proved require can_peel(layout), sums.size == layout.graph_size(), fingerprints.size == sums.size
  claim is_placing(Equation { hash, wanted }, layout, sums, old fingerprints, fingerprints)

  (a, b, c) = places_of(hash, layout)
  (a_link, b_link, c_link) = links_of(a, b, c, wanted)
  spec equation = Equation { hash, wanted }
  prove places(equation, layout) == (a, b, c)

  // Which of the three has the link is hard to predict, so they're all written.
  own = fingerprint(hash)
  fingerprints[a] = if sums[a] == a_link { own } else { fingerprints[a] }
  fingerprints[b] = if sums[b] == b_link { own } else { fingerprints[b] }
  fingerprints[c] = if sums[c] == c_link { own } else { fingerprints[c] }
}
