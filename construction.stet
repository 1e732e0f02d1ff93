// Chooses a layout for some edges, and finds its cells.

part proofs/construction

import ./buckets { Buckets }
import ./cells { Cells, Lane, cell_in, lane_count }
import ./checks { CheckBits, Checks, low_bits }
import ./edges {
  Edge, Equation, Lanes, Layout, SectionSize, answer, cells_of, copies_in, distinct, equation_of,
  fingerprint, graph_start, is_met, lane_of, passes, places_of,
}
import ./peel {
  Graph, Group, Peeled, a_part_is_no_larger, can_peel, confirms, has_knot, is_knot, is_part, places,
  satisfies, solves,
}
import ./repeats { Clash, Finder, has_clash, joined }

// From here up, lanes take fewer cells than sections.
const fewest_for_lanes = 400_000

// The rows of a lane are counted in 32 bits, which is enough for this many.
pub const most_edges = 25_000_000_000

pub fn layout_for(edge_count: Size) -> Layout {
  require edge_count <= most_edges
  claim can_peel(result)
  claim 100 * result.cell_count() <= 126 * edge_count + 3500

  if edge_count >= fewest_for_lanes { return :lanes(lanes_for(edge_count)) }

  // A large hypergraph almost always peels if it has over 1.222 cells for each edge. A small one is
  // more at the mercy of chance, so it gets some slack.
  :sections(((123 * edge_count).ceil_div(100) + 32).ceil_div(3))
}

// These numbers were found by experiment, and have about 19 seeds in 20 work.
pub fn lanes_for(edge_count: Size) -> Lanes {
  require edge_count <= most_edges
  claim if edge_count >= fewest_for_lanes {
    100 * lane_count * result.row_count() <= 126 * edge_count
  }

  // A wide window wastes rows at the ends. With a narrow one, two words may get the same cells.
  var window = 2
  while window * window < 6 * edge_count and window < 1 << 16 {
    invariant window == 2 or window * window < 24 * edge_count

    window *= 2
  }

  in_lane = edge_count.ceil_div(lane_count)
  rows = 112 * in_lane / 100 + 40 * in_lane / window + 3 * window / 2 + 4 * in_lane.isqrt()
  Lanes { starts: max(rows - 2 * window, 1), window }
}

// Whether two equations want different answers for one hash.
pub spec fn are_at_odds(equations: [Equation]) -> Bool {
  any a in equations {
    any b in equations { a.hash == b.hash and a.wanted != b.wanted }
  }
}

// Whether these are the edges of every copy but one of each of a lane's equations.
pub spec fn are_repeats(edges: [Edge], lane: Lane, equations: [Equation]) -> Bool {
  every equation: Equation {
    lane_of(equation.hash) != lane
      or copies_in(edges, lane, equation) == max(equations.count_of(equation) - 1, 0)
  }
}

// Whether taking these edges away would leave a copy of each of a lane's equations.
pub spec fn are_spare(edges: [Edge], lane: Lane, equations: [Equation]) -> Bool {
  every equation: Equation {
    copies_in(edges, lane, equation) <= max(equations.count_of(equation) - 1, 0)
  }
}

pub spec fn are_all_repeats(repeats: [List<Edge>], equations: [Equation]) -> Bool {
  repeats.size == lane_count
    and every lane, edges in repeats { are_repeats(edges, lane, equations) }
}

// Whether these equations are all in the same one of a layout's hypergraphs.
pub spec fn share_a_graph(equations: [Equation], layout: Layout) -> Bool {
  layout is :sections(_) or any lane in 0..lane_count {
    every equation in equations { lane_of(equation.hash) == lane }
  }
}

// Whether some of the equations make a knot, with no help from repeats.
pub spec fn is_tangled(equations: [Equation], layout: Layout) -> Bool {
  any group: Group {
    is_part(group.equations, distinct(equations))
      and share_a_graph(group.equations, layout)
      and is_knot(group.equations, layout)
  }
}

// Returns every copy of an edge but one, in a list for each lane.
pub fn repeats_in(buckets: Buckets) -> List<List<Edge>> fails Clash {
  claim never panics
  claim fails == are_at_odds(buckets.equations)
  claim if succeeds { are_all_repeats(result, buckets.equations) }

  repeats = buckets.map_lanes(lane => repeats_in_lane(buckets, lane))

  // No lane had a clash, and two equations with one hash are in the same lane.
  prove every lane in 0..repeats.size {
    are_repeats(repeats[lane], lane, buckets.equations)
      and has_no_clash_before(buckets, lane, buckets.range_count())
  }

  prove every equation in buckets.equations {
    has_no_clash_before(buckets, lane_of(equation.hash), buckets.range_count())
  }

  repeats
}

// Returns how many different edges are left when the repeats are taken from `edge_count`.
internal fn count_without(
  repeats: [List<Edge>],
  edge_count: Size,
  equations: ProofOnly<List<Equation>>,
) -> Size {
  proved require are_all_repeats(repeats, equations), edge_count == equations.size
  claim never panics
  claim result == distinct(equations).size

  proof the_repeats_are_the_rest(repeats, equations)
  edge_count - repeats.sum(in_lane => in_lane.size)
}

fn repeats_in_lane(buckets: Buckets, lane: Lane) -> List<Edge> fails Clash {
  claim never panics
  claim if fails {
    are_at_odds(buckets.equations)
  } else {
    are_repeats(result, lane, buckets.equations)
      and has_no_clash_before(buckets, lane, buckets.range_count())
  }

  var finder = Finder()
  for range in 0..buckets.range_count() {
    invariant every equation: Equation {
      copies_in(finder.repeats, lane, equation)
        == max(copies_before(buckets, lane, range, equation) - 1, 0)
    }

    parts = buckets.parts(lane, range)
    proof a_clash_is_a_disagreement(buckets, lane, range, joined(parts))
    finder.search(parts)
  }

  finder.repeats
}

// What one hypergraph's cells hold, before they're packed. `check_values` is empty if it has no
// check bits.
data Values { answers: List<u8>, check_values: List<u16> }

// Returns cells that give each edge its answer and check cells that pass it, or none if peeling
// stalls. `repeats` has each lane's extra copies of edges.
internal fn solve(
  buckets: Buckets,
  repeats: [List<Edge>],
  layout: Layout,
  bits: CheckBits,
) -> (Cells, Checks)? {
  proved require can_peel(layout), repeats.size == lane_count
  proved require every lane, edges in repeats { are_spare(edges, lane, buckets.equations) }
  claim never panics
  claim terminates
  claim if result is some((cells, checks)) {
    cells.count == layout.cell_count()
      and checks.count == layout.cell_count()
      and checks.bits == bits
      and every equation in buckets.equations { is_met(equation, layout, cells, checks) }
  }

  claim if are_all_repeats(repeats, buckets.equations) {
    (result is none) == is_tangled(buckets.equations, layout)
  }

  match layout {
    :sections(section_size) => {
      values = try solve_sections(buckets, repeats, section_size, bits)
      cells = Cells.of(values.answers)
      checks = Checks.of(bits, cells.count, values.check_values)
      prove every equation in buckets.equations { is_met(equation, layout, cells, checks) } by {
        sections_are_read_back(equation, section_size, values.answers, cells)
        checks_are_read_back(equation, layout, values.check_values, checks)
      }

      (cells, checks)
    }

    :lanes(lanes) => {
      (columns, check_values) = try solve_lanes(buckets, repeats, lanes, bits)
      cells = Cells.of_lanes(lanes.row_count(), columns)
      checks = Checks.of(bits, cells.count, check_values)
      prove every equation in buckets.equations { is_met(equation, layout, cells, checks) } by {
        lanes_are_read_back(equation, lanes, columns[lane_of(equation.hash)], cells)
        checks_are_read_back(equation, layout, check_values, checks)
      }

      (cells, checks)
    }
  }
}

simd fn solve_sections(
  buckets: Buckets,
  repeats: [List<Edge>],
  size: SectionSize,
  bits: CheckBits,
) -> Values? {
  proved require can_peel(:sections(size)), repeats.size == lane_count
  proved require every lane, edges in repeats { are_spare(edges, lane, buckets.equations) }
  claim never panics
  claim if result is some(values) {
    solves(values.answers, buckets.equations, :sections(size))
      and are_check_values(values.check_values, buckets.equations, :sections(size), bits)
  }

  claim if are_all_repeats(repeats, buckets.equations) {
    (result is none) == is_tangled(buckets.equations, :sections(size))
  }

  var graph = Graph(:sections(size))
  for lane in 0..lane_count {
    invariant every equation: Equation {
      graph.equations.count_of(equation)
        == if lane_of(equation.hash) < lane {
          copies_kept(buckets, lane_of(equation.hash), repeats[lane_of(equation.hash)], equation)
        } else {
          0
        }
    }

    add_lane(edit graph, buckets, lane, repeats[lane])
  }

  prove every equation in buckets.equations { graph.equations.has(equation) }

  proof if are_all_repeats(repeats, buckets.equations) {
    a_knot_is_a_tangle(graph.equations, buckets.equations, :sections(size), 0)

    // The graph has every equation, so it can't miss a knot either.
    a_tangle_is_a_knot(graph.equations, buckets.equations, :sections(size), 0)
  }

  values_of(try graph.peeled(), buckets, 0, lane_count, bits)
}

// Returns a column of values for each lane, and the values of all the check cells, a lane at a
// time.
fn solve_lanes(
  buckets: Buckets,
  repeats: [List<Edge>],
  lanes: Lanes,
  bits: CheckBits,
) -> (List<List<u8>>, List<u16>)? {
  proved require can_peel(:lanes(lanes)), repeats.size == lane_count
  proved require every lane, edges in repeats { are_spare(edges, lane, buckets.equations) }
  claim never panics
  claim if result is some((columns, check_values)) {
    columns.size == lane_count
      and are_check_values(check_values, buckets.equations, :lanes(lanes), bits)
      and every lane, column in columns { solves_lane(column, lane, buckets.equations, lanes) }
  }

  claim if are_all_repeats(repeats, buckets.equations) {
    (result is none) == is_tangled(buckets.equations, :lanes(lanes))
  }

  var columns = List<List<u8>>(), check_values = List<u16>()
  solved = buckets.map_lanes(lane => solve_lane(buckets, lane, repeats[lane], lanes, bits))
  for lane, outcome in take solved {
    invariant columns.size == lane
      and every done, column in columns { solves_lane(column, done, buckets.equations, lanes) }
    invariant are_check_values_before(check_values, lane, buckets.equations, lanes, bits)
    invariant if are_all_repeats(repeats, buckets.equations) {
      every done in 0..lane { not is_tangled_in(buckets.equations, :lanes(lanes), done) }
    }

    values = try outcome
    proof one_more_lane(check_values, values.check_values, lane, buckets.equations, lanes, bits)
    check_values.extend(values.check_values)
    columns.push(values.answers)
  }

  proof a_tangle_is_in_some_lane(buckets.equations, :lanes(lanes))
  (columns, check_values)
}

simd fn solve_lane(
  buckets: Buckets,
  lane: Lane,
  repeats: [Edge],
  lanes: Lanes,
  bits: CheckBits,
) -> Values? {
  proved require can_peel(:lanes(lanes)), are_spare(repeats, lane, buckets.equations)
  claim never panics
  claim if result is some(values) {
    solves_lane(values.answers, lane, buckets.equations, lanes)
      and confirms_lane(values.check_values, lane, buckets.equations, lanes, bits)
  }

  claim if result is not none and are_repeats(repeats, lane, buckets.equations) {
    not is_tangled_in(buckets.equations, :lanes(lanes), lane)
  }

  claim if result is none and are_repeats(repeats, lane, buckets.equations) {
    is_tangled(buckets.equations, :lanes(lanes))
  }

  var graph = Graph(:lanes(lanes))
  add_lane(edit graph, buckets, lane, repeats)

  proof if are_repeats(repeats, lane, buckets.equations) {
    a_knot_is_a_tangle(graph.equations, buckets.equations, :lanes(lanes), lane)
    a_tangle_is_a_knot(graph.equations, buckets.equations, :lanes(lanes), lane)
  }

  values_of(try graph.peeled(), buckets, lane, lane + 1, bits)
}

// Fills the cells of the hypergraph that has the edges of the lanes `first..end`.
inline fn values_of(
  peeled: Peeled,
  buckets: Buckets,
  first: Lane,
  end: Size,
  bits: CheckBits,
) -> Values {
  require first < end <= lane_count
  proved require every equation: Equation {
    (peeled.equations.count_of(equation) > 0)
      == (first <= lane_of(equation.hash) < end and buckets.equations.count_of(equation) > 0)
  }

  claim solves(result.answers, peeled.equations, peeled.layout)
  claim result.check_values.size == if bits == 0 { 0 } else { peeled.layout.graph_size() }
  claim bits == 0
    or every equation in peeled.equations { confirms(result.check_values, equation, peeled.layout) }

  answers = peeled.values()
  if bits == 0 { return Values { answers, check_values: [] } }

  var fingerprints = List.filled(answers.size, u16(0))
  for lane in first..end {
    invariant fingerprints.size == answers.size and every equation in peeled.equations {
      lane_of(equation.hash) >= lane or peeled.is_placed(equation, fingerprints)
    }

    for range in 0..buckets.range_count() {
      invariant fingerprints.size == answers.size and every equation in peeled.equations {
        if lane_of(equation.hash) < lane or copies_before(buckets, lane, range, equation) > 0 {
          peeled.is_placed(equation, fingerprints)
        }
      }

      place_bucket(peeled, buckets.parts(lane, range), lane, edit fingerprints)
    }
  }

  Values { answers, check_values: peeled.check_values(fingerprints) }
}

inline fn place_bucket(peeled: Peeled, parts: [[Edge]], lane: Lane, edit fingerprints: [u16]) {
  proved require fingerprints.size == peeled.layout.graph_size()
  proved require every equation: Equation {
    copies_in(joined(parts), lane, equation) == 0 or peeled.equations.count_of(equation) > 0
  }

  claim every equation in peeled.equations {
    if peeled.is_placed(equation, old fingerprints)
        or copies_in(joined(parts), lane, equation) > 0 {
      peeled.is_placed(equation, fingerprints)
    }
  }

  for at, part in parts {
    invariant every equation in peeled.equations {
      if peeled.is_placed(equation, old fingerprints)
          or copies_in(joined(parts[..at]), lane, equation) > 0 {
        peeled.is_placed(equation, fingerprints)
      }
    }

    peeled.place_fingerprints(part, lane, edit fingerprints)
  }
}

// It's quicker to add the repeats and take them away again than to pick them out of the buckets.
inline fn add_lane(edit graph: Graph, buckets: Buckets, lane: Lane, repeats: [Edge]) {
  proved require are_spare(repeats, lane, buckets.equations)
  proved require every equation: Equation {
    graph.equations.count_of(equation)
      <= if lane_of(equation.hash) == lane { 0 } else { buckets.equations.count_of(equation) }
  }

  claim graph.layout == old graph.layout
  claim every equation: Equation {
    graph.equations.count_of(equation)
      == (old graph.equations).count_of(equation) + copies_kept(buckets, lane, repeats, equation)
  }

  for range in 0..buckets.range_count() {
    invariant every equation: Equation {
      graph.equations.count_of(equation)
        == (old graph.equations).count_of(equation) + copies_before(buckets, lane, range, equation)
    }

    parts = buckets.parts(lane, range)
    proof the_graph_has_room(graph.equations, joined(parts), lane, buckets.equations)
    add_bucket(edit graph, parts, lane)
  }

  graph.remove(repeats, lane)
}

inline fn add_bucket(edit graph: Graph, parts: [[Edge]], lane: Lane) {
  proved require graph.equations.size + joined(parts).size <= 1 << 48
  claim graph.layout == old graph.layout
  claim every equation: Equation {
    graph.equations.count_of(equation)
      == (old graph.equations).count_of(equation) + copies_in(joined(parts), lane, equation)
  }

  for at, part in parts {
    invariant graph.equations.size == (old graph.equations).size + joined(parts[..at]).size

    graph.add(part, lane)
  }
}
