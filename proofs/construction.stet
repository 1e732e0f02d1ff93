// How the facts about each bucket and each lane add up to facts about the whole table.
part of construction

// How many copies of an equation are in a lane's first `end` buckets.
spec fn copies_before(buckets: Buckets, lane: Lane, end: Int, equation: Equation) -> Int {
  is_there = lane_of(equation.hash) == lane and buckets.range_of(equation.hash) < end
  if is_there { buckets.equations.count_of(equation) } else { 0 }
}

// Whether each hash in a lane's first `end` buckets is only given one answer.
spec fn has_no_clash_before(buckets: Buckets, lane: Lane, end: Int) -> Bool {
  every a in buckets.equations {
    every b in buckets.equations {
      if a.hash == b.hash and lane_of(a.hash) == lane and buckets.range_of(a.hash) < end {
        a.wanted == b.wanted
      }
    }
  }
}

proof fn a_clash_is_a_disagreement(buckets: Buckets, lane: Lane, range: Size, edges: [Edge]) {
  require has_no_clash_before(buckets, lane, range)
  require every equation: Equation {
    copies_in(edges, lane, equation)
      == copies_before(buckets, lane, range + 1, equation)
        - copies_before(buckets, lane, range, equation)
  }

  claim if has_clash(edges) {
    are_at_odds(buckets.equations)
  } else {
    has_no_clash_before(buckets, lane, range + 1)
  }

  prove every edge in edges { buckets.equations.has(equation_of(edge, lane)) }
}

// How many copies of an equation a lane has, once `repeats` are taken away.
spec fn copies_kept(buckets: Buckets, lane: Lane, repeats: [Edge], equation: Equation) -> Int {
  if lane_of(equation.hash) != lane { return 0 }
  buckets.equations.count_of(equation) - copies_in(repeats, lane, equation)
}

spec fn solves_lane(column: [u8], lane: Lane, equations: [Equation], lanes: Lanes) -> Bool {
  column.size == lanes.row_count() and every equation in equations {
    lane_of(equation.hash) != lane or satisfies(column, equation, :lanes(lanes))
  }
}

proof fn low_bits_xor(a: u8, b: u8, c: u8, wanted: u8) {
  require a ^ b ^ c == wanted, wanted < 8
  claim (a & 7) ^ (b & 7) ^ (c & 7) == wanted by bits
}

proof fn sections_are_read_back(equation: Equation, size: SectionSize, values: [u8], cells: Cells) {
  require satisfies(values, equation, :sections(size)), cells.count == values.size
  require every at, value in values { cells.get(at) == value & 7 }
  claim answer(equation.hash, :sections(size), cells) == equation.wanted

  (a, b, c) = cells_of(equation.hash, size)
  prove places(equation, :sections(size)) == (a, b, c)

  low_bits_xor(values[a], values[b], values[c], equation.wanted)
}

proof fn lanes_are_read_back(equation: Equation, lanes: Lanes, column: [u8], cells: Cells) {
  require satisfies(column, equation, :lanes(lanes)), cells.count == lane_count * column.size
  require every row, value in column {
    cell_in(cells.row(row), lane_of(equation.hash)) == value & 7
  }

  claim answer(equation.hash, :lanes(lanes), cells) == equation.wanted

  unfold places(equation, :lanes(lanes))
}

// Whether these are the values of a whole table's check cells.
spec fn are_check_values(
  values: [u16],
  equations: [Equation],
  layout: Layout,
  bits: CheckBits,
) -> Bool {
  if bits == 0 { return values.size == 0 }
  values.size == layout.cell_count()
    and every equation in equations { is_confirmed(values, equation, layout) }
}

spec fn is_confirmed(values: [u16], equation: Equation, layout: Layout) -> Bool {
  start = graph_start(equation.hash, layout)
  (a, b, c) = places(equation, layout)
  start + layout.graph_size() <= values.size
    and values[start + a] ^ values[start + b] ^ values[start + c] == fingerprint(equation.hash)
}

// Whether these are the values of the check cells of the first `end` lanes.
spec fn are_check_values_before(
  values: [u16],
  end: Int,
  equations: [Equation],
  lanes: Lanes,
  bits: CheckBits,
) -> Bool {
  if bits == 0 { return values.size == 0 }
  values.size == end * lanes.row_count() and every equation in equations {
    lane_of(equation.hash) >= end or is_confirmed(values, equation, :lanes(lanes))
  }
}

spec fn confirms_lane(
  column: [u16],
  lane: Lane,
  equations: [Equation],
  lanes: Lanes,
  bits: CheckBits,
) -> Bool {
  if bits == 0 { return column.size == 0 }
  column.size == lanes.row_count() and every equation in equations {
    lane_of(equation.hash) != lane or confirms(column, equation, :lanes(lanes))
  }
}

proof fn one_more_lane(
  values: [u16],
  column: [u16],
  lane: Lane,
  equations: [Equation],
  lanes: Lanes,
  bits: CheckBits,
) {
  require are_check_values_before(values, lane, equations, lanes, bits),
    confirms_lane(column, lane, equations, lanes, bits)
  claim are_check_values_before(values + column, lane + 1, equations, lanes, bits)
}

proof fn low_check_bits_xor(a: u16, b: u16, c: u16, bits: CheckBits) {
  claim low_bits(a, bits) ^ low_bits(b, bits) ^ low_bits(c, bits)
    == low_bits(a ^ b ^ c, bits) by bits
}

proof fn checks_are_read_back(equation: Equation, layout: Layout, values: [u16], checks: Checks) {
  require checks.count == layout.cell_count(), values.size <= checks.count
  require checks.bits == 0 or is_confirmed(values, equation, layout)
  require checks.bits == 0
    or every at, value in values { checks.get(at) == low_bits(value, checks.bits) }
  claim passes(equation.hash, layout, checks)

  if checks.bits > 0 {
    start = graph_start(equation.hash, layout)
    (a, b, c) = places_of(equation.hash, layout)
    low_check_bits_xor(values[start + a], values[start + b], values[start + c], checks.bits)
  }
}

// The equations of the first `end` lanes' edges.
spec fn equations_in(edges: [List<Edge>], end: Int) -> [Equation] {
  require 0 <= end <= edges.size <= lane_count
  decreases end
  claim result.size == edges[..end].sum(in_lane => in_lane.size)

  if end == 0 { return [] }
  equations_in(edges, end - 1) + edges[end - 1].map(edge => equation_of(edge, end - 1))
}

proof fn each_copy_is_an_equation(edges: [Edge], lane: Lane, equation: Equation) {
  decreases edges.size
  claim edges.map(edge => equation_of(edge, lane)).count_of(equation)
    == copies_in(edges, lane, equation)

  if edges.last() is some(latest) {
    each_copy_is_an_equation(edges[..edges.size - 1], lane, equation)
  }
}

proof fn an_equation_is_in_one_lane(edges: [List<Edge>], end: Int, equation: Equation) {
  spec lane = lane_of(equation.hash)

  require 0 <= end <= edges.size <= lane_count
  decreases end

  claim equations_in(edges, end).count_of(equation)
    == if lane < end { copies_in(edges[lane], lane, equation) } else { 0 }

  if end > 0 {
    an_equation_is_in_one_lane(edges, end - 1, equation)
    each_copy_is_an_equation(edges[end - 1], end - 1, equation)
  }
}

proof fn the_repeats_are_the_rest(repeats: [List<Edge>], equations: [Equation]) {
  require are_all_repeats(repeats, equations)
  claim distinct(equations).size + repeats.sum(in_lane => in_lane.size) == equations.size

  together = distinct(equations) + equations_in(repeats, lane_count)
  prove every equation: Equation {
    together.count_of(equation) == equations.count_of(equation)
  } by {
    an_equation_is_in_one_lane(repeats, lane_count, equation)
  }

  permutation_size(together, equations)
}

proof fn the_graph_has_room(added: [Equation], edges: [Edge], lane: Lane, all: [Equation]) {
  require every equation: Equation {
    added.count_of(equation) + copies_in(edges, lane, equation) <= all.count_of(equation)
  }

  claim added.size + edges.size <= all.size

  together = added + edges.map(edge => equation_of(edge, lane))

  a_part_is_no_larger(together, all)
}

proof fn a_knot_is_a_tangle(kept: [Equation], all: [Equation], layout: Layout, lane: Lane) {
  require every equation: Equation {
    kept.count_of(equation)
      <= if layout is :sections(_) or lane_of(equation.hash) == lane {
        min(all.count_of(equation), 1)
      } else {
        0
      }
  }

  claim if has_knot(kept, layout) { is_tangled(all, layout) }

  prove every group: Group {
    if is_part(group.equations, kept) and is_knot(group.equations, layout) {
      is_tangled(all, layout)
    }
  } by {
    prove every equation in group.equations {
      layout is :sections(_) or lane_of(equation.hash) == lane
    }
  }
}

// Whether there's a knot in the hypergraph that has this lane's edges.
spec fn is_tangled_in(equations: [Equation], layout: Layout, lane: Int) -> Bool {
  opaque

  any group: Group {
    is_part(group.equations, distinct(equations))
      and is_knot(group.equations, layout)
      and (layout is :sections(_)
        or every equation in group.equations { lane_of(equation.hash) == lane })
  }
}

proof fn a_tangle_is_in_some_lane(equations: [Equation], layout: Layout) {
  claim if is_tangled(equations, layout) {
    any lane in 0..lane_count { is_tangled_in(equations, layout, lane) }
  }
}

proof fn a_tangle_is_a_knot(kept: [Equation], all: [Equation], layout: Layout, lane: Lane) {
  require every equation: Equation {
    if layout is :sections(_) or lane_of(equation.hash) == lane {
      kept.count_of(equation) >= min(all.count_of(equation), 1)
    }
  }

  claim if is_tangled_in(all, layout, lane) { has_knot(kept, layout) }
  claim if layout is :sections(_) and is_tangled(all, layout) { has_knot(kept, layout) }
}

// Two equations with one hash have the same three cells, so they make a knot.
pub proof fn a_clash_is_a_tangle(equations: [Equation], layout: Layout) {
  require are_at_odds(equations)
  claim is_tangled(equations, layout)

  prove every a in equations {
    every b in equations {
      if a.hash == b.hash and a.wanted != b.wanted { is_tangled(equations, layout) }
    }
  } by {
    pair = Group { equations: [a, b] }
    count_of_positive(equations, a)
    count_of_positive(equations, b)
    prove share_a_graph(pair.equations, layout)
  }
}
