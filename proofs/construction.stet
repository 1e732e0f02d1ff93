// How the facts about each bucket and each lane add up to facts about the whole table.
part of construction

// How many copies of an equation are in a lane's first `end` buckets.
spec fn copies_before(buckets: Buckets, lane: Lane, end: Int, equation: Equation) -> Int {
  is_there = lane_of(equation.hash) == lane and buckets.range_of(equation.hash) < end
  if is_there { buckets.equations.count_of(equation) } else { 0 }
}

// Whether each hash in a lane's first `end` buckets is only given one answer.
spec fn agree_before(buckets: Buckets, lane: Lane, end: Int) -> Bool {
  every a in buckets.equations {
    every b in buckets.equations {
      if a.hash == b.hash and lane_of(a.hash) == lane and buckets.range_of(a.hash) < end {
        a.wanted == b.wanted
      }
    }
  }
}

proof fn a_clash_is_a_disagreement(buckets: Buckets, lane: Lane, range: Size, edges: [Edge]) {
  require agree_before(buckets, lane, range)
  require every equation: Equation {
    copies_in(edges, lane, equation)
      == copies_before(buckets, lane, range + 1, equation)
        - copies_before(buckets, lane, range, equation)
  }

  claim if has_clash(edges) {
    are_at_odds(buckets.equations)
  } else {
    agree_before(buckets, lane, range + 1)
  }

  prove every edge in edges { buckets.equations.has(equation_of(edge, lane)) } by {
    count_of_positive(edges, edge)
    prove copies_in(edges, lane, equation_of(edge, lane)) > 0
  }

  prove every a in edges {
    every b in edges {
      if is_clash(a, b) { are_at_odds(buckets.equations) }
    }
  } by {
    (first, second) = (equation_of(a, lane), equation_of(b, lane))
    prove first.hash == second.hash and first.wanted != second.wanted
  }

  prove every equation in buckets.equations {
    if lane_of(equation.hash) == lane and buckets.range_of(equation.hash) == range {
      edges.has(edge_of(equation.hash, equation.wanted))
    }
  } by {
    count_of_positive(buckets.equations, equation)
    prove copies_in(edges, lane, equation) > 0
  }

  prove every a in buckets.equations {
    every b in buckets.equations {
      if a.hash == b.hash and a.wanted != b.wanted {
        is_clash(edge_of(a.hash, a.wanted), edge_of(b.hash, b.wanted))
      }
    }
  }
}

// How many copies of an equation a lane has, once `repeats` are taken away.
spec fn copies_kept(buckets: Buckets, lane: Lane, repeats: [Edge], equation: Equation) -> Int {
  if lane_of(equation.hash) != lane { return 0 }
  buckets.equations.count_of(equation) - copies_in(repeats, lane, equation)
}
