// Why each fingerprint reaches the cell that its edge was peeled from, and stays there.
part of peel

// Whether an edge's fingerprint is in whichever of its cells has its link.
pub spec fn Peeled.is_placed(self, equation: Equation, fingerprints: [u16]) -> Bool {
  opaque

  fingerprints.size == @sums.size and every cell, sum in @sums {
    if touches(equation, @layout, cell) and sum == link_at(equation, @layout, cell) {
      fingerprints[cell] == fingerprint(equation.hash)
    }
  }
}

// Two edges with the same link at a cell would have the same three cells, which is a knot.
proof fn a_link_has_one_edge(
  equations: [Equation],
  layout: Layout,
  one: Equation,
  other: Equation,
  cell: Int,
) {
  require can_peel(layout), not has_knot(equations, layout)
  require equations.count_of(one) > 0, equations.count_of(other) > 0
  require touches(one, layout, cell), touches(other, layout, cell)
  require link_at(one, layout, cell) == link_at(other, layout, cell)
  claim one == other

  a_link_leads_on(one, layout, cell, link_at(one, layout, cell))
  a_link_leads_on(other, layout, cell, link_at(one, layout, cell))
  pair = Group { equations: [one, other] }
  prove is_knot(pair.equations, layout)
}

// Whether `later` is `fingerprints` with an edge's fingerprint wherever its link is.
spec fn is_placing(
  equation: Equation,
  layout: Layout,
  sums: [Link],
  fingerprints: [u16],
  later: [u16],
) -> Bool {
  fingerprints.size == sums.size and later.size == sums.size and every cell, sum in sums {
    later[cell]
      == if touches(equation, layout, cell) and sum == link_at(equation, layout, cell) {
        fingerprint(equation.hash)
      } else {
        fingerprints[cell]
      }
  }
}

proof fn placing_displaces_none(
  peeled: Peeled,
  latest: Equation,
  other: Equation,
  fingerprints: [u16],
  later: [u16],
) {
  require peeled.equations.count_of(latest) > 0, peeled.equations.count_of(other) > 0
  require is_placing(latest, peeled.layout, peeled.sums, fingerprints, later)
  require other == latest or peeled.is_placed(other, fingerprints)
  claim peeled.is_placed(other, later)

  layout = peeled.layout
  prove every cell, sum in peeled.sums {
    if touches(other, layout, cell) and sum == link_at(other, layout, cell) {
      later[cell] == fingerprint(other.hash)
    }
  } by {
    if touches(latest, layout, cell) and sum == link_at(latest, layout, cell) {
      a_link_has_one_edge(peeled.equations, layout, latest, other, cell)
    }
  }
}
