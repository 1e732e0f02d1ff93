// Why peeling never gets past a knot.
part of peel

// Whether any group of the edges that has no cell with just one of them is all still `left`.
spec fn are_knots_left(equations: [Equation], layout: Layout, left: [Equation]) -> Bool {
  opaque

  every group: Group {
    if is_part(group.equations, equations) and is_stuck(group.equations, layout) {
      is_part(group.equations, left)
    }
  }
}

spec fn is_stuck(equations: [Equation], layout: Layout) -> Bool {
  every cell in 0..layout.graph_size() { degree(equations, layout, cell) != 1 }
}

proof fn a_part_is_no_more_crowded(part: [Equation], whole: [Equation], layout: Layout, cell: Int) {
  require is_part(part, whole)
  decreases part.size
  claim degree(part, layout, cell) <= degree(whole, layout, cell)

  if part.last() is some(latest) {
    a_part_is_no_more_crowded(part[..part.size - 1], minus(whole, latest), layout, cell)
  }
}

// An edge that has a cell to itself isn't in any knot.
proof fn a_step_leaves_knots(
  equations: [Equation],
  layout: Layout,
  sums: [Link],
  queue: [u32],
  next: Size,
  left: [Equation],
) {
  require next < queue.size, queue[next] < sums.size
  require is_peeling(equations, layout, sums, queue, next, left),
    are_knots_left(equations, layout, left)
  claim if edge_at(left, layout, queue[next]) is some(gone) {
    are_knots_left(equations, layout, minus(left, gone))
  }

  a = Int(queue[next])
  prove a < layout.graph_size() and degree(left, layout, a) <= 1

  if edge_at(left, layout, a) is some(gone) {
    prove every group: Group {
      if is_part(group.equations, equations) and is_stuck(group.equations, layout) {
        is_part(group.equations, minus(left, gone))
      }
    } by {
      a_part_is_no_more_crowded(group.equations, left, layout, a)
    }
  }
}

proof fn a_peeled_graph_had_no_knot(equations: [Equation], layout: Layout, left: [Equation]) {
  require left.size == 0,
    are_knots_left(equations, layout, left),
    is_uncrowded(equations, layout, layout.graph_size())
  claim not has_knot(equations, layout)

  prove every group: Group {
    if is_part(group.equations, equations) { not is_knot(group.equations, layout) }
  } by {
    prove every cell in 0..layout.graph_size() {
      degree(group.equations, layout, cell) <= count_mask
    } by {
      a_part_is_no_more_crowded(group.equations, equations, layout, cell)
    }
  }
}
