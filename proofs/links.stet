// What a graph's sums mean, and why adding or removing an edge keeps them right.
part of peel

spec fn are_steps(first: Int, second: Int) -> Bool {
  -reach < first < reach and -reach < second < reach and -reach < first + second < reach
}

spec fn is_tail(tail: Int) -> Bool { 0 <= tail < 1 << second_step_at }

spec fn exact_link(first_step: Int, second_step: Int, tail: Int) -> Int {
  first_step * (1 << first_step_at) + second_step * (1 << second_step_at) + tail
}

// What an edge adds to a cell's sum.
spec fn link_at(equation: Equation, layout: Layout, cell: Int) -> Int {
  (a, b, c) = places(equation, layout)
  tail = equation.wanted * (1 << wanted_at) + 1
  if cell == a { return exact_link(b - a, c - b, tail) }
  if cell == b { return exact_link(c - b, a - c, tail) }
  if cell == c { return exact_link(a - c, b - a, tail) }
  0
}

spec fn exact_sum(equations: [Equation], layout: Layout, cell: Int) -> Int {
  equations.sum(equation => link_at(equation, layout, cell))
}

spec fn exact_count(sum: Int) -> Int { sum.floor_mod(1 << wanted_at) }

// A proof's numbers have no limit.
spec fn is_int(number: Int) -> Bool { Int.min_value() <= number <= Int.max_value() }

// Whether `sum` is the lowest 64 bits of `exact`.
spec fn wraps_to(exact: Int, sum: Int) -> Bool {
  is_int(sum) and (exact - sum).floor_mod(1 << 64) == 0
}

spec fn are_sums(sums: [Link], equations: [Equation], layout: Layout) -> Bool {
  sums.size == layout.graph_size()
    and every cell, sum in sums { wraps_to(exact_sum(equations, layout, cell), sum) }
}

// Whether `later` is `earlier` with an edge's links added, or taken away if `times` is -1.
spec fn is_shifted(
  earlier: [Link],
  later: [Link],
  equation: Equation,
  layout: Layout,
  times: Int,
) -> Bool {
  later.size == earlier.size and every cell, sum in earlier {
    wraps_to(
      if times == 1 {
        sum + link_at(equation, layout, cell)
      } else {
        sum - link_at(equation, layout, cell)
      },
      later[cell],
    )
  }
}

// The equations, with one copy fewer of `gone`.
spec fn minus(equations: [Equation], gone: Equation) -> [Equation] {
  opaque

  claim if equations.count_of(gone) > 0 {
    result.size == equations.size - 1 and every other: Equation {
      result.count_of(other) == equations.count_of(other) - Int(other == gone)
    }
  }

  at = equations.find_where(other => other == gone) else return equations
  equations.without(at)
}

proof fn minus_at(equations: [Equation], gone: Equation, layout: Layout, cell: Int) {
  require equations.count_of(gone) > 0
  claim exact_sum(minus(equations, gone), layout, cell)
    == exact_sum(equations, layout, cell) - link_at(gone, layout, cell)
  claim degree(minus(equations, gone), layout, cell)
    == degree(equations, layout, cell) - Int(touches(gone, layout, cell))

  unfold minus(equations, gone)
}

proof fn removing_keeps_sums(
  earlier: [Link],
  later: [Link],
  equations: [Equation],
  gone: Equation,
  layout: Layout,
) {
  require are_sums(earlier, equations, layout), is_shifted(earlier, later, gone, layout, -1)
  require equations.count_of(gone) > 0
  claim are_sums(later, minus(equations, gone), layout)
}

pub proof fn a_part_is_no_larger(part: [Equation], whole: [Equation]) {
  require is_part(part, whole)
  decreases part.size
  claim part.size <= whole.size

  if part.last() is some(latest) {
    a_part_is_no_larger(part[..part.size - 1], minus(whole, latest))
  }
}
