// Why peeling stays inside its lists, and takes off every edge unless there's a knot.
part of peel

spec fn is_among(cell: Int, cells: [u32]) -> Bool {
  any other in cells { other == cell }
}

spec fn are_distinct(cells: [u32]) -> Bool {
  every j in 0..cells.size {
    every i in 0..j { cells[i] != cells[j] }
  }
}

proof fn there_is_room(cells: [u32], latest: u32, cell_count: Int) {
  require are_distinct(cells), not is_among(latest, cells), latest < cell_count
  require every cell in cells { cell < cell_count }
  claim cells.size < cell_count

  pigeonhole_in_range(cells + [latest], cell => Int(cell), 0, cell_count)
}

// The first of a cell's edges.
spec fn edge_at(equations: [Equation], layout: Layout, cell: Int) -> Equation? {
  opaque

  claim if result is some(equation) {
    touches(equation, layout, cell) and equations.count_of(equation) > 0
  }

  claim (result is none) == (degree(equations, layout, cell) == 0)

  at = try equations.find_where(equation => touches(equation, layout, cell))
  equations[at]
}

proof fn a_sum_has_the_degree(equations: [Equation], layout: Layout, cell: Int) {
  decreases equations.size
  claim (exact_sum(equations, layout, cell) - degree(equations, layout, cell)).floor_mod(
    1 << wanted_at
  ) == 0
  claim if degree(equations, layout, cell) == 0 { exact_sum(equations, layout, cell) == 0 }

  if equations.last() is some(latest) {
    a_sum_has_the_degree(equations[..equations.size - 1], layout, cell)
  }
}

proof fn a_sum_counts(equations: [Equation], layout: Layout, cell: Int, sum: Link) {
  require wraps_to(exact_sum(equations, layout, cell), sum)
  claim exact_count(sum) == degree(equations, layout, cell) % (1 << wanted_at)

  a_sum_has_the_degree(equations, layout, cell)
}

spec fn counted(sums: [Link]) -> Int { sums.sum(sum => exact_count(sum)) }

// How many of an edge's cells come before `end`.
spec fn cells_before(equation: Equation, layout: Layout, end: Int) -> Int {
  (a, b, c) = places(equation, layout)
  Int(a < end) + Int(b < end) + Int(c < end)
}

spec fn links_before(equations: [Equation], layout: Layout, end: Int) -> Int {
  equations.sum(equation => cells_before(equation, layout, end))
}

spec fn is_uncrowded(equations: [Equation], layout: Layout, end: Int) -> Bool {
  every cell in 0..end { degree(equations, layout, cell) <= count_mask }
}

proof fn one_more_cell(equations: [Equation], layout: Layout, cell: Int) {
  claim links_before(equations, layout, cell + 1)
    == links_before(equations, layout, cell) + degree(equations, layout, cell)
}

// A count that overflows can only come out too low, so the total shows whether any has.
proof fn the_counts_show_a_crowd(sums: [Link], equations: [Equation], layout: Layout, end: Size) {
  require are_sums(sums, equations, layout), end <= sums.size
  decreases end
  claim counted(sums[..end]) <= links_before(equations, layout, end)
  claim (counted(sums[..end]) == links_before(equations, layout, end))
    == is_uncrowded(equations, layout, end)

  if end > 0 {
    the_counts_show_a_crowd(sums, equations, layout, end - 1)
    one_more_cell(equations, layout, end - 1)
    a_sum_counts(equations, layout, end - 1, sums[end - 1])
  }
}

proof fn a_crowd_is_noticed(sums: [Link], equations: [Equation], layout: Layout) {
  require are_sums(sums, equations, layout)
  claim if counted(sums) == 3 * equations.size {
    is_uncrowded(equations, layout, sums.size)
  } else {
    has_knot(equations, layout)
  }

  the_counts_show_a_crowd(sums, equations, layout, sums.size)
}

// The two cells that a link leads to from `a`.
spec fn led_to(a: Int, link: Link) -> (Int, Int) {
  if not is_int(link) { return (a, a) }
  (a_to_b, b_to_c) = steps_of(link)
  (a + a_to_b, a + a_to_b + b_to_c)
}

proof fn a_link_is_read_back(link: Link, first: Int, second: Int, tail: Int) {
  require are_steps(first, second), is_tail(tail), link == exact_link(first, second, tail)
  claim steps_of(link).0 == first and steps_of(link).1 == second and tail_of(link) == tail
}

// An edge's link at any of its cells gives its other two cells, their links, and its answer.
proof fn a_link_leads_on(equation: Equation, layout: Layout, a: Int, link: Link) {
  spec (b, c) = (led_to(a, link).0, led_to(a, link).1)
  spec links = other_links(link, steps_of(link).0, steps_of(link).1, tail_of(link))

  require can_peel(layout), touches(equation, layout, a), link == link_at(equation, layout, a)

  claim places(equation, layout) == (a, b, c)
    or places(equation, layout) == (b, c, a)
    or places(equation, layout) == (c, a, b)
  claim links.0 == link_at(equation, layout, b) and links.1 == link_at(equation, layout, c)
  claim exact_count(link) == 1 and exact_count(links.0) == 1 and exact_count(links.1) == 1
  claim link & 1 == 1 and (link >> wanted_at) & 7 == equation.wanted

  (x, y, z) = places(equation, layout)
  tail = equation.wanted * (1 << wanted_at) + 1

  // The steps go around the three cells in a circle, from whichever has the link.
  if a == x { a_link_is_read_back(link, y - x, z - y, tail) }
  if a == y { a_link_is_read_back(link, z - y, x - z, tail) }
  if a == z { a_link_is_read_back(link, x - z, y - x, tail) }
}

// Whether an edge was peeled from a cell that comes before its other two in `order`.
spec fn is_freed(equation: Equation, layout: Layout, sums: [Link], order: [u32]) -> Bool {
  any at, a in order {
    touches(equation, layout, a)
      and sums.get(a) is some(link)
      and link == link_at(equation, layout, a)
      and every before in 0..at { not touches(equation, layout, order[before]) }
  }
}

spec fn stays_inside(a: Int, sums: [Link]) -> Bool {
  0 <= a < sums.size
    and 0 <= led_to(a, sums[a]).0 < sums.size
    and 0 <= led_to(a, sums[a]).1 < sums.size
}

// Whether all the edges but those that are `left` have been peeled in this order.
spec fn is_peeled(
  equations: [Equation],
  layout: Layout,
  sums: [Link],
  order: [u32],
  left: [Equation],
) -> Bool {
  (every a in order { stays_inside(a, sums) }) and every equation in equations {
    left.count_of(equation) > 0 or is_freed(equation, layout, sums, order)
  }
}

// A cell is queued once it's down to one edge. It has its edges' sum until its turn, and no edges
// after it.
spec fn is_tracked(
  cell: Int,
  sum: Link,
  layout: Layout,
  queue: [u32],
  next: Int,
  left: [Equation],
) -> Bool {
  require 0 <= next <= queue.size

  edge_count = degree(left, layout, cell)
  edge_count <= count_mask
    and (if is_among(cell, queue) { edge_count <= 1 } else { edge_count != 1 })
    and (if is_among(cell, queue[..next]) {
      edge_count == 0
    } else {
      wraps_to(exact_sum(left, layout, cell), sum)
    })
}

// What's true once the first `next` cells of the queue have had their turns.
spec fn is_peeling(
  equations: [Equation],
  layout: Layout,
  sums: [Link],
  queue: [u32],
  next: Int,
  left: [Equation],
) -> Bool {
  opaque

  can_peel(layout)
    and sums.size == layout.graph_size()
    and 0 <= next <= queue.size
    and is_part(left, equations)
    and is_peeled(equations, layout, sums, queue[..next], left)
    and every cell, sum in sums { is_tracked(cell, sum, layout, queue, next, left) }
}

proof fn peeling_starts(equations: [Equation], layout: Layout, sums: [Link], queue: [u32]) {
  require can_peel(layout),
    are_sums(sums, equations, layout),
    is_uncrowded(equations, layout, sums.size)
  require every cell, sum in sums { is_among(cell, queue) == (exact_count(sum) == 1) }
  claim is_peeling(equations, layout, sums, queue, 0, equations)

  prove every cell, sum in sums { is_tracked(cell, sum, layout, queue, 0, equations) } by {
    a_sum_counts(equations, layout, cell, sum)
  }
}

// Whether cell `a` holds the link of `gone`, and any of that edge's cells that's queued has only
// it.
spec fn can_step(a: Int, sums: [Link], queue: [u32], gone: Equation?, layout: Layout) -> Bool {
  if not 0 <= a < sums.size { return false }
  equation = gone else return sums[a] == 0
  touches(equation, layout, a)
    and sums[a] == link_at(equation, layout, a)
    and every cell, sum in sums {
      if touches(equation, layout, cell) and is_among(cell, queue) { exact_count(sum) == 1 }
    }
}

// Whether `gone` has left its two cells other than `a`, and those with one edge left were queued.
spec fn is_step(
  a: Int,
  sums: [Link],
  later_sums: [Link],
  queue: [u32],
  later_queue: [u32],
  gone: Equation?,
  layout: Layout,
) -> Bool {
  equation = gone else return later_sums == sums and later_queue == queue
  later_sums.size == sums.size
    and queue.is_prefix_of(later_queue)
    and every cell, later in later_sums {
      if cell != a and touches(equation, layout, cell) {
        wraps_to(sums[cell] - link_at(equation, layout, cell), later)
          and is_among(cell, later_queue) == (is_among(cell, queue) or exact_count(later) == 1)
      } else {
        later == sums[cell] and is_among(cell, later_queue) == is_among(cell, queue)
      }
    }
}

proof fn a_step_is_safe(
  equations: [Equation],
  layout: Layout,
  sums: [Link],
  queue: [u32],
  next: Size,
  left: [Equation],
) {
  require is_peeling(equations, layout, sums, queue, next, left)
  require next < queue.size, are_distinct(queue), queue[next] < sums.size
  claim can_step(queue[next], sums, queue, edge_at(left, layout, queue[next]), layout)

  unfold is_peeling(equations, layout, sums, queue, next, left)
  a = Int(queue[next])
  if edge_at(left, layout, a) is some(gone) {
    minus_at(left, gone, layout, a)
    a_sum_has_the_degree(minus(left, gone), layout, a)
    prove every cell, sum in sums {
      if touches(gone, layout, cell) and is_among(cell, queue) { exact_count(sum) == 1 }
    } by {
      minus_at(left, gone, layout, cell)
      a_sum_counts(left, layout, cell, sum)
    }
  }
}

proof fn a_step_keeps_peeling(
  equations: [Equation],
  layout: Layout,
  sums: [Link],
  later_sums: [Link],
  queue: [u32],
  later_queue: [u32],
  next: Size,
  left: [Equation],
) {
  spec gone = edge_at(left, layout, queue[next])
  spec later_left = if gone is some(equation) { minus(left, equation) } else { left }

  require next < queue.size, are_distinct(queue), queue[next] < sums.size
  require is_peeling(equations, layout, sums, queue, next, left)
  require is_step(queue[next], sums, later_sums, queue, later_queue, gone, layout)

  claim is_peeling(equations, layout, later_sums, later_queue, next + 1, later_left)

  unfold is_peeling(equations, layout, sums, queue, next, left)
  a_step_is_safe(equations, layout, sums, queue, next, left)
  a = Int(queue[next])
  prove every cell, later in later_sums {
    is_tracked(cell, later, layout, later_queue, next + 1, later_left)
  } by {
    if gone is some(equation) {
      minus_at(left, equation, layout, cell)
      if cell != a and touches(equation, layout, cell) {
        a_sum_counts(later_left, layout, cell, later)
      }
    }
  }

  // A cell that has had its turn has no edges left, so this step didn't touch it.
  prove every done in queue[..next] {
    done < sums.size
      and later_sums[done] == sums[done]
      and (if gone is some(equation) { not touches(equation, layout, done) })
  }

  one_more_is_peeled(equations, layout, sums, later_sums, queue[..next], queue[next], left, gone)
}

proof fn one_more_is_peeled(
  equations: [Equation],
  layout: Layout,
  sums: [Link],
  later_sums: [Link],
  order: [u32],
  a: u32,
  left: [Equation],
  gone: Equation?,
) {
  require is_peeled(equations, layout, sums, order, left), later_sums.size == sums.size
  require stays_inside(a, later_sums),
    every done in order { done < sums.size and later_sums[done] == sums[done] }
  require if gone is some(equation) {
    left.count_of(equation) > 0
      and touches(equation, layout, a)
      and later_sums[a] == link_at(equation, layout, a)
      and every done in order { not touches(equation, layout, done) }
  }

  claim is_peeled(
    equations,
    layout,
    later_sums,
    order + [a],
    if gone is some(equation) { minus(left, equation) } else { left },
  )

  prove every equation in equations {
    if is_freed(equation, layout, sums, order) {
      is_freed(equation, layout, later_sums, order + [a])
    }
  }
}
