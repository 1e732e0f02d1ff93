// Why filling the cells in the reverse order gives every edge its target.
part of peel

// `satisfies` and `confirms` don't use this, so that a slip in `Bits` can't change them too.
spec fn xors_to<T: Bits>(values: [T], equation: Equation, layout: Layout, target: T) -> Bool {
  (a, b, c) = places(equation, layout)
  values.size == layout.graph_size() and values[a].xor(values[b]).xor(values[c]) == target
}

spec fn touches_any(equation: Equation, layout: Layout, cells: [u32]) -> Bool {
  any cell in cells { touches(equation, layout, cell) }
}

// Whether this is the cell that an edge was peeled from.
spec fn Peeled.has_link(self, equation: Equation, cell: Int) -> Bool {
  touches(equation, @layout, cell) and @sums.get(cell) == link_at(equation, @layout, cell)
}

// The last of an edge's cells to be filled is the one that has its link. `found` is the target that
// was found at the cell that's being filled, which may be another edge's.
proof fn filling_a_cell<T: Bits>(
  peeled: Peeled,
  equation: Equation,
  target: T,
  at: Size,
  found: T,
  values: [T],
  later: [T],
) {
  spec (layout, sums, order) = (peeled.layout, peeled.sums, peeled.order)
  spec a = order[at]
  spec (b, c) = (led_to(a, sums[a]).0, led_to(a, sums[a]).1)

  require values.size == sums.size, at < order.size, stays_inside(a, sums)
  require is_freed(equation, layout, sums, order),
    not peeled.has_link(equation, a) or found == target
  require touches_any(equation, layout, order[..at + 1])
    or xors_to(values, equation, layout, target)
  require later == values.with_item_at(a, values[b].xor(values[c]).xor(found))

  claim touches_any(equation, layout, order[..at]) or xors_to(later, equation, layout, target)

  if touches(equation, layout, a) and not touches_any(equation, layout, order[..at]) {
    a_link_leads_on(equation, layout, a, sums[a])
    xor_in_any_order(later[a], later[b], later[c], target)
  }
}

proof fn xor_in_any_order<T: Bits>(a: T, b: T, c: T, target: T) {
  require a == b.xor(c).xor(target)
  claim a.xor(b).xor(c) == target and b.xor(c).xor(a) == target and c.xor(a).xor(b) == target
}
