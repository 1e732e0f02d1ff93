// Why a round loses no repeat and no clash.
part of repeats

// Whether searching `left` with `repeats` found so far has the same outcome as searching `edges`
// with `earlier`.
spec fn is_reduced(edges: [Edge], earlier: [Edge], left: [Edge], repeats: [Edge]) -> Bool {
  has_clash(left) == has_clash(edges) and every edge: Edge {
    repeats.count_of(edge) + extra_copies(left, edge)
      == earlier.count_of(edge) + extra_copies(edges, edge)
  }
}

spec fn is_in_slot(edge: Edge, shift: Shift, mask: Mask, slots: [Edge]) -> Bool {
  slots.get(slot_of(edge, shift, mask)) == edge
}

spec fn settled(edges: [Edge], shift: Shift, mask: Mask, slots: [Edge]) -> [Edge] {
  edges.filter(edge => is_in_slot(edge, shift, mask, slots))
}

spec fn unsettled(edges: [Edge], shift: Shift, mask: Mask, slots: [Edge]) -> [Edge] {
  edges.filter(edge => not is_in_slot(edge, shift, mask, slots))
}

spec fn clashes_with_slots(edges: [Edge], shift: Shift, mask: Mask, slots: [Edge]) -> Bool {
  any edge in edges {
    slots.get(slot_of(edge, shift, mask)) is some(other) and is_clash(edge, other)
  }
}

// Two edges that clash want the same slot, so at most one of them has it.
proof fn a_clash_shares_a_slot(a: Edge, b: Edge, shift: Shift, mask: Mask) {
  claim if is_clash(a, b) { slot_of(a, shift, mask) == slot_of(b, shift, mask) } by bits
}

proof fn a_round_reduces(
  edges: [Edge],
  aside: [Edge],
  shift: Shift,
  mask: Mask,
  slots: [Edge],
  repeats: [Edge],
) {
  require every edge: Edge {
    edges.count_of(edge) == aside.count_of(edge) + Int(is_in_slot(edge, shift, mask, slots))
  }

  claim if clashes_with_slots(aside, shift, mask, slots) {
    has_clash(edges)
  } else {
    is_reduced(
      edges,
      repeats,
      unsettled(aside, shift, mask, slots),
      repeats + settled(aside, shift, mask, slots),
    )
  }

  left = unsettled(aside, shift, mask, slots)
  prove every edge: Edge {
    edges.has(edge) == (aside.has(edge) or is_in_slot(edge, shift, mask, slots))
  }

  if clashes_with_slots(aside, shift, mask, slots) {
    prove every edge in aside {
      if slots.get(slot_of(edge, shift, mask)) is some(other) and is_clash(edge, other) {
        has_clash(edges)
      }
    } by {
      if slots.get(slot_of(edge, shift, mask)) is some(other) {
        a_clash_shares_a_slot(edge, other, shift, mask)
        prove edges.has(edge) and edges.has(other)
      }
    }
  } else {
    prove every a: Edge, b: Edge {
      if edges.has(a) and edges.has(b) and is_clash(a, b) { left.has(a) and left.has(b) }
    } by {
      a_clash_shares_a_slot(a, b, shift, mask)
    }
  }
}
