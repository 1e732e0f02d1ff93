// Maps a word to its three cells, which are never the same one. As a hypergraph, the cells are the
// vertices and each word is an edge.
//
// Saved tables depend on all of this arithmetic, so a change here needs a new version of the
// format.

must not panic

import splitmix

import ./cells { Cell, Cells, Lane, lane_count }
import ./checks { Checks, low_bits }

// This is the most that keeps a count of cells within Size.
pub type SectionSize = Int where 1 <= it <= 1 << 54

pub type Starts = Int where 1 <= it < 1 << 32
pub type Window = Int where 1 <= it <= 1 << 16

// The shape of a table whose cells are in rows of eight. A word stays in one lane, so each lane is
// a hypergraph of its own, and one shift serves all three of a lookup's reads.
//
// A word's first cell is in one of the first `starts` rows, its second is in the `window` rows
// after that, and its third is in the next `window` rows. So the ends of a lane have fewer edges,
// and peeling eats its way in from there. That takes fewer cells than sections do, if a lane is
// long. A window is a power of two, or some of its rows are never chosen.
pub data Lanes { starts: Starts, window: Window }

// With `sections`, the table is cut into three equal parts, and a word has one cell in each.
pub type Layout = sections(SectionSize) | lanes(Lanes)

// A word's hash, with the answer that's wanted for it in place of its lane, which is the lowest
// three bits. Each lane's edges are kept apart, so nothing is lost, and construction never has to
// look back at the words.
pub type Edge = u64

// What a table has to do for a word: the three cells of this hash have to XOR to `wanted`. Claims
// use these, and the code packs them into edges.
pub data Equation { hash: u64, wanted: Cell }

pub fn Lanes.row_count(self) -> Size { @starts + 2 * @window }

pub fn Layout.cell_count(self) -> Size {
  match self {
    :sections(section_size) => 3 * section_size
    :lanes(lanes) => lane_count * lanes.row_count()
  }
}

// How many cells one hypergraph has. That's a lane's if there are lanes, and otherwise the table's.
pub fn Layout.graph_size(self) -> Size {
  match self {
    :sections(section_size) => 3 * section_size
    :lanes(lanes) => lanes.row_count()
  }
}

pub fn lane_of(hash: u64) -> Lane { Int(hash & 7) }

pub fn edge_of(hash: u64, wanted: Cell) -> Edge { (hash & ~u64(7)) | wanted }

pub fn hash_of(edge: Edge, lane: Lane) -> u64 { (edge & ~u64(7)) | u64(lane) }

pub fn wanted_answer(edge: Edge) -> Cell { u8(edge & 7) }

// What a word's three check cells have to XOR to, in as many low bits as they have. It comes from
// the hash, so words that share one can't disagree about it. The hash is scrambled again, so that
// words with the same three cells are no likelier than others to share a fingerprint.
pub inline fn fingerprint(hash: u64) -> u16 { u16.wrap(splitmix.mix(hash)) }

// The first copy of each equation.
pub spec fn distinct(equations: [Equation]) -> [Equation] {
  decreases equations.size
  claim result.size <= equations.size
  claim every equation: Equation {
    result.count_of(equation) == min(equations.count_of(equation), 1)
  }

  latest = equations.last() else return []
  earlier = equations[..equations.size - 1]
  if earlier.count_of(latest) > 0 { distinct(earlier) } else { distinct(earlier) + [latest] }
}

// How many of a lane's edges stand for this equation.
pub spec fn copies_in(edges: [Edge], lane: Lane, equation: Equation) -> Int {
  if lane_of(equation.hash) == lane {
    edges.count_of(edge_of(equation.hash, equation.wanted))
  } else {
    0
  }
}

pub spec fn equation_of(edge: Edge, lane: Lane) -> Equation {
  claim lane_of(result.hash) == lane and edge_of(result.hash, result.wanted) == edge
  claim every other: Equation {
    if lane_of(other.hash) == lane and edge_of(other.hash, other.wanted) == edge { other == result }
  }

  Equation { hash: hash_of(edge, lane), wanted: wanted_answer(edge) }
}

// Returns the rows that a word's cells are in.
pub inline fn rows_of(hash: u64, lanes: Lanes) -> (Size, Size, Size) {
  first = scale(hash, lanes.starts)
  (
    first,
    first + 1 + (Int(hash >> 3) & (lanes.window - 1)),
    first + 1 + lanes.window + (Int(hash >> 19) & (lanes.window - 1)),
  )
}

// Returns a word's cell in each section. It ignores the lowest three bits, so it can be given the
// word's edge in place of its hash.
pub inline fn cells_of(hash: u64, section_size: SectionSize) -> (Size, Size, Size) {
  // Each multiplication brings other bits of the hash to the top, which is what `scale` looks at.
  first = hash & ~u64(7)
  second = first *% splitmix.increment
  third = second *% splitmix.increment
  (
    scale(first, section_size),
    section_size + scale(second, section_size),
    2 * section_size + scale(third, section_size),
  )
}

// Returns where a word's cells are in its hypergraph, in ascending order.
pub inline fn places_of(hash: u64, layout: Layout) -> (Size, Size, Size) {
  claim result.0 < result.1 < result.2 < layout.graph_size()

  match layout {
    :sections(section_size) => cells_of(hash, section_size)
    :lanes(lanes) => rows_of(hash, lanes)
  }
}

pub spec fn is_met(equation: Equation, layout: Layout, cells: Cells, checks: Checks) -> Bool {
  opaque

  cells.count == layout.cell_count()
    and checks.count == layout.cell_count()
    and answer(equation.hash, layout, cells) == equation.wanted
    and passes(equation.hash, layout, checks)
}

// Returns the XOR of a word's three cells.
pub inline fn answer(hash: u64, layout: Layout, cells: Cells) -> Cell {
  require cells.count == layout.cell_count()

  match layout {
    :lanes(lanes) => {
      (a, b, c) = rows_of(hash, lanes)
      u8(((cells.row(a) ^ cells.row(b) ^ cells.row(c)) >> (3 * lane_of(hash))) & 7)
    }

    :sections(section_size) => {
      (a, b, c) = cells_of(hash, section_size)
      cells.get(a) ^ cells.get(b) ^ cells.get(c)
    }
  }
}

// Returns whether a word's three check cells XOR to its fingerprint, as any word's do if they have
// no bits. A row of check cells is too wide for one load, so they're stored a lane at a time.
pub inline fn passes(hash: u64, layout: Layout, checks: Checks) -> Bool {
  require checks.count == layout.cell_count()

  if checks.bits == 0 { return true }
  (a, b, c) = places_of(hash, layout)
  start = graph_start(hash, layout)
  checks.get(start + a) ^ checks.get(start + b) ^ checks.get(start + c)
    == low_bits(fingerprint(hash), checks.bits)
}

// Returns how many check cells come before those of a word's hypergraph.
pub inline fn graph_start(hash: u64, layout: Layout) -> Size {
  claim result + layout.graph_size() <= layout.cell_count()

  match layout {
    :sections(_) => 0
    :lanes(lanes) => lane_of(hash) * lanes.row_count()
  }
}

// Spreads hashes evenly over `0..count`, without a division.
fn scale(hash: u64, count: SectionSize) -> Size {
  claim result < count

  Int(hash.mul_high(u64(count)))
}
