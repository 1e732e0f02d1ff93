// Maps a word to its three cells. The table is cut into three equal sections, and a word has one
// cell in each, so its cells are never the same one. As a hypergraph, the cells are the vertices
// and each word is an edge.
//
// Saved tables depend on all of this arithmetic, so a change here needs a new version of the
// format.

must not panic

import splitmix

import ./cells { Cell, Cells }
import ./hashing { Hasher }

// This is the most that keeps a count of cells within Size.
pub type SectionSize = Int where 1 <= it <= 1 << 54

// The top 61 bits of a word's hash, and then the three bits of the answer that's wanted for it.
// With both in one number, construction never has to look back at the words.
pub type Edge = u64

pub inline fn edge_of(word: Str, hasher: Hasher, wanted: Cell = 0) -> Edge {
  (hasher.hash(word) & ~u64(7)) | wanted
}

pub fn wanted_answer(edge: Edge) -> Cell { u8(edge & 7) }

// Returns the positions of an edge's cells, which don't depend on the answer that's wanted.
pub inline fn cells_of(edge: Edge, section_size: SectionSize) -> (Size, Size, Size) {
  // Each multiplication brings other bits of the hash to the top, which is what `scale` looks at.
  first = edge & ~u64(7)
  second = first *% splitmix.increment
  third = second *% splitmix.increment
  (
    scale(first, section_size),
    section_size + scale(second, section_size),
    2 * section_size + scale(third, section_size),
  )
}

// Returns the XOR of an edge's three cells.
pub inline fn answer(edge: Edge, section_size: SectionSize, cells: Cells) -> Cell {
  require cells.count == 3 * section_size

  (a, b, c) = cells_of(edge, section_size)
  cells.get(a) ^ cells.get(b) ^ cells.get(c)
}

// Spreads hashes evenly over a section, without a division.
fn scale(hash: u64, section_size: SectionSize) -> Size {
  claim result < section_size

  Int(hash.mul_high(u64(section_size)))
}
