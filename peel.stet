// Finds values for the cells that give every edge its answer.
//
// If only one edge touches a cell, that cell can be set last, to whatever makes the edge's answer
// right. So the edge is set aside, or peeled, which may leave other cells with only one edge. If
// every edge comes off like this, filling their cells in the reverse order satisfies them all.

import ./cells { Cells }
import ./edges { Edge, SectionSize, answer, cells_of, wanted_answer }

// How many places ahead in the queue a cell is fetched from memory.
const lookahead = 16

// An edge, and the cell that no edge peeled after it touches.
type Peeled { edge: Edge, cell: Size }

// The edges that haven't been peeled. For each cell, it has just the number of edges that touch it
// and their XOR, since once that number is 1, the XOR is the edge.
type Graph { section_size: SectionSize, degrees: List<u8>, xors: List<Edge> }
  where degrees.size == 3 * section_size and xors.size == 3 * section_size

// Returns none if peeling stalls, as it always does if two edges have the same three cells.
pub fn solve(edges: [Edge], section_size: SectionSize) -> Cells? {
  claim if result is some(cells) { cells.count == 3 * section_size }

  var graph = try Graph.of(edges, section_size)
  order = graph.peel()
  if order.size < edges.size { return none }
  fill(order, section_size)
}

// Returns none if more than 255 edges touch a cell. The average is under 3, so in practice that
// takes repeated edges, which would stall anyway. One byte a cell keeps the degrees in the cache.
fn Graph.of(edges: [Edge], section_size: SectionSize) -> Graph? {
  var degrees = List.filled(3 * section_size, u8(0)), xors = List.filled(3 * section_size, u64(0))
  for edge in edges {
    (a, b, c) = cells_of(edge, section_size)
    for cell in [a, b, c] {
      degrees[cell] = try degrees[cell].checked_add(1)
      xors[cell] ^= edge
    }
  }

  Graph { section_size, degrees, xors }
}

// Removes as many edges as it can, and returns them in that order.
fn Graph.peel(edit self) -> List<Peeled> {
  var order = List<Peeled>()
  order.reserve(@degrees.size)

  // A cell joins the queue when its degree is 1, which happens at most once. That's hard to
  // predict, so each cell is written just past the end, and the end only moves if the cell belongs
  // there.
  var queue: List<Size> = List.filled(@degrees.size + 1, 0), end = 0, next = 0
  for cell, degree in @degrees {
    queue[end] = cell
    end += Int(degree == 1)
  }

  while next < end {
    if next + lookahead < end { @xors.prefetch(queue[next + lookahead]) }
    cell = queue[next]
    next += 1
    if @degrees[cell] == 0 { continue }  // Its edge has been peeled from another cell.

    edge = @xors[cell]
    order.push(Peeled { edge, cell })
    (a, b, c) = cells_of(edge, @section_size)
    for touched in [a, b, c] {
      @xors[touched] ^= edge
      @degrees[touched] -= 1
      queue[end] = touched
      end += Int(@degrees[touched] == 1)
    }
  }

  order
}

fn fill(order: [Peeled], section_size: SectionSize) -> Cells {
  var cells = Cells.zeros(3 * section_size)
  for peeled in reverse order {
    cells.flip(peeled.cell, answer(peeled.edge, section_size, cells) ^ wanted_answer(peeled.edge))
  }

  cells
}
