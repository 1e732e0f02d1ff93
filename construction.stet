// Chooses a layout for some edges, and finds its cells.

import parallel

import ./cells { Cells, lane_count }
import ./edges { Edge, Lanes, Layout, cells_of, lane_of, rows_of, wanted_answer }
import ./peel { Graph }

// From here up, lanes take fewer cells than sections.
const fewest_for_lanes = 400_000

pub fn layout_for(edge_count: Size) -> Layout {
  if edge_count >= fewest_for_lanes { return :lanes(lanes_for(edge_count)) }

  // A large hypergraph almost always peels if it has over 1.222 cells for each edge. A small one is
  // more at the mercy of chance, so it gets some slack.
  :sections(((123 * edge_count).ceil_div(100) + 32).ceil_div(3))
}

// These numbers were found by experiment, and have about 19 seeds in 20 work.
pub fn lanes_for(edge_count: Size) -> Lanes {
  // A wide window wastes rows at the ends. With a narrow one, two words may get the same cells.
  var window = 2
  while window * window < 6 * edge_count and window < 1 << 16 { window *= 2 }

  in_lane = edge_count.ceil_div(lane_count)
  rows = 112 * in_lane / 100 + 40 * in_lane / window + 3 * window / 2 + 4 * in_lane.isqrt()
  Lanes { starts: max(rows - 2 * window, 1), window }
}

// Returns cells that give each edge its answer, or none if peeling stalls.
pub fn solve(edges: [Edge], layout: Layout) -> Cells? {
  claim if result is some(cells) { cells.count == layout.cell_count() }

  match layout {
    :sections(section_size) => {
      var graph = Graph(3 * section_size)
      for edge in edges { graph.add(cells_of(edge, section_size), wanted_answer(edge)) }
      Cells.of(try graph.solve(edges.size))
    }

    :lanes(lanes) => {
      var by_lane = List.filled(lane_count, List<Edge>()), columns = List<List<u8>>()
      for edge in edges { by_lane[lane_of(edge)].push(edge) }
      for column in take parallel.map(by_lane, in_lane => solve_lane(in_lane, lanes)) {
        columns.push(try column)
      }

      Cells.of_lanes(lanes.row_count(), columns)
    }
  }
}

simd fn solve_lane(edges: [Edge], lanes: Lanes) -> List<u8>? {
  var graph = Graph(lanes.row_count())
  for edge in edges { graph.add(rows_of(edge, lanes), wanted_answer(edge)) }
  graph.solve(edges.size)
}
