import splitmix

import ./edges { answer }

fn random_edges(count: Size, seed: u64) -> List<Edge> {
  var state = seed
  List.filled_by(count, _ => splitmix.next(edit state))
}

test "lanes give every edge its answer, and most seeds work" {
  count = each(0, 1, 100, 3000)
  layout = Layout.lanes(lanes_for(2 * count + 100))
  var solved = 0
  for seed in 0..10 {
    edges = random_edges(count, u64(seed))
    cells = solve(edges, layout) else continue
    for edge in edges { expect answer(edge, layout, cells) == wanted_answer(edge) }
    solved += 1
  }

  expect solved >= 7
}

test "a stall in any one lane fails the table" {
  edge = 0x1234_5678_9abc_de05 | (u64(each(0..lane_count)) << 3)
  layout = Layout.lanes(lanes_for(1000))
  expect solve([edge], layout) is not none
  expect solve([edge, edge], layout) is none
}

test "no table has more cells than sections would take" {
  var count = 0
  while count < 20_000_000_000 {
    expect layout_for(count).cell_count() <= (123 * count).ceil_div(100) + 34
    count += 1 + count / 100
  }
}
