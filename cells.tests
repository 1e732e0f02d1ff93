test "the layout, worked by hand" {
  // The last cell crosses into the second byte.
  expect Cells.of([0b101, 0b010, 0b111]).bytes == [0b11_010_101, 0b1, 0]
}

test "packed cells agree with a plain list" (plain: List<u8>) {
  cells = Cells.of(plain)
  for at, value in plain { expect cells.get(at) == value % 8 }
}

test "a full cell leaves its neighbors alone, wherever it falls in a byte" {
  count = each(1..18)
  full = each(0..count)
  cells = Cells.of(List.filled_by(count, at => if at == full { u8(7) } else { 0 }))
  for at in 0..count {
    expect cells.get(at) == if at == full { 7 } else { 0 }
  }
}

test "packing by lanes is the same as packing row by row" (rows: List<[u8; 8]>) {
  cells = Cells.of_lanes(rows.size, List.filled_by(8, lane => rows.map(row => row[lane])))
  expect cells == Cells.of(rows.flat_map(row => copy row[..]))
  for at, row in rows {
    for lane, value in row { expect (cells.row(at) >> (3 * lane)) % 8 == value % 8 }
  }
}

test "that holds across blocks of rows" {
  row_count = each(block_size - 1, block_size, 2 * block_size + 1)
  values = List.filled_by(8 * row_count, at => u8(at * at / 5 % 8))
  columns = List.filled_by(8, lane => List.filled_by(row_count, row => values[8 * row + lane]))
  expect Cells.of_lanes(row_count, columns) == Cells.of(values)
}
