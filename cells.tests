test "the layout, worked by hand" {
  var cells = Cells.zeros(3)
  cells.flip(0, 0b101)
  cells.flip(1, 0b010)
  cells.flip(2, 0b111)  // This one crosses into the second byte.
  expect cells.bytes == [0b11_010_101, 0b1, 0]
}

test "packed cells agree with a plain list" (last: u8, flips: List<(u8, Cell)>) {
  count = Int(last) + 1
  var cells = Cells.zeros(count), plain = List.filled(count, u8(0))
  for (place, change) in flips {
    cells.flip(place % count, change)
    plain[place % count] ^= change
  }

  for at in 0..count { expect cells.get(at) == plain[at] }
}

test "a full cell leaves its neighbors alone, wherever it falls in a byte" {
  count = each(1..18)
  full = each(0..count)
  var cells = Cells.zeros(count)
  cells.flip(full, 7)
  for at in 0..count {
    expect cells.get(at) == if at == full { 7 } else { 0 }
  }
}
