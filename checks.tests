test "the layout, worked by hand" {
  // The second cell crosses into the second byte, and the last one loses its sixth bit.
  expect Checks.of(5, 3, [0b10001, 0b01110, 0b1_10101]).bytes == [0b110_10001, 0b10101_01, 0, 0, 0]
  expect Checks.of(0, 3, []).bytes.is_empty()
}

test "packed check cells agree with a plain list, at every width" (plain: List<u16>) {
  for bits in 1..=16 {
    checks = Checks.of(bits, plain.size, plain)
    for at, value in plain { expect checks.get(at) == Int(value) % (1 << bits) }
  }
}

test "a full check cell leaves its neighbors alone, wherever it falls in a byte" {
  (bits, full) = (each(1..=16), each(0..10))
  checks = Checks.of(bits, 10, List.filled_by(10, at => if at == full { u16(0xffff) } else { 0 }))
  for at in 0..10 {
    expect Int(checks.get(at)) == if at == full { (1 << bits) - 1 } else { 0 }
  }
}
