// Why each value that's packed is the one that's read back.
part of cells

spec fn byte_of(row: u32, at: Int) -> u8 {
  u8.wrap(if at == 0 { row } else if at == 1 { row >> 8 } else { row >> 16 })
}

// A value's low three bits, or 0 past the end.
spec fn value_at(values: [u8], at: Int) -> u32 {
  if 0 <= at < values.size { u32(values[at] & 7) } else { 0 }
}

spec fn packed_row(values: [u8], row: Int) -> u32 {
  opaque

  value_at(values, 8 * row)
    | (value_at(values, 8 * row + 1) <<% 3)
    | (value_at(values, 8 * row + 2) <<% 6)
    | (value_at(values, 8 * row + 3) <<% 9)
    | (value_at(values, 8 * row + 4) <<% 12)
    | (value_at(values, 8 * row + 5) <<% 15)
    | (value_at(values, 8 * row + 6) <<% 18)
    | (value_at(values, 8 * row + 7) <<% 21)
}

spec fn value_in(word: u64, at: Lane) -> u32 { u32(u8.wrap(word >> (8 * at)) & 7) }

proof fn a_word_has_a_row(values: [u8], row: Size, word: u64) {
  require 8 * row < values.size
  require every at in 0..8 {
    u8.wrap(word >> (8 * at)) == (values[8 * row..].get(at) else 0)
  }

  claim packed_row(values, row)
    == value_in(word, 0)
      | (value_in(word, 1) <<% 3)
      | (value_in(word, 2) <<% 6)
      | (value_in(word, 3) <<% 9)
      | (value_in(word, 4) <<% 12)
      | (value_in(word, 5) <<% 15)
      | (value_in(word, 6) <<% 18)
      | (value_in(word, 7) <<% 21)
}

spec fn packed_byte(values: [u8], at: Int) -> u8 { byte_of(packed_row(values, at / 3), at % 3) }

proof fn a_cell_reads_back(values: [u8], cells: Cells, at: Size) {
  require cells.count == values.size, at < values.size
  require every i in 0..min(3 * values.size.ceil_div(8), cells.bytes.size) {
    cells.bytes[i] == packed_byte(values, i)
  }

  claim cells.get(at) == values[at] & 7 by {
    unfold packed_row(values, at / 8)
    cases at % 8
  }
}

// A row's cells from the first `lanes` columns.
spec fn merged_row(columns: [List<u8>], row: Int, lanes: Int) -> u32 {
  decreases max(lanes, 0)

  if not 0 < lanes <= min(columns.size, lane_count) { return 0 }
  merged_row(columns, row, lanes - 1) | (value_at(columns[lanes - 1], row) <<% (3 * (lanes - 1)))
}

spec fn merged_byte(columns: [List<u8>], at: Int) -> u8 {
  byte_of(merged_row(columns, at / 3, lane_count), at % 3)
}

proof fn a_row_reads_back(columns: [List<u8>], cells: Cells, row: Size, lane: Lane) {
  require columns.size == lane_count, lane_count * (row + 1) <= cells.count
  require every at in 3 * row..3 * row + 3 { cells.bytes[at] == merged_byte(columns, at) }
  claim cell_in(cells.row(row), lane) == value_at(columns[lane], row)
}
