// Three-bit cells, packed with no gaps. Cell n is bits 3n to 3n + 2, counting from the lowest bit
// of the first byte. So each three bytes are a row of eight cells, and a cell's place in its row is
// called its lane.

must not panic

part proofs/cells

pub type Cell = u8 where it < 8

pub const lane_count = 8

pub type Lane = Int where 0 <= it < lane_count

pub type Cells { pub readonly count: Size, pub readonly bytes: List<u8> }
  where bytes.size == packed_size(count)

// Returns how many bytes hold `count` cells. That includes a spare one, so that even the last cell
// or row can be read with a single load.
pub fn packed_size(count: Size) -> Size { (3 * count + 7) / 8 + 1 }

// Packs the low three bits of each value.
pub fn Cells.of(values: [u8]) -> Cells {
  claim result.count == values.size
  claim every at, value in values { result.get(at) == value & 7 }

  var bytes = List.filled(packed_size(values.size), u8(0))
  for row in 0..values.size.ceil_div(8) {
    invariant every at in 0..min(3 * row, bytes.size) { bytes[at] == packed_byte(values, at) }

    bits = row_from(values, row)
    for k in 0..min(3, bytes.size - 3 * row) {
      invariant every at in 0..3 * row + k { bytes[at] == packed_byte(values, at) }

      prove u8.wrap(bits >> (8 * k)) == packed_byte(values, 3 * row + k) by { cases k }
      bytes[3 * row + k] = u8.wrap(bits >> (8 * k))
    }
  }

  cells = Cells { count: values.size, bytes }
  prove every at, value in values { cells.get(at) == value & 7 } by {
    a_cell_reads_back(values, cells, at)
  }

  cells
}

// Eight cells fill three bytes.
inline fn row_from(values: [u8], row: Size) -> u32 {
  require 8 * row < values.size
  claim result & 0xff_ffff == packed_row(values, row)

  var bits = values[8 * row..].load_le64_padded()
  proof a_word_has_a_row(values, row, bits)

  // Each line closes the gaps between pairs of what's there.
  bits &= 0x0707_0707_0707_0707
  bits = (bits | (bits >> 5)) & 0x003f_003f_003f_003f
  bits = (bits | (bits >> 10)) & 0x0000_0fff_0000_0fff
  u32.wrap(bits | (bits >> 20))
}

// This many rows are packed at a time, so that they stay in the cache.
const block_size = 1024

// Packs a column of values for each lane.
pub simd fn Cells.of_lanes(row_count: Size, columns: [List<u8>]) -> Cells {
  require row_count <= 1 << 50, columns.size == lane_count
  require every column in columns { column.size == row_count }
  claim result.count == lane_count * row_count
  claim every lane, column in columns {
    every row, value in column { cell_in(result.row(row), lane) == value & 7 }
  }

  var bytes = List.filled(3 * row_count + 1, u8(0))
  for start in 0..row_count by block_size {
    size = min(block_size, row_count - start)
    var rows = [u32(0); block_size]
    for lane, column in columns {
      invariant every at in 0..size { rows[at] == merged_row(columns, start + at, lane) }

      for row, value in column[start..start + size] { rows[row] |= u32(value & 7) << (3 * lane) }
    }

    // Each store also clears the next row's first byte, which is then overwritten.
    for row in 0..size {
      invariant every at in 0..3 * (start + row) { bytes[at] == merged_byte(columns, at) }

      bytes.store_le32(3 * (start + row), rows[row])
    }
  }

  cells = Cells { count: lane_count * row_count, bytes }
  prove every lane, column in columns {
    every row, value in column { cell_in(cells.row(row), lane) == value & 7 }
  } by {
    a_row_reads_back(columns, cells, row, lane)
  }

  cells
}

pub spec fn cell_in(row: u32, lane: Lane) -> u32 { (row >> (3 * lane)) & 7 }

pub fn Cells.from_bytes(count: Size, bytes: [u8]) -> Cells {
  require bytes.size == packed_size(count)

  Cells { count, bytes }
}

pub fn Cells.get(self, at: Size) -> Cell {
  require at < @count

  bit = 3 * at
  u8((@bytes.load_le16(bit >> 3) >> (bit & 7)) & 7)
}

// Returns a row's cells in the low 24 bits, with lane 0 lowest. The top 8 bits mean nothing.
pub fn Cells.row(self, row: Size) -> u32 {
  require lane_count * (row + 1) <= @count

  @bytes.load_le32(3 * row)
}
