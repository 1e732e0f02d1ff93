// A row of three-bit cells, packed with no gaps. Cell n is bits 3n to 3n + 2, counting from the
// lowest bit of the first byte.

must not panic

pub type Cell = u8 where it < 8

pub type Cells { pub readonly count: Size, pub readonly bytes: List<u8> }
  where bytes.size == packed_size(count)

// Returns how many bytes hold `count` cells. That includes a spare one, so that even the last cell
// can be read with a single 16-bit load.
pub fn packed_size(count: Size) -> Size { (3 * count + 7) / 8 + 1 }

pub fn Cells.zeros(count: Size) -> Cells {
  claim result.count == count

  Cells { count, bytes: List.filled(packed_size(count), u8(0)) }
}

pub fn Cells.from_bytes(count: Size, bytes: [u8]) -> Cells {
  require bytes.size == packed_size(count)

  Cells { count, bytes }
}

pub fn Cells.get(self, at: Size) -> Cell {
  require at < @count

  bit = 3 * at
  u8((@bytes.load_le16(bit >> 3) >> (bit & 7)) & 7)
}

// XORs a cell with `change`.
pub fn Cells.flip(edit self, at: Size, change: Cell) {
  require at < @count
  claim @count == old @count

  bit = 3 * at
  @bytes.store_le16(bit / 8, @bytes.load_le16(bit / 8) ^ (u16(change) << (bit % 8)))
}
