// Check cells, which let a table tell most unknown words from its own. There's one beside each cell
// of the table, and a supplied word's three XOR to the low bits of its fingerprint.
//
// They're packed with no gaps. With k check bits, cell n is the k bits from bit kn up, counting
// from the lowest bit of the first byte.

must not panic

part proofs/checks

pub const most_check_bits = 16

pub type CheckBits = Int where 0 <= it <= most_check_bits

pub type Checks {
  pub readonly bits: CheckBits,
  pub readonly count: Size,
  pub readonly bytes: List<u8>,
} where bytes.size == checks_size(bits, count)

// Returns how many bytes hold `count` check cells. If they take any room, that includes three spare
// bytes, so that even the last cell can be read with a single load.
pub fn checks_size(bits: CheckBits, count: Size) -> Int {
  if bits == 0 { 0 } else { (bits * count + 7) / 8 + 3 }
}

pub inline fn low_bits(value: u16, bits: CheckBits) -> u16 { value & u16((1 << bits) - 1) }

// Packs the low bits of `count` values. With no check bits, it needs none of them.
pub simd fn Checks.of(bits: CheckBits, count: Size, values: [u16]) -> Checks {
  require values.size == if bits == 0 { 0 } else { count }
  claim result.bits == bits and result.count == count
  claim every at, value in values { result.get(at) == low_bits(value, bits) }

  var bytes = List.filled(checks_size(bits, count), u8(0))
  for at, value in values {
    // A write may share a byte with earlier cells, but it leaves their bits alone.
    invariant every done in 0..at {
      read_at(bytes, bits * done, bits) == low_bits(values[done], bits)
    }

    spec earlier = bytes
    write_at(edit bytes, bits * at, bits, value)
    prove every done in 0..at {
      read_at(bytes, bits * done, bits) == read_at(earlier, bits * done, bits)
    } by {
      an_earlier_cell_is_kept(earlier, bytes, bits * done, bits, bits * at)
    }
  }

  Checks { bits, count, bytes }
}

pub fn Checks.from_bytes(bits: CheckBits, count: Size, bytes: [u8]) -> Checks {
  require bytes.size == checks_size(bits, count)

  Checks { bits, count, bytes }
}

pub fn Checks.get(self, at: Size) -> u16 {
  require @bits > 0, at < @count

  read_at(@bytes, @bits * at, @bits)
}

// Keeps the bits before `start`, and clears the rest of the four bytes that it writes.
inline fn write_at(edit bytes: [u8], start: Int, bits: CheckBits, value: u16) {
  require 0 <= start, start / 8 + 4 <= bytes.size
  claim read_at(bytes, start, bits) == low_bits(value, bits)
  claim have_same_bits_before(old bytes, bytes, start)

  kept = u32(bytes[start / 8]) & ((u32(1) << (start % 8)) - 1)
  bytes.store_le32(start / 8, kept | (u32(low_bits(value, bits)) << (start % 8)))
}

inline fn read_at(bytes: [u8], start: Int, bits: CheckBits) -> u16 {
  require 0 <= start, start / 8 + 4 <= bytes.size

  low_bits(u16.wrap(bytes.load_le32(start / 8) >> (start % 8)), bits)
}
