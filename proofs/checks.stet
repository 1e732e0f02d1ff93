// Why each check cell that's packed is the one that's read back.
part of checks

// Whether two lists of bytes have the same bits before `end`.
spec fn have_same_bits_before(bytes: [u8], later: [u8], end: Int) -> Bool {
  0 <= end
    and end / 8 < bytes.size
    and later.size == bytes.size
    and (every at in 0..end / 8 { later[at] == bytes[at] })
    and bits_before(later[end / 8], end % 8) == bits_before(bytes[end / 8], end % 8)
}

spec fn bits_before(word: u32, end: Int) -> u32 {
  require 0 <= end < 32

  word & ((u32(1) << end) - 1)
}

proof fn an_earlier_cell_is_kept(bytes: [u8], later: [u8], start: Int, bits: CheckBits, end: Int) {
  require bytes.size <= Size.max_items(),
    have_same_bits_before(bytes, later, end),
    0 <= start,
    start + bits <= end,
    end / 8 + 4 <= bytes.size
  claim read_at(later, start, bits) == read_at(bytes, start, bits)

  at = start / 8
  shared_bits = min(end - 8 * at, 24)
  (word, later_word) = (bytes.load_le32(at), later.load_le32(at))
  prove bits_before(later_word, shared_bits) == bits_before(word, shared_bits) by {
    cases shared_bits
  }

  a_field_is_kept(word, later_word, start % 8, bits, shared_bits)
}

proof fn a_field_is_kept(word: u32, later: u32, start: Int, bits: CheckBits, end: Int) {
  require 0 <= start < 8,
    start + bits <= end <= 24,
    bits_before(later, end) == bits_before(word, end)
  claim low_bits(u16.wrap(later >> start), bits) == low_bits(u16.wrap(word >> start), bits) by bits
}
