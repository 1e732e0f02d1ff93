// The saved form of a table. Its numbers are little-endian.
//
//   4 bytes   "STRS"
//   1 byte    the format's version
//   4 bytes   the seed
//   8 bytes   the layout's sizes
//   1 byte    in versions 4 and 5, the number of check bits, from 1 to 16
//   the cells, packed as cells.stet describes
//   in versions 4 and 5, the check cells, packed as checks.stet describes
//   4 bytes   the CRC-32 of everything before it
//
// Versions 1 and 2 have sections, and the layout's bytes are the number of cells in each. Version 1
// hashes every word with XXH64, and is no longer built. Version 3 has lanes, and the layout's bytes
// are 4 for the number of starts and 4 for the window.
//
// Versions 4 and 5 are 2 and 3 with check bits. In version 5, all of lane 0's check cells come
// first, then lane 1's, and so on.
//
// Versions 6 to 9 are 2 to 5 for a table that ignores capitals. They have the same fields, and a
// word is hashed with its letters A to Z in lower case.

part of stress

import crc

import ./cells { packed_size }
import ./checks { checks_size }
import ./edges { Lanes, SectionSize, Starts, Window }
import ./hashing { Method }

const magic = "STRS"
const newest_version = 9
const version_at = 4
const seed_at = 5
const layout_at = 9
const check_bits_at = 17
const checksum_size = 4

// Ignoring capitals adds this to a table's version.
const caseless_offset = 4

pub type LoadError = not_a_table | unknown_version(u8) | wrong_size | bad_checksum

LoadError is Shown {
  fn text(self) -> Text {
    match self {
      :not_a_table => "this isn't a stress table"
      :unknown_version(found) =>
        "the stress table has version {found}, and only 1 to {newest_version} are known"
      :wrong_size => "the stress table is damaged: its size doesn't match its header"
      :bad_checksum => "the stress table is damaged: its checksum doesn't match"
    }
  }
}

// Returns bytes that `load` turns back into this table, on any machine.
pub fn Table.save(self) -> List<u8> {
  claim result.size == saved_size(@layout, @checks.bits)

  var saved = List<u8>()
  saved.reserve_exact(saved_size(@layout, @checks.bits))
  saved.extend(magic)
  saved.push(@version())
  saved.put_le32(@hasher.seed)
  match @layout {
    :sections(section_size) => saved.put_le64(u64(section_size))
    :lanes(lanes) => {
      saved.put_le32(u32(lanes.starts))
      saved.put_le32(u32(lanes.window))
    }
  }

  if @checks.bits > 0 { saved.push(u8(@checks.bits)) }
  saved.extend(@cells.bytes)
  saved.extend(@checks.bytes)
  saved.put_le32(crc.crc32(0, saved))
  saved
}

// A table takes the oldest version that can hold it, so that as many toys as possible can load it.
fn Table.version(self) -> u8 {
  if @hasher.method is :xxh64 { return 1 }
  base: u8 = match @layout {
    :sections(_) => if @checks.bits == 0 { 2 } else { 4 }
    :lanes(_) => if @checks.bits == 0 { 3 } else { 5 }
  }

  if @ignores_capitals() { base + caseless_offset } else { base }
}

fn header_size(bits: CheckBits) -> Size { check_bits_at + Int(bits > 0) }

fn saved_size(layout: Layout, bits: CheckBits) -> Int {
  count = layout.cell_count()
  header_size(bits) + packed_size(count) + checks_size(bits, count) + checksum_size
}

// Reads what `save` wrote, and refuses it if it's damaged. The checksum is for accidents, and
// doesn't stop someone from changing a table on purpose.
pub fn load(saved: [u8]) -> Table fails LoadError {
  claim never panics

  if not saved.starts_with(magic) { fail :not_a_table }
  if saved.size < header_size(0) + checksum_size { fail :wrong_size }
  version = saved[version_at]
  if not 1 <= version <= newest_version { fail :unknown_version(version) }

  method = method_of(version)
  base = if method is :caseless { version - caseless_offset } else { version }
  layout = layout_in(saved, base) else fail :wrong_size
  bits = check_bits_in(saved, base) else fail :wrong_size
  if saved.size != saved_size(layout, bits) { fail :wrong_size }
  checksum_at = saved.size - checksum_size
  if saved.load_le32(checksum_at) != crc.crc32(0, saved[..checksum_at]) { fail :bad_checksum }

  count = layout.cell_count()
  checks_at = header_size(bits) + packed_size(count)
  cells = Cells.from_bytes(count, saved[header_size(bits)..checks_at])
  checks = Checks.from_bytes(bits, count, saved[checks_at..checksum_at])
  Table { hasher: Hasher(method, saved.load_le32(seed_at)), layout, cells, checks }
}

table method_of(version: u8) -> Method {
  1     => :xxh64
  2..=5 => :quick
  else  => :caseless
}

// Returns none if a size is out of range.
fn layout_in(saved: [u8], version: u8) -> Layout? {
  require saved.size >= header_size(0)

  if version is 1 | 2 | 4 {
    return :sections(try SectionSize.of(saved.load_le64(layout_at)))
  }

  starts = try Starts.of(saved.load_le32(layout_at))
  :lanes(Lanes { starts, window: try Window.of(saved.load_le32(layout_at + 4)) })
}

// Returns none if the number is out of range for this version.
fn check_bits_in(saved: [u8], version: u8) -> CheckBits? {
  require saved.size > check_bits_at

  if version < 4 { return 0 }
  if saved[check_bits_at] == 0 { return none }
  CheckBits.of(saved[check_bits_at])
}
