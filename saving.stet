// The saved form of a table. Its numbers are little-endian.
//
//   4 bytes   "STRS"
//   1 byte    the version, whose row in `Format` says which hash, layout and check bits it has
//   4 bytes   the seed
//   8 bytes   for sections, the number of cells in each
//             for lanes, 4 bytes for the number of starts and 4 for the window
//   1 byte    only with check bits, how many there are, from 1 to 16
//   the cells, packed as cells.stet describes
//   only with check bits, the check cells, packed as checks.stet describes
//   4 bytes   the CRC-32 of everything before it
//
// With lanes, all of lane 0's check cells come first, then lane 1's, and so on. hashing.stet
// defines each hash, and edges.stet says how a hash picks a word's cells and its fingerprint.

part of stress

import crc

import ./cells { packed_size }
import ./checks { checks_size }
import ./edges { Lanes, SectionSize, Starts, Window }
import ./hashing { Method }

const magic = "STRS"
const version_at = 4
const seed_at = 5
const layout_at = 9
const check_bits_at = 17
const checksum_size = 4

type LayoutKind = sections | lanes

// What each version means. Toys keep their tables for years, so a new format goes at the end, and
// no row may change or move. `build` doesn't make version 1, and `:caseless` is what ignores
// capitals.
table Format | method: Method | layout: LayoutKind | has_check_bits: Bool {
  version_1  | :xxh64         | :sections          | false
  version_2  | :quick         | :sections          | false
  version_3  | :quick         | :lanes             | false
  version_4  | :quick         | :sections          | true
  version_5  | :quick         | :lanes             | true
  version_6  | :caseless      | :sections          | false
  version_7  | :caseless      | :lanes             | false
  version_8  | :caseless      | :sections          | true
  version_9  | :caseless      | :lanes             | true
}

const newest_version = Format.all.size

fn Format.version(self) -> u8 { u8(Int(self) + 1) }

fn Format.of_version(version: u8) -> Format? { try Format.all.get(Int(version) - 1) }

pub type LoadError = not_a_table | unknown_version(u8) | wrong_size | bad_checksum

LoadError is Shown {
  fn text(self) -> Text {
    match self {
      :not_a_table => "this isn't a stress table"
      :unknown_version(found) =>
        "the stress table has version {found}, and only 1 to {newest_version} are known"
      :wrong_size => "the stress table is damaged: its size doesn't match its header"
      :bad_checksum => "the stress table is damaged: its checksum doesn't match"
    }
  }
}

// Returns bytes that `load` turns back into this table, on any machine.
pub fn Table.save(self) -> List<u8> {
  claim result.size == saved_size(@layout, @checks.bits)

  var saved = List<u8>()
  saved.reserve_exact(saved_size(@layout, @checks.bits))
  saved.extend(magic)
  saved.push(@format().version())
  saved.put_le32(@hasher.seed)
  match @layout {
    :sections(section_size) => saved.put_le64(u64(section_size))
    :lanes(lanes) => {
      saved.put_le32(u32(lanes.starts))
      saved.put_le32(u32(lanes.window))
    }
  }

  if @checks.bits > 0 { saved.push(u8(@checks.bits)) }
  saved.extend(@cells.bytes)
  saved.extend(@checks.bytes)
  saved.put_le32(crc.crc32(0, saved))
  saved
}

// A table's format has only what the table uses, so that as many toys as possible can load it.
fn Table.format(self) -> Format {
  claim never panics  // So every table has a row.

  layout: LayoutKind = match @layout {
    :sections(_) => :sections
    :lanes(_) => :lanes
  }

  for format in Format.all {
    if format.method == @hasher.method
        and format.layout == layout
        and format.has_check_bits == (@checks.bits > 0) {
      return format
    }
  }

  never
}

fn header_size(bits: CheckBits) -> Size { check_bits_at + Int(bits > 0) }

fn saved_size(layout: Layout, bits: CheckBits) -> Int {
  count = layout.cell_count()
  header_size(bits) + packed_size(count) + checks_size(bits, count) + checksum_size
}

// Reads what `save` wrote, and refuses it if it's damaged. The checksum is for accidents, and
// doesn't stop someone from changing a table on purpose.
pub fn load(saved: [u8]) -> Table fails LoadError {
  claim never panics

  if not saved.starts_with(magic) { fail :not_a_table }
  if saved.size < header_size(0) + checksum_size { fail :wrong_size }
  version = saved[version_at]
  format = Format.of_version(version) else fail :unknown_version(version)

  layout = layout_in(saved, format) else fail :wrong_size
  bits = check_bits_in(saved, format) else fail :wrong_size
  if saved.size != saved_size(layout, bits) { fail :wrong_size }
  checksum_at = saved.size - checksum_size
  if saved.load_le32(checksum_at) != crc.crc32(0, saved[..checksum_at]) { fail :bad_checksum }

  count = layout.cell_count()
  checks_at = header_size(bits) + packed_size(count)
  cells = Cells.from_bytes(count, saved[header_size(bits)..checks_at])
  checks = Checks.from_bytes(bits, count, saved[checks_at..checksum_at])
  Table { hasher: Hasher(format.method, saved.load_le32(seed_at)), layout, cells, checks }
}

// Returns none if a size is out of range.
fn layout_in(saved: [u8], format: Format) -> Layout? {
  require saved.size >= header_size(0)

  match format.layout {
    :sections => :sections(try SectionSize.of(saved.load_le64(layout_at)))
    :lanes => {
      starts = try Starts.of(saved.load_le32(layout_at))
      :lanes(Lanes { starts, window: try Window.of(saved.load_le32(layout_at + 4)) })
    }
  }
}

// Returns none if the number is out of range for this format.
fn check_bits_in(saved: [u8], format: Format) -> CheckBits? {
  require saved.size > check_bits_at

  if not format.has_check_bits { return 0 }
  if saved[check_bits_at] == 0 { return none }
  CheckBits.of(saved[check_bits_at])
}
