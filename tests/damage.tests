// What `load` refuses, and with which error.
import ./helpers/formats { forged, stored_table }
import ./helpers/vocabulary { numbered_words, tagged, two_entries }
import ../stress { LoadError, build, load }

fn saved_sample() -> List<u8> {
  words = numbered_words(40)
  build(tagged(words)).save()
}

test "a table with any bit flipped is refused" {
  var saved = saved_sample()
  for at in 0..saved.size {
    for bit in 0..8 {
      saved[at] ^= u8(1) << bit
      expect load(saved) fails _
      saved[at] ^= u8(1) << bit
    }
  }

  expect load(saved).lookup("word7") == 7
}

test "a table that's cut short or has bytes added is refused" {
  saved = saved_sample()
  for size in 0..4 { expect load(saved[..size]) fails :not_a_table }
  for size in 4..saved.size { expect load(saved[..size]) fails :wrong_size }
  expect load(saved + [0]) fails :wrong_size
  expect load(saved + saved) fails :wrong_size
}

test "a table whose end was erased, as by an unfinished write to flash, is refused" {
  var saved = saved_sample()
  saved[each(17..saved.size - 1)..].fill(each(0x00, 0xff))
  expect load(saved) fails :bad_checksum
}

test "a table with check bits is refused with any byte changed, cut short, or with a byte added" {
  saved = build(two_entries(), check_bits: each(1, 16)).save()
  for at in 0..saved.size {
    expect load(saved[..at]) fails _
    var damaged = copy saved
    for change in 1..=255 {
      damaged[at] = saved[at] ^ u8(change)
      expect load(damaged) fails _
    }
  }

  for at in 0..=saved.size {
    for byte in 0..=255 {
      expect load(concat([saved[..at], [u8(byte)], saved[at..]])) fails _
    }
  }
}

test "a table with lanes is refused if it's damaged" {
  whole = stored_table(each(3, 5))
  var saved = copy whole
  for at in 0..saved.size {
    expect load(saved[..at]) fails _
    saved[at] ^= u8(1) << (at % 8)
    expect load(saved) fails _
    saved[at] = whole[at]
  }
}

fn with_version(saved: [u8], version: u8) -> List<u8> {
  concat([saved[..4], [version], saved[5..]])
}

test "a table with another version's number is refused" {
  saved = build(two_entries(), check_bits: 8, ignore_capitals: true).save()

  // Only version 4 has the same fields as this table's, which is 8.
  expect load(with_version(saved, 4)) fails :bad_checksum
  expect load(with_version(saved, each(1, 2, 3, 5, 6, 7, 9))) fails :wrong_size
  expect load(with_version(saved, 0)) fails :unknown_version(0)
  expect load(with_version(saved, 10)) fails :unknown_version(10)
}

test "the version is only read if there's room for a header and a checksum" {
  expect load(concat(["STRS", [10], List.filled(15, u8(0))])) fails :wrong_size
  expect load(concat(["STRS", [10], List.filled(16, u8(0))])) fails :unknown_version(10)
}

// The next tests forge tables with correct checksums, so that only the header can be at fault.

test "each field is read and written where the format says" (seed: u32, cells: [u8; 10]) {
  saved = forged(each(1, 2, 6), seed, 8, cells)
  expect load(saved).save() == saved
}

test "a header that lies is refused, even with a correct checksum" {
  cells = [u8(0); 10]
  lie: u64 = each(0, 7, 9, 1 << 32, 1 << 54, (1 << 54) + 1, (u64(1) << 63) + 8, u64.max_value())
  expect load(forged(each(1, 2, 6), 0, lie, cells)) fails :wrong_size
  expect load(forged(each(1, 2, 6), 0, 0, [0])) fails :wrong_size
  expect load(forged(0, 0, 8, cells)) fails :unknown_version(0)
  expect load(forged(10, 0, 8, cells)) fails :unknown_version(10)
  expect load("a list of words, and not a table") fails :not_a_table
}

test "a header for lanes is read as the format says, and refused if it lies" (seed: u32) {
  cells = [u8(5); 3 * (4 + 2 * 2) + 1]
  version: u8 = each(3, 7)
  saved = forged(version, seed, 4 + (2 << 32), cells)
  expect load(saved).save() == saved

  // The first two have the right number of rows.
  for (starts, window) in [
    (0, 4),
    (8, 0),
    (3, 2),
    (4, 3),
    (4, 65_537),
    (0xffff_ffff, 0xffff_ffff),
  ] {
    expect load(forged(version, seed, u64(starts) | (u64(window) << 32), cells)) fails :wrong_size
  }
}

test "a header with check bits is read as the format says, and refused if it lies" (seed: u32) {
  // Both layouts have 24 cells, so each check bit takes three bytes.
  version: u8 = each(4, 5, 8, 9)
  layout: u64 = if version is 4 | 8 { 8 } else { 1 + (1 << 32) }
  for bits in 0..=255 {
    saved = forged(version, seed, layout, [u8(bits)] + List.filled(10 + 3 * bits + 3, u8(5)))
    if 1 <= bits <= 16 {
      expect load(saved).check_bits() == bits
      expect load(saved).save() == saved
    } else {
      expect load(saved) fails :wrong_size
    }

    expect load(
      forged(version, seed, layout, [u8(bits)] + List.filled(10, u8(5)))
    ) fails :wrong_size
  }

  expect load(forged(version, seed, layout, [])) fails :wrong_size
}

test "each refusal says what's wrong" {
  expect "{LoadError.not_a_table}" == "this isn't a stress table"
  expect "{LoadError.unknown_version(10)}"
    == "the stress table has version 10, and only 1 to 9 are known"
  expect "{LoadError.wrong_size}"
    == "the stress table is damaged: its size doesn't match its header"
  expect "{LoadError.bad_checksum}" == "the stress table is damaged: its checksum doesn't match"
}
