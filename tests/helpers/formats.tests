// Ways to make and read the bytes of a saved table, which share no code with the package.
import crc

// Returns a table with a correct checksum, whatever its other fields say.
pub fn forged(version: u8, seed: u32, layout: u64, cells: [u8]) -> List<u8> {
  body = concat(["STRS", [version], seed.le_bytes(), layout.le_bytes(), cells])
  concat([body, crc.crc32(0, body).le_bytes()])
}

pub fn version_of(saved: [u8]) -> u8 { saved[4] }

pub fn seed_of(saved: [u8]) -> u32 { saved.load_le32(5) }

// Each of these was saved, with seed 1, by the release that added its format. Never write one
// again: add a file for a new format. `build` only uses lanes for large tables, so those that have
// lanes were given them by hand.
const stored_tables = embed "../tables/"

pub fn stored_table(version: u8) -> List<u8> {
  for (name, saved) in stored_tables {
    if name == "format-{version}.bin" { return saved }
  }

  panic("no table is stored in that format")
}
