// Ways to make and read the bytes of a saved table, which share no code with the package.
import crc

// Returns a table with a correct checksum, whatever its other fields say.
pub fn forged(version: u8, seed: u32, layout: u64, cells: [u8]) -> List<u8> {
  body = concat(["STRS", [version], seed.le_bytes(), layout.le_bytes(), cells])
  concat([body, crc.crc32(0, body).le_bytes()])
}

pub fn version_of(saved: [u8]) -> u8 { saved[4] }

pub fn seed_of(saved: [u8]) -> u32 { saved.load_le32(5) }
