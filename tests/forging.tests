import crc

// Returns a table with a correct checksum, whatever its other fields say.
pub fn forged(version: u8, seed: u32, layout: u64, cells: [u8]) -> List<u8> {
  body = concat(["STRS", [version], seed.le_bytes(), layout.le_bytes(), cells])
  concat([body, crc.crc32(0, body).le_bytes()])
}
