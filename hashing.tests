test "the first method is XXH64" (word: List<u8>, seed: u32) {
  expect Hasher(:xxh64, seed).hash(word) == xxh.xxh64(word, seed)
}

test "every bit of a word counts, whatever its size" {
  hasher = Hasher(:quick, u32(each(0..4)))
  var hashes = Set<u64>(), count = 0
  for size in 0..40 {
    var word = List.filled(size, u8(0))
    hashes.add(hasher.hash(word) >> 3)
    for bit in 0..8 * size {
      word[bit / 8] ^= u8(1) << (bit % 8)
      hashes.add(hasher.hash(word) >> 3)
      word[bit / 8] = 0
    }

    count += 1 + 8 * size
  }

  expect hashes.size == count
}

test "a fresh seed changes the hash of a word of any size" {
  word = "a".repeat(each(0..40))
  expect Hasher(:quick, 0).hash(word) != Hasher(:quick, 1).hash(word)
}
