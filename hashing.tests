test "the first method is XXH64" (word: List<u8>, seed: u32) {
  expect Hasher(:xxh64, seed).hash(word) == xxh.xxh64(word, seed)
}

test "every bit of a word counts, whatever its size" {
  hasher = Hasher(:quick, u32(each(0..4)))
  var hashes = Set<u64>(), count = 0
  for size in 0..40 {
    var word = List.filled(size, u8(0))
    hashes.add(hasher.hash(word) >> 3)
    for bit in 0..8 * size {
      word[bit / 8] ^= u8(1) << (bit % 8)
      hashes.add(hasher.hash(word) >> 3)
      word[bit / 8] = 0
    }

    count += 1 + 8 * size
  }

  expect hashes.size == count
}

test "a fresh seed changes the hash of a word of any size" {
  word = "a".repeat(each(0..40))
  expect Hasher(:quick, 0).hash(word) != Hasher(:quick, 1).hash(word)
}

test "the caseless hash is the quick hash of the word in lower case" (word: List<u8>, seed: u32) {
  expect Hasher(:caseless, seed).hash(word) == Hasher(:quick, seed).hash(word.lower_ascii())
}

test "that holds with any byte in any place, whatever the word's size" {
  set_time_limit(120s)
  (caseless, quick) = (Hasher(:caseless, 7), Hasher(:quick, 7))
  for size in List.filled_by(19, n => n) + [31, 32, 33, 64, 65] {
    for at in 0..size {
      var word = copy "Az@Z[\u{c9}a".repeat(size).bytes[..size]
      for byte in 0..=255 {
        word[at] = u8(byte)
        expect caseless.hash(word) == quick.hash(word.lower_ascii())
      }
    }
  }
}
