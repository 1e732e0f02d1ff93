// Why the caseless hash is the quick hash of the word in lower case.
part of hashing

// So it ignores capitals, and nothing else that the quick hash doesn't.
pub proof fn only_capitals_are_ignored(word: [u8], seed: u32) {
  claim Hasher(:caseless, seed).hash(word) == Hasher(:quick, seed).hash(word.lower_ascii())
}

spec fn Hasher.quick_hash(self, word: [u8]) -> u64 {
  (outer, inner) = parts_of(word) else return xxh.xxh64_spec(word, @seed)
  @mix(outer, inner, word.size)
}

proof fn parts_are_lowered(word: [u8], lower: [u8]) {
  require word.size <= Size.max_items(), lower == word.lower_ascii()
  claim if parts_of(word) is some((outer, inner)) {
    parts_of(lower) == (lowered(outer), lowered(inner))
  } else {
    parts_of(lower) is none
  }

  size = word.size
  if 4 <= size <= 16 {
    step = (size >> 3) << 2
    a_part_is_lowered(word, lower, 0, size - 4)
    a_part_is_lowered(word, lower, step, size - 4 - step)
  } else if 1 <= size <= 3 {
    lone_bytes_are_lowered(word[0], word[size - 1])
    lone_bytes_are_lowered(word[size >> 1], 0)  // The inner part has only the middle byte.
  }
}

proof fn a_part_is_lowered(word: [u8], lower: [u8], low: Size, high: Size) {
  require lower == word.lower_ascii(), low + 4 <= word.size, high + 4 <= word.size
  claim lowered(u64(word.load_le32(low)) | (u64(word.load_le32(high)) << 32))
    == u64(lower.load_le32(low)) | (u64(lower.load_le32(high)) << 32)
}

proof fn lone_bytes_are_lowered(low: u8, high: u8) {
  claim lowered(u64(low) | (u64(high) << 32))
    == u64(low.lower_ascii()) | (u64(high.lower_ascii()) << 32) by bits
}
