// Hashes words. Saved tables depend on all of this arithmetic, so a change here needs a new version
// of the format.

must not panic

import splitmix
import xxh

// Tables in format 1 used XXH64 for every word. Later ones have a quicker hash for short words.
pub type Method = xxh64 | quick

// The keys are worked out from the seed once, so that a lookup doesn't have to.
pub type Hasher {
  pub readonly method: Method,
  pub readonly seed: u32,
  outer_key: u64,
  inner_key: u64,
}
  claim @outer_key == key(@seed, 1) and @inner_key == key(@seed, 2)

pub fn Hasher.new(method: Method, seed: u32) -> Hasher {
  Hasher { method, seed, outer_key: key(seed, 1), inner_key: key(seed, 2) }
}

// Returns SplitMix64's nth number for a seed.
fn key(seed: u32, n: u64) -> u64 { splitmix.mix(u64(seed) +% n *% splitmix.increment) }

// A word of up to 16 bytes is read in pieces that overlap, so that there's no loop, and no branch
// among the usual lengths for the processor to guess wrong.
pub inline fn Hasher.hash(self, word: [u8]) -> u64 {
  claim never panics
  claim terminates

  size = word.size
  if @method is :quick {
    if 4 <= size <= 16 {
      step = (size >> 3) << 2
      outer = u64(word.load_le32(0)) | (u64(word.load_le32(size - 4)) << 32)
      inner = u64(word.load_le32(step)) | (u64(word.load_le32(size - 4 - step)) << 32)
      return @mix(outer, inner, size)
    }

    if 1 <= size <= 3 {
      return @mix(u64(word[0]) | (u64(word[size - 1]) << 32), word[size >> 1], size)
    }
  }

  xxh.xxh64(word, @seed)
}

// Multiplies the two parts of a word, and folds the 128-bit product in half. The size changes a key
// and not a part, where some change of the letters could undo it for every seed.
inline fn Hasher.mix(self, outer: u64, inner: u64, size: Size) -> u64 {
  a = outer ^ @outer_key
  b = inner ^ (@inner_key +% u64(size) *% splitmix.increment)
  (a *% b) ^ a.mul_high(b)
}
