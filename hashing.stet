// Hashes words. Saved tables depend on all of this arithmetic, so a change here needs a new version
// of the format.

must not panic

part proofs/hashing

import splitmix
import xxh

// Tables in format 1 used XXH64 for every word. Later ones have a quicker hash for short words.
// `caseless` is what `quick` gives once the letters A to Z are in lower case.
pub type Method = xxh64 | quick | caseless

// A long word is put in lower case this many bytes at a time.
const piece_size = 32

// The keys are worked out from the seed once, so that a lookup doesn't have to.
pub type Hasher {
  pub readonly method: Method,
  pub readonly seed: u32,
  outer_key: u64,
  inner_key: u64,
}
  claim @outer_key == key(@seed, 1) and @inner_key == key(@seed, 2)

pub fn Hasher.new(method: Method, seed: u32) -> Hasher {
  Hasher { method, seed, outer_key: key(seed, 1), inner_key: key(seed, 2) }
}

// Returns SplitMix64's nth number for a seed.
fn key(seed: u32, n: u64) -> u64 { splitmix.mix(u64(seed) +% n *% splitmix.increment) }

pub inline fn Hasher.hash(self, word: [u8]) -> u64 {
  claim never panics
  claim terminates

  if @method is :quick and parts_of(word) is some((outer, inner)) {
    return @mix(outer, inner, word.size)
  }

  if @method is :caseless { return @caseless_hash(word) }
  xxh.xxh64(word, @seed)
}

// A lookup mustn't allocate, so this can't make a copy of the whole word in lower case.
fn Hasher.caseless_hash(self, word: [u8]) -> u64 {
  claim result == @quick_hash(word.lower_ascii())

  proof parts_are_lowered(word, word.lower_ascii())
  (outer, inner) = parts_of(word) else return caseless_xxh64(word, @seed)
  @mix(lowered(outer), lowered(inner), word.size)
}

// A word of 1 to 16 bytes is read in pieces that overlap, so that there's no loop, and no branch
// among the usual lengths for the processor to guess wrong. Returns none for any other word.
inline fn parts_of(word: [u8]) -> (u64, u64)? {
  size = word.size
  if 4 <= size <= 16 {
    step = (size >> 3) << 2
    outer = u64(word.load_le32(0)) | (u64(word.load_le32(size - 4)) << 32)
    inner = u64(word.load_le32(step)) | (u64(word.load_le32(size - 4 - step)) << 32)
    return (outer, inner)
  }

  if 1 <= size <= 3 {
    return (u64(word[0]) | (u64(word[size - 1]) << 32), u64(word[size >> 1]))
  }

  none
}

// Puts eight bytes in lower case at once. Each sum carries into a byte's top bit if its other seven
// have reached a letter, and a capital lacks only the bit that's two below that.
inline fn lowered(bytes: u64) -> u64 {
  claim every k in 0..8 {
    u8.wrap(result >> (8 * k)) == u8.wrap(bytes >> (8 * k)).lower_ascii()
  } by bits

  ones: u64 = 0x0101_0101_0101_0101
  low_seven = bytes & (0x7f * ones)
  from_a = low_seven + (0x80 - 'A') * ones
  past_z = low_seven + (0x7f - 'Z') * ones
  capitals = from_a & ~past_z & ~bytes & (0x80 * ones)
  bytes | (capitals >> 2)
}

fn caseless_xxh64(word: [u8], seed: u32) -> u64 {
  claim result == xxh.xxh64_spec(word.lower_ascii(), seed)

  spec lower = word.lower_ascii()
  var state = xxh.Xxh64(seed), piece = [u8(0); piece_size]

  // At first, what's left to add is the whole word.
  proof xxh.new_matches_spec64(state, seed, lower)
  var start = 0
  while start < word.size {
    invariant state.hash_after(lower[start..]) == xxh.xxh64_spec(lower, seed)

    size = min(piece_size, word.size - start)
    for at in 0..size { piece[at] = word[start + at].lower_ascii() }
    spec earlier = state
    state.add(piece[..size])
    prove piece[..size] + lower[start + size..] == lower[start..]
    proof xxh.adds_concatenate64(earlier, state, piece[..size], lower[start + size..])
    start += size
  }

  state.digest()
}

// Multiplies the two parts of a word, and folds the 128-bit product in half. The size changes a key
// and not a part, where some change of the letters could undo it for every seed.
inline fn Hasher.mix(self, outer: u64, inner: u64, size: Size) -> u64 {
  a = outer ^ @outer_key
  b = inner ^ (@inner_key +% u64(size) *% splitmix.increment)
  (a *% b) ^ a.mul_high(b)
}
