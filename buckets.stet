// Turns entries into edges, on all cores, and sorts them into buckets by their lane and their first
// cell. A bucket is small enough to search for repeats in the cache, and its edges all go into one
// short stretch of one lane.

import parallel

import ./cells { Cell, Cells, Lane, lane_count }
import ./edges { Edge, Layout, answer, edge_of, hash_of, lane_of, wanted_answer }
import ./hashing { Hasher }
import ./stress { Entry }

// The average bucket has up to this many edges.
const bucket_size = 8192

// The entries are hashed in this many batches, unless they'd be too small to be worth a core.
const most_batches = 8
const smallest_batch = 1 << 14

// How many entries ahead a word is fetched from memory.
const lookahead = 16

// Each lane has 2 ^ this many buckets.
type RangeBits = Int where 0 <= it <= 42

// The edges of some of the entries, in a list for each bucket.
type Batch = List<List<Edge>>

pub type Buckets { range_bits: RangeBits, batches: List<Batch> }

// Whether a word with this hash and answer has its edge in a bucket of the right lane.
pub spec fn Buckets.has(self, hash: u64, wanted: Cell) -> Bool {
  any batch in @batches { is_in(batch, hash, wanted) }
}

spec fn is_in(batch: Batch, hash: u64, wanted: Cell) -> Bool {
  any at in 0..batch.size {
    at % lane_count == lane_of(hash) and batch[at].has(edge_of(hash, wanted))
  }
}

pub fn Buckets.of(entries: [Entry], hasher: Hasher) -> Buckets {
  claim every entry in entries { result.has(hasher.hash(entry.word), entry.pattern) }

  range_bits = (entries.size / (lane_count * bucket_size)).bit_width()
  batch_size = max(entries.size.ceil_div(most_batches), smallest_batch)
  batches = parallel.filled_by(
    entries.size.ceil_div(batch_size),
    batch => batch_of(entries.chunk_up_to(batch, batch_size), hasher, range_bits),
  )

  Buckets { range_bits, batches }
}

// Each lane's buckets are `lane_count` apart, in the order of their rows.
inline fn bucket_of(hash: u64, range_bits: RangeBits) -> Size {
  lane_count * Int(hash >> 1 >> (63 - range_bits)) + lane_of(hash)
}

simd fn batch_of(entries: [Entry], hasher: Hasher, range_bits: RangeBits) -> Batch {
  claim every entry in entries { is_in(result, hasher.hash(entry.word), entry.pattern) }

  var buckets = List.filled(lane_count << range_bits, List<Edge>())
  average = entries.size / buckets.size
  room = average + 3 * average.isqrt()
  for edit bucket in buckets { bucket.reserve_exact(room) }

  for at, entry in entries {
    invariant every done in entries[..at] { is_in(buckets, hasher.hash(done.word), done.pattern) }

    if entries.get(at + lookahead) is some(later) { later.word.bytes.prefetch(0) }
    hash = hasher.hash(entry.word)
    buckets[bucket_of(hash, range_bits)].push(edge_of(hash, entry.pattern))
  }

  buckets
}

// How many buckets each lane has.
pub fn Buckets.range_count(self) -> Size { 1 << @range_bits }

// Returns one of a lane's buckets, which has a part from each batch.
pub fn Buckets.parts(self, lane: Lane, range: Size) -> List<[Edge]> {
  require range < @range_count()

  var parts = List<[Edge]>()
  for batch in @batches { parts.push(batch[lane_count * range + lane]) }
  parts
}

// Returns what `work` gives for each lane, using all cores if there are enough edges.
pub inline fn Buckets.map_lanes<T, E>(self, work: pure fn(Lane) -> T fails E) -> List<T> fails E {
  if @batches.size > 1 {
    parallel.filled_by(lane_count, lane => work(lane))
  } else {
    List.filled_by(lane_count, lane => work(lane))
  }
}

// Returns whether the cells give every edge the answer that's wanted for it.
pub fn Buckets.are_answered(self, layout: Layout, cells: Cells) -> Bool {
  require cells.count == layout.cell_count()
  claim every hash: u64, wanted: Cell {
    if result and @has(hash, wanted) { answer(hash, layout, cells) == wanted }
  }

  parallel.map(@batches, batch => is_answered(batch, layout, cells)).all(is_right => is_right)
}

simd fn is_answered(batch: Batch, layout: Layout, cells: Cells) -> Bool {
  require cells.count == layout.cell_count()
  claim every hash: u64, wanted: Cell {
    if result and is_in(batch, hash, wanted) { answer(hash, layout, cells) == wanted }
  }

  for at, bucket in batch {
    if not is_bucket_answered(bucket, at % lane_count, layout, cells) { return false }
  }

  true
}

inline fn is_bucket_answered(bucket: [Edge], lane: Lane, layout: Layout, cells: Cells) -> Bool {
  require cells.count == layout.cell_count()
  claim every hash: u64, wanted: Cell {
    if result and lane == lane_of(hash) and bucket.has(edge_of(hash, wanted)) {
      answer(hash, layout, cells) == wanted
    }
  }

  // An edge and its lane give back both the hash and the answer.
  prove every hash: u64, wanted: Cell {
    hash_of(edge_of(hash, wanted), lane_of(hash)) == hash
      and wanted_answer(edge_of(hash, wanted)) == wanted
  }

  bucket.all(edge => answer(hash_of(edge, lane), layout, cells) == wanted_answer(edge))
}
