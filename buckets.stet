// Turns entries into edges, on all cores, and sorts them into buckets by their lane and their first
// cell. A bucket is small enough to search for repeats in the cache, and its edges all go into one
// short stretch of one lane.

import parallel

import ./cells { Cells, Lane, lane_count }
import ./edges { Edge, Layout, answer, edge_of, hash_of, lane_of, wanted_answer }
import ./hashing { Hasher }
import ./stress { Entry }

// The average bucket has up to this many edges.
const bucket_size = 8192

// The entries are hashed in this many batches, unless they'd be too small to be worth a core.
const most_batches = 8
const smallest_batch = 1 << 14

// How many entries ahead a word is fetched from memory.
const lookahead = 16

// Each lane has 2 ^ this many buckets.
type RangeBits = Int where 0 <= it <= 42

// The edges of some of the entries, in a list for each bucket.
type Batch = List<List<Edge>>

pub type Buckets { range_bits: RangeBits, batches: List<Batch> }

pub fn Buckets.of(entries: [Entry], hasher: Hasher) -> Buckets {
  range_bits = (entries.size / (lane_count * bucket_size)).bit_width()
  batch_size = max(entries.size.ceil_div(most_batches), smallest_batch)
  batches = parallel.filled_by(
    entries.size.ceil_div(batch_size),
    batch => batch_of(entries.chunk_up_to(batch, batch_size), hasher, range_bits),
  )

  Buckets { range_bits, batches }
}

// Each lane's buckets are `lane_count` apart, in the order of their rows.
inline fn bucket_of(hash: u64, range_bits: RangeBits) -> Size {
  lane_count * Int(hash >> 1 >> (63 - range_bits)) + lane_of(hash)
}

simd fn batch_of(entries: [Entry], hasher: Hasher, range_bits: RangeBits) -> Batch {
  var buckets = List.filled(lane_count << range_bits, List<Edge>())
  average = entries.size / buckets.size
  room = average + 3 * average.isqrt()
  for edit bucket in buckets { bucket.reserve_exact(room) }

  for at, entry in entries {
    if entries.get(at + lookahead) is some(later) { later.word.bytes.prefetch(0) }
    hash = hasher.hash(entry.word)
    buckets[bucket_of(hash, range_bits)].push(edge_of(hash, entry.pattern))
  }

  buckets
}

// Calls `visit` on each of a lane's buckets, in order. A bucket has a part from each batch.
pub inline fn Buckets.each_in<E>(self, lane: Lane, visit: fn([[Edge]]) fails E) fails E {
  var parts = List<[Edge]>()
  for bucket in lane..lane_count << @range_bits by lane_count {
    parts.clear()
    for batch in @batches { parts.push(batch[bucket]) }
    visit(parts)
  }
}

// Returns what `work` gives for each lane, using all cores if there are enough edges.
pub inline fn Buckets.map_lanes<T, E>(self, work: pure fn(Lane) -> T fails E) -> List<T> fails E {
  if @batches.size > 1 {
    parallel.filled_by(lane_count, lane => work(lane))
  } else {
    List.filled_by(lane_count, lane => work(lane))
  }
}

// Returns whether the cells give every edge the answer that's wanted for it.
pub fn Buckets.are_answered(self, layout: Layout, cells: Cells) -> Bool {
  require cells.count == layout.cell_count()

  parallel.map(@batches, batch => is_answered(batch, layout, cells)).all(is_right => is_right)
}

simd fn is_answered(batch: Batch, layout: Layout, cells: Cells) -> Bool {
  require cells.count == layout.cell_count()

  for at, bucket in batch {
    lane = at % lane_count
    if bucket.any(edge => answer(hash_of(edge, lane), layout, cells) != wanted_answer(edge)) {
      return false
    }
  }

  true
}
