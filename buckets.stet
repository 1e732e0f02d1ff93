// Turns entries into edges, on all cores, and sorts them into buckets by their lane and their first
// cell. A bucket is small enough to search for repeats in the cache, and its edges all go into one
// short stretch of one lane.

part proofs/buckets

import parallel

import ./cells { Cells, Lane, lane_count }
import ./checks { Checks }
import ./edges {
  Edge, Equation, Layout, answer, copies_in, edge_of, equation_of, hash_of, is_met, lane_of, passes,
  wanted_answer,
}
import ./hashing { Hasher }
import ./repeats { joined }
import ./stress { Entry }

// The average bucket has up to this many edges.
const bucket_size = 8192

// The entries are hashed in this many batches, unless they'd be too small to be worth a core.
const most_batches = 8
const smallest_batch = 1 << 14

// How many entries ahead a word is fetched from memory.
const lookahead = 16

// Each lane has 2 ^ this many buckets.
type RangeBits = Int where 0 <= it <= 42

// The edges of some of the entries, in a list for each bucket.
type Batch = List<List<Edge>>

pub type Buckets {
  range_bits: RangeBits,
  batches: List<Batch>,
  pub readonly equations: ProofOnly<List<Equation>>,
}
  // Each equation's edge is in its own bucket, and nothing else is in any.
  claim are_sorted_into(@batches, @equations, @range_bits)
  claim @equations.size <= 1 << 48

// An equation for each entry, in the same order.
pub spec fn equations_of(entries: [Entry], hasher: Hasher) -> [Equation] {
  entries.map(entry => Equation { hash: hasher.hash(entry.word), wanted: entry.pattern })
}

pub fn Buckets.of(entries: [Entry], hasher: Hasher) -> Buckets {
  claim result.equations == equations_of(entries, hasher)

  range_bits = (entries.size / (lane_count * bucket_size)).bit_width()
  batch_size = max(entries.size.ceil_div(most_batches), smallest_batch)
  batches = parallel.filled_by(
    entries.size.ceil_div(batch_size),
    batch => batch_of(entries.chunk_up_to(batch, batch_size), hasher, range_bits),
  )

  proof batches_join(batches, entries, hasher, batch_size, range_bits, batches.size)
  Buckets { range_bits, batches, equations: proof_only(equations_of(entries, hasher)) }
}

// Each lane's buckets are `lane_count` apart, in the order of their rows.
inline fn bucket_of(hash: u64, range_bits: RangeBits) -> Size {
  claim result < lane_count << range_bits and result % lane_count == lane_of(hash)

  lane_count * Int(hash >> 1 >> (63 - range_bits)) + lane_of(hash)
}

simd fn batch_of(entries: [Entry], hasher: Hasher, range_bits: RangeBits) -> Batch {
  claim is_batch(result, equations_of(entries, hasher), range_bits)

  var buckets = List.filled(lane_count << range_bits, List<Edge>())
  average = entries.size / buckets.size
  room = average + 3 * average.isqrt()
  for edit bucket in buckets { bucket.reserve_exact(room) }

  for at, entry in entries {
    invariant is_batch(buckets, equations_of(entries[..at], hasher), range_bits)

    if entries.get(at + lookahead) is some(later) { later.word.bytes.prefetch(0) }
    hash = hasher.hash(entry.word)
    buckets[bucket_of(hash, range_bits)].push(edge_of(hash, entry.pattern))
    proof {
      done = equations_of(entries[..at], hasher)
      latest = Equation { hash, wanted: entry.pattern }
      prove equations_of(entries[..at + 1], hasher) == done + [latest]
      prove every bucket, edges in buckets {
        edges == edges_for(done + [latest], bucket, range_bits)
      } by {
        one_more_equation(done, latest, bucket, range_bits)
      }
    }
  }

  buckets
}

// How many buckets each lane has.
pub fn Buckets.range_count(self) -> Size { 1 << @range_bits }

// Which of its lane's buckets a hash goes in.
pub spec fn Buckets.range_of(self, hash: u64) -> Int {
  claim 0 <= result < @range_count()

  bucket_of(hash, @range_bits) / lane_count
}

// Returns one of a lane's buckets, which has a part from each batch.
pub fn Buckets.parts(self, lane: Lane, range: Size) -> List<[Edge]> {
  require range < @range_count()
  claim joined(result).size <= @equations.size
  claim every equation: Equation {
    copies_in(joined(result), lane, equation)
      == if lane_of(equation.hash) == lane and @range_of(equation.hash) == range {
        @equations.count_of(equation)
      } else {
        0
      }
  }

  bucket = lane_count * range + lane
  var parts = List<[Edge]>()
  for at, batch in @batches {
    invariant joined(parts) == contents(@batches[..at], bucket)

    parts.push(batch[bucket])
  }

  prove every equation: Equation {
    copies_in(joined(parts), lane, equation)
      == if bucket_of(equation.hash, @range_bits) == bucket {
        @equations.count_of(equation)
      } else {
        0
      }
  } by {
    a_bucket_has_each_copy(@equations, bucket, @range_bits, equation)
  }

  parts
}

// Returns what `work` gives for each lane, using all cores if there are enough edges.
pub inline fn Buckets.map_lanes<T, E>(self, work: pure fn(Lane) -> T fails E) -> List<T> fails E {
  if @batches.size > 1 {
    parallel.filled_by(lane_count, lane => work(lane))
  } else {
    List.filled_by(lane_count, lane => work(lane))
  }
}

// Returns whether the cells give every edge the answer that's wanted for it, and the check cells
// pass it.
pub fn Buckets.are_answered(self, layout: Layout, cells: Cells, checks: Checks) -> Bool {
  require cells.count == layout.cell_count(), checks.count == layout.cell_count()
  claim result == every equation in @equations { is_met(equation, layout, cells, checks) }

  proof every_edge_is_an_equation(@batches, @equations, @range_bits, layout, cells, checks)
  parallel
    .map(@batches, batch => is_answered(batch, layout, cells, checks))
    .all(is_right => is_right)
}

simd fn is_answered(batch: Batch, layout: Layout, cells: Cells, checks: Checks) -> Bool {
  require cells.count == layout.cell_count(), checks.count == layout.cell_count()
  claim result == every at, bucket in batch { are_met(bucket, at, layout, cells, checks) }

  for at, bucket in batch {
    if not is_bucket_answered(bucket, at % lane_count, layout, cells, checks) { return false }
  }

  true
}

inline fn is_bucket_answered(
  bucket: [Edge],
  lane: Lane,
  layout: Layout,
  cells: Cells,
  checks: Checks,
) -> Bool {
  require cells.count == layout.cell_count(), checks.count == layout.cell_count()
  claim result == every edge in bucket { is_met(equation_of(edge, lane), layout, cells, checks) }

  bucket.all(edge => answer(hash_of(edge, lane), layout, cells) == wanted_answer(edge))
    and (checks.bits == 0 or bucket.all(edge => passes(hash_of(edge, lane), layout, checks)))
}
