// What the buckets hold, and why the batches together have each edge just once.
part of buckets

// The edges that belong in a bucket, in the order of their equations.
spec fn edges_for(equations: [Equation], bucket: Int, range_bits: RangeBits) -> [Edge] {
  claim result.size <= equations.size

  equations
    .filter(equation => bucket_of(equation.hash, range_bits) == bucket)
    .map(equation => edge_of(equation.hash, equation.wanted))
}

spec fn is_batch(batch: Batch, equations: [Equation], range_bits: RangeBits) -> Bool {
  batch.size == lane_count << range_bits
    and every bucket, edges in batch { edges == edges_for(equations, bucket, range_bits) }
}

spec fn part_in(batch: Batch, bucket: Int) -> [Edge] {
  if 0 <= bucket < batch.size { batch[bucket] } else { [] }
}

spec fn contents(batches: [Batch], bucket: Int) -> [Edge] {
  batches.flat_map(batch => part_in(batch, bucket))
}

spec fn are_sorted_into(batches: [Batch], equations: [Equation], range_bits: RangeBits) -> Bool {
  (every batch in batches { batch.size == lane_count << range_bits })
    and every bucket in 0..lane_count << range_bits {
      contents(batches, bucket) == edges_for(equations, bucket, range_bits)
    }
}

// The first `count` batches hold the entries that were dealt to them.
proof fn batches_join(
  batches: [Batch],
  entries: [Entry],
  hasher: Hasher,
  batch_size: Size,
  range_bits: RangeBits,
  count: Size,
) {
  require entries.size <= Size.max_items()
  require batch_size > 0, count <= batches.size, batches.size == entries.size.ceil_div(batch_size)
  require every at, batch in batches {
    is_batch(batch, equations_of(entries.chunk_up_to(at, batch_size), hasher), range_bits)
  }

  decreases count
  claim are_sorted_into(
    batches[..count],
    equations_of(entries[..min(count * batch_size, entries.size)], hasher),
    range_bits,
  )

  if count > 0 {
    batches_join(batches, entries, hasher, batch_size, range_bits, count - 1)
    earlier = entries[..(count - 1) * batch_size]
    latest = entries.chunk_up_to(count - 1, batch_size)
    prove equations_of(earlier + latest, hasher)
      == equations_of(earlier, hasher) + equations_of(latest, hasher)
    one_more_batch(
      batches[..count - 1],
      equations_of(earlier, hasher),
      batches[count - 1],
      equations_of(latest, hasher),
      range_bits,
    )
  }
}

proof fn one_more_batch(
  batches: [Batch],
  earlier: [Equation],
  batch: Batch,
  latest: [Equation],
  range_bits: RangeBits,
) {
  require are_sorted_into(batches, earlier, range_bits), is_batch(batch, latest, range_bits)
  claim are_sorted_into(batches + [batch], earlier + latest, range_bits)
}

proof fn one_more_equation(
  equations: [Equation],
  latest: Equation,
  bucket: Int,
  range_bits: RangeBits,
) {
  claim edges_for(equations + [latest], bucket, range_bits)
    == edges_for(equations, bucket, range_bits)
      + if bucket_of(latest.hash, range_bits) == bucket {
        [edge_of(latest.hash, latest.wanted)]
      } else {
        []
      }
}

proof fn a_bucket_has_each_copy(
  equations: [Equation],
  bucket: Size,
  range_bits: RangeBits,
  equation: Equation,
) {
  decreases equations.size
  claim copies_in(edges_for(equations, bucket, range_bits), bucket % lane_count, equation)
    == if bucket_of(equation.hash, range_bits) == bucket { equations.count_of(equation) } else { 0 }

  if equations.last() is some(latest) {
    earlier = equations[..equations.size - 1]
    a_bucket_has_each_copy(earlier, bucket, range_bits, equation)
    prove equation_of(edge_of(latest.hash, latest.wanted), lane_of(latest.hash)) == latest
  }
}

proof fn a_bucket_has_it(
  batches: [Batch],
  equations: [Equation],
  range_bits: RangeBits,
  bucket: Size,
  equation: Equation,
) {
  require are_sorted_into(batches, equations, range_bits), bucket < lane_count << range_bits
  require lane_of(equation.hash) == bucket % lane_count
  claim (any batch in batches { batch[bucket].has(edge_of(equation.hash, equation.wanted)) })
    == (bucket_of(equation.hash, range_bits) == bucket and equations.has(equation))

  edge = edge_of(equation.hash, equation.wanted)
  a_bucket_has_each_copy(equations, bucket, range_bits, equation)
  count_of_positive(equations, equation)
  prove contents(batches, bucket).has(edge)
    == any batch in batches { part_in(batch, bucket).has(edge) }
}

spec fn are_met(edges: [Edge], bucket: Size, layout: Layout, cells: Cells, checks: Checks) -> Bool {
  every edge in edges {
    is_met(equation_of(edge, bucket % lane_count), layout, cells, checks)
  }
}

proof fn every_edge_is_an_equation(
  batches: [Batch],
  equations: [Equation],
  range_bits: RangeBits,
  layout: Layout,
  cells: Cells,
  checks: Checks,
) {
  require are_sorted_into(batches, equations, range_bits)
  claim (every equation in equations { is_met(equation, layout, cells, checks) })
    == every batch in batches {
      every at, bucket in batch { are_met(bucket, at, layout, cells, checks) }
    }

  if every equation in equations { is_met(equation, layout, cells, checks) } {
    prove every batch in batches {
      every at, bucket in batch { are_met(bucket, at, layout, cells, checks) }
    } by {
      prove every edge in bucket {
        is_met(equation_of(edge, at % lane_count), layout, cells, checks)
      } by {
        a_bucket_has_it(batches, equations, range_bits, at, equation_of(edge, at % lane_count))
      }
    }
  }

  if every batch in batches {
    every at, bucket in batch { are_met(bucket, at, layout, cells, checks) }
  } {
    prove every equation in equations { is_met(equation, layout, cells, checks) } by {
      at = bucket_of(equation.hash, range_bits)
      a_bucket_has_it(batches, equations, range_bits, at, equation)
    }
  }
}
