// The terms that the claims in stress.stet use. Importers can use the public ones in claims of
// their own. A name that ends in `_with` takes `ignore_capitals`, as it was given to `build`.

part of stress

// Two words are the same word to a table if they have the same spelling.
pub spec fn spelling(word: Str, ignore_capitals: Bool) -> Text {
  if ignore_capitals { word.lower_ascii() } else { word }
}

// Whether no word has two different patterns.
pub spec fn agree_with(entries: [Entry], ignore_capitals: Bool) -> Bool {
  every a in entries {
    every b in entries {
      spelling(a.word, ignore_capitals) != spelling(b.word, ignore_capitals)
        or a.pattern == b.pattern
    }
  }
}

// Whether this describes the first entry that contradicts an earlier one.
pub spec fn is_first_conflict_with(
  entries: [Entry],
  conflict: Conflict,
  ignore_capitals: Bool,
) -> Bool {
  any at, entry in entries {
    agree_with(entries[..at], ignore_capitals)
      and entry.word == conflict.word
      and entry.pattern == conflict.second
      and conflict.first != conflict.second
      and any earlier in entries[..at] {
        spelling(earlier.word, ignore_capitals) == spelling(conflict.word, ignore_capitals)
          and earlier.pattern == conflict.first
      }
  }
}

// How many different words there are.
pub spec fn word_count_with(entries: [Entry], ignore_capitals: Bool) -> Int {
  decreases entries.size

  latest = entries.last() else return 0
  earlier = entries[..entries.size - 1]
  is_new = every entry in earlier {
    spelling(entry.word, ignore_capitals) != spelling(latest.word, ignore_capitals)
  }

  word_count_with(earlier, ignore_capitals) + Int(is_new)
}

// Whether this many bytes are at most four bits a word, plus four thirds of a bit for each check
// bit. A small table may have 36 bytes more, plus 12 for each check bit.
pub spec fn fits_its_room(bytes: Int, words: Int, check_bits: Int) -> Bool {
  slack = if words < 1000 { 36 + 12 * check_bits } else { 0 }
  3 * 8 * (bytes - slack) <= (3 * 4 + 4 * check_bits) * words
}

// Whether the words, as this seed hashes them, make a hypergraph that can't be peeled.
pub spec fn is_unlucky_with(entries: [Entry], seed: u32, ignore_capitals: Bool) -> Bool {
  if entries.size > most_entries { return false }
  equations = equations_of(entries, hasher_for(seed, ignore_capitals))
  construction.is_tangled(equations, construction.layout_for(distinct(equations).size))
}

// Whether this is the first seed that isn't unlucky.
spec fn is_first_lucky(entries: [Entry], seed: u32, ignore_capitals: Bool) -> Bool {
  entries.size <= most_entries
    and not is_unlucky_with(entries, seed, ignore_capitals)
    and every earlier in 0..Int(seed) { is_unlucky_with(entries, u32(earlier), ignore_capitals) }
}

// Whether a table has that seed, and the layout that goes with it. Check bits play no part in
// either.
spec fn Table.has_first_lucky_seed(
  self,
  entries: [Entry],
  max_seeds: SeedCount,
  ignore_capitals: Bool,
) -> Bool {
  @hasher.seed < max_seeds
    and is_first_lucky(entries, @hasher.seed, ignore_capitals)
    and @layout == layout_of(entries, @hasher.seed, ignore_capitals)
}

// The layout for as many different equations as this seed gives the entries.
spec fn layout_of(entries: [Entry], seed: u32, ignore_capitals: Bool) -> Layout {
  require entries.size <= most_entries

  construction.layout_for(distinct(equations_of(entries, hasher_for(seed, ignore_capitals))).size)
}

// The rest only pass their arguments on. The package doesn't use them, but importers may, so they
// have to stay. A spec function can't have defaults, so these five supply `build`'s.
pub spec fn agree(entries: [Entry]) -> Bool { agree_with(entries, false) }

pub spec fn is_first_conflict(entries: [Entry], conflict: Conflict) -> Bool {
  is_first_conflict_with(entries, conflict, false)
}

pub spec fn word_count(entries: [Entry]) -> Int { word_count_with(entries, false) }

pub spec fn is_unlucky(entries: [Entry], seed: u32) -> Bool {
  is_unlucky_with(entries, seed, false)
}

pub spec fn is_compact(bytes: Int, words: Int) -> Bool { fits_its_room(bytes, words, 0) }

// Another name for `fits_its_room`. Despite its ending, it has nothing to do with capitals.
pub spec fn is_compact_with(bytes: Int, words: Int, check_bits: Int) -> Bool {
  fits_its_room(bytes, words, check_bits)
}
