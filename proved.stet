// Laws about building, saving and loading. This file is only here for its proofs, and users can't
// import it.
import crc

import ./buckets { equations_of }
import ./construction { layout_for }
import ./edges { distinct }
import ./hashing { Hasher }
import ./peel { Group, a_part_is_no_larger, degree, is_knot, is_part, places }
import ./stress {
  CheckBits, Entry, OverBudget, SeedCount, Table, build, build_within, is_unlucky_with, load,
  spelling,
}

// One word can't make a knot. So `build` couldn't keep its claims by calling every seed unlucky.
pub proof fn a_lone_word_is_never_unlucky(entry: Entry, seed: u32, ignore_capitals: Bool) {
  claim not is_unlucky_with([entry], seed, ignore_capitals)

  hasher = Hasher(if ignore_capitals { :caseless } else { :quick }, seed)
  equations = distinct(equations_of([entry], hasher))
  layout = layout_for(equations.size)
  prove every group: Group {
    not (is_part(group.equations, equations) and is_knot(group.equations, layout))
  } by {
    a_part_is_no_larger(group.equations, equations)
    if group.equations.first() is some(only) {
      prove degree(group.equations, layout, places(only, layout).0) == 1
    }
  }
}

// `build` and `build_within` claim to end and not to panic, so each call either returns or fails.
// These laws say which of those outcomes can go together.
pub proof fn check_bits_change_no_outcome(
  entries: [Entry],
  seeds: SeedCount,
  one: CheckBits,
  other: CheckBits,
  ignore_capitals: Bool,
) {
  claim not (build(entries, seeds, one, ignore_capitals) fails _
    and build(entries, seeds, other, ignore_capitals) returns _)
  claim if build(entries, seeds, one, ignore_capitals) fails a
      and build(entries, seeds, other, ignore_capitals) fails b {
    a == b
  }
}

pub proof fn no_more_check_bits_would_fit(
  entries: [Entry],
  budget: Int,
  seeds: SeedCount,
  more: CheckBits,
  ignore_capitals: Bool,
) {
  claim if build_within(entries, budget, seeds, ignore_capitals) returns toy
      and build(entries, seeds, more, ignore_capitals) returns larger
      and larger.save() returns saved {
    more <= toy.check_bits() or saved.size > budget
  }
}

pub proof fn a_budget_is_refused_only_if_nothing_fits(
  entries: [Entry],
  budget: Int,
  seeds: SeedCount,
  bits: CheckBits,
  ignore_capitals: Bool,
) {
  claim if build_within(entries, budget, seeds, ignore_capitals) fails OverBudget(error)
      and build(entries, seeds, bits, ignore_capitals) returns toy
      and toy.save() returns saved {
    saved.size >= error.needed > budget and (bits > 0 or saved.size == error.needed)
  }
}

pub proof fn a_budget_hides_no_error(
  entries: [Entry],
  budget: Int,
  seeds: SeedCount,
  ignore_capitals: Bool,
) {
  claim if build(entries, seeds, 0, ignore_capitals) fails _ {
    not (build_within(entries, budget, seeds, ignore_capitals) returns _
      or build_within(entries, budget, seeds, ignore_capitals) fails OverBudget(_))
  }
}

pub proof fn a_saved_table_loads_unchanged(toy: Table) { claim load(toy.save()) == toy }

pub proof fn a_saved_table_gives_the_same_answers(toy: Table, word: Str) {
  claim load(toy.save()).lookup(word) == toy.lookup(word)
  claim load(toy.save()).find(word) == toy.find(word)

  a_saved_table_loads_unchanged(toy)
}

pub proof fn a_cut_or_extended_table_is_refused(whole: [u8], cut: Size) {
  require cut < whole.size
  claim if load(whole) returns _ { load(whole[..cut]) fails _ }
}

pub proof fn a_changed_byte_is_refused(saved: [u8], damaged: [u8], at: Size, byte: u8) {
  require at < saved.size, byte != saved[at], damaged == saved.with_item_at(at, byte)
  claim if load(saved) returns _ { load(damaged) fails _ }

  end = saved.size - 4
  if at < end { crc.crc32_shows_change(0, saved[..end], at, byte) }
}

pub proof fn capitals_change_no_answer(toy: Table, word: Str, other: Str) {
  require toy.ignores_capitals(), differ_only_in_capitals(word, other)
  claim toy.lookup(other) == toy.lookup(word) and toy.find(other) == toy.find(word)
  claim load(toy.save()).lookup(other) == toy.lookup(word)
  claim load(toy.save()).find(other) == toy.find(word)

  only_capitals_share_a_spelling(word, other)
  a_saved_table_loads_unchanged(toy)
}

// So `build` can't report a conflict between words that differ in anything else.
pub proof fn only_capitals_share_a_spelling(word: Str, other: Str) {
  claim (spelling(word, true) == spelling(other, true)) == differ_only_in_capitals(word, other)
  claim (spelling(word, false) == spelling(other, false)) == (word == other)
}

// This shares no code with the package, so that one slip can't change both.
spec fn differ_only_in_capitals(a: Str, b: Str) -> Bool {
  a.size == b.size and every at in 0..a.size {
    a[at] == b[at] or is_capital_of(a[at], b[at]) or is_capital_of(b[at], a[at])
  }
}

spec fn is_capital_of(capital: u8, small: u8) -> Bool {
  'A' <= capital <= 'Z' and Int(small) == Int(capital) + 32
}
