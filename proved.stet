// Laws about building, saving and loading. This file is only here for its proofs, and users can't
// import it.
import crc

import ./buckets { equations_of }
import ./construction { layout_for }
import ./edges { distinct }
import ./hashing { Hasher }
import ./peel { Group, a_part_is_no_larger, degree, is_knot, is_part, places }
import ./stress { Entry, Table, is_unlucky, load }

// One word can't make a knot. So `build` couldn't keep its claims by calling every seed unlucky.
pub proof fn a_lone_word_is_never_unlucky(entry: Entry, seed: u32) {
  claim not is_unlucky([entry], seed)

  equations = distinct(equations_of([entry], Hasher(:quick, seed)))
  layout = layout_for(equations.size)
  prove every group: Group {
    not (is_part(group.equations, equations) and is_knot(group.equations, layout))
  } by {
    a_part_is_no_larger(group.equations, equations)
    if group.equations.first() is some(only) {
      prove degree(group.equations, layout, places(only, layout).0) == 1
    }
  }
}

pub proof fn a_saved_table_loads_unchanged(toy: Table) { claim load(toy.save()) == toy }

pub proof fn a_saved_table_gives_the_same_answers(toy: Table, word: Str) {
  claim load(toy.save()).lookup(word) == toy.lookup(word)

  a_saved_table_loads_unchanged(toy)
}

pub proof fn a_cut_or_extended_table_is_refused(whole: [u8], cut: Size) {
  require cut < whole.size
  claim if load(whole) returns _ { load(whole[..cut]) fails _ }
}

pub proof fn a_changed_byte_is_refused(saved: [u8], damaged: [u8], at: Size, byte: u8) {
  require at < saved.size, byte != saved[at], damaged == saved.with_item_at(at, byte)
  claim if load(saved) returns _ { load(damaged) fails _ }

  end = saved.size - 4
  if at < end { crc.crc32_shows_change(0, saved[..end], at, byte) }
}
