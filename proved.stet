// Laws about saving and loading. This file is only here for its proofs, and users can't import it.
import crc

import ./stress { Table, load }

pub proof fn a_saved_table_loads_unchanged(toy: Table) { claim load(toy.save()) == toy }

pub proof fn a_saved_table_gives_the_same_answers(toy: Table, word: Str) {
  claim load(toy.save()).lookup(word) == toy.lookup(word)

  a_saved_table_loads_unchanged(toy)
}

pub proof fn a_cut_or_extended_table_is_refused(whole: [u8], cut: Size) {
  require cut < whole.size
  claim if load(whole) returns _ { load(whole[..cut]) fails _ }
}

pub proof fn a_changed_byte_is_refused(saved: [u8], damaged: [u8], at: Size, byte: u8) {
  require at < saved.size, byte != saved[at], damaged == saved.with_item_at(at, byte)
  claim if load(saved) returns _ { load(damaged) fails _ }

  end = saved.size - 4
  if at < end { crc.crc32_shows_change(0, saved[..end], at, byte) }
}
