// How the entries' words relate to the equations that construction sees.
part of stress

proof fn a_word_has_one_equation(entries: [Entry], seed: u32, ignore_capitals: Bool) {
  spec hasher = hasher_for(seed, ignore_capitals)

  require agree_with(entries, ignore_capitals)
  decreases entries.size

  claim distinct(equations_of(entries, hasher)).size <= word_count_with(entries, ignore_capitals)

  if entries.last() is some(latest) {
    end = entries.size - 1
    equations = equations_of(entries, hasher)
    a_word_has_one_equation(entries[..end], seed, ignore_capitals)
    prove equations[..end] == equations_of(entries[..end], hasher)
  }
}

proof fn a_layout_is_compact(edge_count: Size, words: Int, bits: CheckBits) {
  require edge_count <= most_entries, edge_count <= words
  claim fits_its_room(saved_size(construction.layout_for(edge_count), bits), words, bits)
}
