import ./helpers/vocabulary { entries_of, expect_every_pattern, numbered_words, tagged }
import ../stress { Pattern, build, load }

test "any vocabulary gets its patterns back after saving and loading" (
  patterns: Map<Text, Pattern>,
) {
  entries = entries_of(patterns)
  expect_every_pattern(load(build(entries).save()), entries)
}

test "every small size survives saving and loading, in four bits a word and 36 bytes" {
  for count in 0..300 {
    words = numbered_words(count)
    entries = tagged(words)
    saved = build(entries).save()
    expect saved.size <= count / 2 + 36
    expect_every_pattern(load(saved), entries)
  }
}
