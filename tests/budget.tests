// A table built to a budget never exceeds it, and has as many check bits as fit.
import ./helpers/formats { version_of }
import ./helpers/vocabulary { expect_every_pattern, expect_pattern, short_words, tagged }
import ../stress { OverBudget, build, build_within }

test "a thousand words need 496 bytes, whatever their order and repeats" {
  words = short_words(1000)
  once = tagged(words)
  entries = if each(false, true) { (once + once).reversed() } else { once }

  tight = build_within(entries, 496)
  expect tight.check_bits() == 0 and tight.save() == build(once).save()
  expect build_within(entries, 495) fails OverBudget { budget: 495, needed: 496 }

  roomy = build_within(entries, 100_000)
  expect roomy.check_bits() == 16 and roomy.save() == build(once, check_bits: 16).save()
  expect_every_pattern(roomy, once)
}

// A table's own size buys that table, and a byte less buys one check bit fewer.
fn expect_exact_fit(count: Size, bits: Int) {
  words = short_words(count)
  entries = tagged(words)
  saved = build(entries, check_bits: bits).save()
  expect build_within(entries, saved.size).save() == saved
  expect build_within(entries, saved.size - 1).save() == build(entries, check_bits: bits - 1).save()
}

test "a budget is used to the last byte, on either side of 400,000 words" {
  set_time_limit(120s)
  expect_exact_fit(each(399_999, 400_000), 5)
}

test "so it is with every number of check bits" {
  expect_exact_fit(each(0, 1, 2, 77, 1000), each(1..=16))
}

test "a budget is used to the last byte when capitals are ignored" {
  words = short_words(1000)
  entries = tagged(words)
  saved = build(entries, check_bits: 5, ignore_capitals: true).save()
  expect build_within(entries, saved.size, ignore_capitals: true).save() == saved

  (budget, bits) = each((saved.size - 1, 4), (496, 0))
  toy = build_within(entries, budget, ignore_capitals: true)
  expect toy.ignores_capitals() and toy.check_bits() == bits
  expect_pattern(toy, 7, ["W999"])
  expect build_within(entries, 495, ignore_capitals: true) fails OverBudget {
    budget: 495,
    needed: 496,
  }
}

test "any number is a budget" {
  expect build_within([], Int.max_value()).check_bits() == 16
  expect build_within([], 0) fails OverBudget { budget: 0, needed: 35 }
  expect build_within([], -1) fails OverBudget { budget: -1, needed: 35 }
}

test "the error gives the budget and the bytes needed" {
  error = OverBudget { budget: 495, needed: 496 }
  expect "{error}" == "the budget is 495 bytes, and the table needs 496 even with no check bits"
}

test "a budget decides the version of a table of no words that ignores capitals" {
  expect build_within([], 34, ignore_capitals: true) fails OverBudget { budget: 34, needed: 35 }
  for (budget, size, version, bits) in [(43, 35, 6, 0), (44, 44, 8, 1), (106, 105, 8, 16)] {
    toy = build_within([], budget, ignore_capitals: true)
    saved = toy.save()
    expect saved.size == size and version_of(saved) == version and toy.check_bits() == bits
  }
}
