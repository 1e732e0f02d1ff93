// Builds, saves and loads tables of made-up words, asks for every word in a shuffled order, and
// prints the times. Each round has a fresh vocabulary, which is built once as it is and once as a
// merged list in which one word in twenty comes again. `find` is also asked for each word in
// capitals, which makes it unknown. If the table ignores capitals, those words also end in "!".
import random
import stress { CheckBits, Entry }
import xxh

// The time spent on each call, over all the rounds.
type Times {
  build: Duration = 0s,
  save: Duration = 0s,
  load: Duration = 0s,
  lookups: Duration = 0s,
  known_finds: Duration = 0s,
  unknown_finds: Duration = 0s,
}

type Tally { times: Times = Times {}, wrong_answers: Int = 0, let_through: Int = 0 }

// Returns `count` different words of 3 to 14 letters.
fn made_up_words(count: Size, edit rng: random.Rng) -> List<Text> {
  var words = Set<Text>()
  while words.size < count {
    var word = ""
    for _ in 0..3 + rng.below(12) { word.push(u8('a' + rng.below(26))) }
    words.add(word)
  }

  words.keys()
}

fn timed<T: Owned, E>(edit total: Duration, work: fn() -> T fails E) -> T fails E {
  start = Clock.monotonic()
  outcome = work()
  total += Clock.monotonic() - start
  outcome
}

// Takes one list from the factory to the toy, and returns the saved table.
fn Tally.run(
  edit self,
  entries: [Entry],
  questions: [Entry],
  check_bits: CheckBits,
  ignore_capitals: Bool,
) -> List<u8> {
  built = timed(
    edit @times.build,
    () => stress.build(entries, check_bits: check_bits, ignore_capitals: ignore_capitals),
  )
  saved = timed(edit @times.save, () => built.save())
  toy = timed(edit @times.load, () => stress.load(saved))
  @wrong_answers += timed(
    edit @times.lookups,
    () => questions.count(question => toy.lookup(question.word) != question.pattern),
  )

  @wrong_answers += timed(
    edit @times.known_finds,
    () => questions.count(question => toy.find(question.word) != question.pattern),
  )

  var unknown = questions.map(question => question.word.upper_ascii())
  if ignore_capitals {
    for edit word in unknown { word.push('!') }
  }

  @let_through += timed(
    edit @times.unknown_finds,
    () => unknown.count(word => toy.find(word) is not none),
  )

  saved
}

fn Times.print(self, name: Str, rounds: Int) {
  for (call, total) in [
    ("build", @build),
    ("save", @save),
    ("load", @load),
    ("lookups", @lookups),
    ("total", @build + @save + @load + @lookups),
    ("finds of known words", @known_finds),
    ("finds of unknown words", @unknown_finds),
  ] {
    Console.print("{name} {call}: {(total.float_seconds() * 1e6 / F64(rounds)).to_fixed(2)} us")
  }
}

fn usage() -> u8 {
  Log.line("usage: bench [WORDS [ROUNDS [CHECK_BITS [ignore-capitals]]]]")
  2
}

fn main() -> u8 {
  count = (Env.args().get(0) else "1000000").to_int() else 0
  rounds = (Env.args().get(1) else "10").to_int() else 0
  bits = (Env.args().get(2) else "0").to_int() else return usage()
  check_bits = CheckBits.of(bits) else return usage()
  if count < 1 or rounds < 1 { return usage() }
  ignore_capitals = Env.args().size > 3
  if Env.args().get(3) is some(option) and option != "ignore-capitals" { return usage() }

  var rng = random.new(1), distinct = Tally {}, merged = Tally {}, bytes = 0, mismatches = 0
  var digest: u64 = 0
  for _ in 0..rounds {
    words = made_up_words(count, edit rng)
    var entries = words.map(word => Entry { word, pattern: u8(rng.below(8)) })
    var questions = copy entries
    rng.shuffle(edit questions)
    saved = distinct.run(entries, questions, check_bits, ignore_capitals)

    entries.extend(questions[..count / 20])
    rng.shuffle(edit entries)
    rng.shuffle(edit questions)
    mismatches += Int(merged.run(entries, questions, check_bits, ignore_capitals) != saved)
    bytes = max(bytes, saved.size)
    digest = xxh.xxh64(saved, digest)
  }

  wrong_answers = distinct.wrong_answers + merged.wrong_answers
  distinct.times.print("distinct", rounds)
  merged.times.print("merged", rounds)
  Console.print("words: {count}")
  Console.print("wrong answers: {wrong_answers}")
  Console.print("unknown words let through: {distinct.let_through} of {rounds * count}")
  Console.print("tables that repeats changed: {mismatches}")
  Console.print("digest of the tables: {digest.hex(16)}")
  Console.print("bytes: {bytes}")
  Console.print("bits a word: {(8.0 * F64(bytes) / F64(count)).to_fixed(2)}")
  if wrong_answers == 0 and mismatches == 0 { 0 } else { 1 }
}
