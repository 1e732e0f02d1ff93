import system { FakeEnv, FakeLog, FakeStdout }

test "the toy hums the words that it knows, with or without capitals, and guesses at others" {
  var stdout = FakeStdout.new()
  env = FakeEnv { arguments: ["banana", "Banana", "kangaroo", "KANGAROO", "rabbits"] }
  code = with Console = edit stdout, Log = FakeLog.new(), Env = env { main() }
  expect code == 0
  expect stdout.out.utf8_lossy().lines() == [
    "banana: da-DUM-da",
    "Banana: da-DUM-da",
    "kangaroo: da-da-DUM",
    "KANGAROO: da-da-DUM",
    "rabbits: DUM-da (a guess)",
    "The table is 100 bytes, with 11 check bits.",
    "About 1 in 2048 unknown words still gets an arbitrary rhythm.",
  ]
}
