import system { FakeLog, FakeStdout }

test "only the lazy adaptor passes" {
  var stdout = FakeStdout.new()
  with Console = edit stdout, Log = FakeLog.new() { main() }
  printed = stdout.out.utf8_lossy()
  expect printed.lines().filter(line => line.starts_with("Passed") or line.starts_with("Failed"))
    == [
      "Passed.",
      "Failed, with 1 finding.",
      "Failed, with 1 finding. The run stopped before the adaptor's end.",
      "Failed, with 6 findings.",
      "Passed 24 trials.",
      "Failed after 9 trials.",
      "Failed, with 1 finding.",
    ]
}
