import system { FakeLog, FakeStdout }

test "the demo prints what README.md says" {
  var stdout = FakeStdout.new()
  code = with Console = edit stdout, Log = FakeLog.new() { main() }
  expect code == 0
  expect stdout.out.utf8_lossy().lines() == [
    `title (de): "Wasserkocher"`,
    `subtitle (de): "Kocht in einer Minute"`,
    `offer (fr): ""`,
    `warning (en): "Gets hot. Do not immerse."`,
    "to do: warning is outdated in fr",
    "to do: warning is missing in de",
    "to do: subtitle is missing in fr",
  ]
}
