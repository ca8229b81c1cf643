import system { FakeLog, FakeStdout }

test "the typo demo prints what README.md says" {
  var stdout = FakeStdout.new()
  code = with Console = edit stdout, Log = FakeLog.new() { main() }
  expect code == 0
  expect stdout.out.utf8_lossy().lines() == ["Bouilloire", "Steel kettle"]
}
