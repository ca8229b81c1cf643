import system { FakeLog, FakeStdout }

test "the browser demo prints what README.md says" {
  var stdout = FakeStdout.new()
  code = with Console = edit stdout, Log = FakeLog.new() { main() }
  expect code == 0
  expect stdout.out.utf8_lossy().lines() == [
    "chain: [fr-FR, zh-Hant, en-US]",
    `title (fr-FR): "Bouilloire"`,
    `offer (zh-Hant): "免運費"`,
    "to do: offer is missing in fr-FR",
  ]
}
