import system { FakeLog, FakeStdout }

test "two lost packets cost nothing, and three cost some words" {
  var stdout = FakeStdout.new()
  code = with Console = edit stdout, Log = FakeLog.new() { main() }
  expect code == 0
  expect stdout.out.utf8_lossy()
    == "2 lost, 2 rebuilt: a heron ate my sandwich\n3 lost, 1 rebuilt: ? ? ate ? ?\n"
}
