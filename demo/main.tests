import system { FakeLog, FakeStdout }

test "one flipped bit ruins the joined rows, and only two that are in slots" {
  var stdout = FakeStdout.new()
  code = with Console = edit stdout, Log = FakeLog.new() { main() }
  expect code == 0

  printed = stdout.out.utf8_lossy()
  lines = printed.lines()
  for index, row in picture {
    line = lines[index + 1]
    if 2 <= index <= 11 { expect line[..width] != row }
    if index is 2 | 7 { expect line.ends_with(" suspect") } else { expect line[width + 3..] == row }
  }
}
