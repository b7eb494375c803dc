import system { FakeLog, FakeStdout }

test "the last picture has every view but the freed one" {
  var stdout = FakeStdout.new()
  code = with Console = edit stdout, Log = FakeLog.new() { main() }
  expect code == 0
  last = try stdout.out.utf8_lossy().cut_text("neighbors alone.\n").1
  expect last.contains("..RRt.....RRHEAD ..RRt.....RR....") and last.contains("38% full")
  expect last.contains("xxyyzz..xxyyzz..") and not last.contains("L")
}
