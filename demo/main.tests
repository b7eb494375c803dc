import system { FakeLog, FakeStdout }

// What the demo prints after this text.
fn printed_after(text: Str) -> Text {
  var stdout = FakeStdout.new()
  code = with Console = edit stdout, Log = FakeLog.new() { main() }
  expect code == 0
  stdout.out.utf8_lossy().cut_text(text).1 else panic("the demo prints that text")
}

test "the picture after the free has every view but the freed one" {
  last = printed_after("neighbors alone.\n")
  expect last.contains("..RRt.....RRHEAD ..RRt.....RR....") and last.contains("38% full")
  expect last.contains("xxyyzz..xxyyzz..") and not last.contains("L")
}

test "a stretch grows, shrinks, and grows again for a channel that's lengthened" {
  (title, picture) = each(
    ("short stretch.", "s1......s2......"),
    ("beside it.", "s1pp....s2pp.... ..pp......pp.... ..pp......pp.... ..pp......"),
    ("is freed.", "s1......s2......"),
    ("its samples.", "s1......s2...... s3......s4......"),
  )
  expect printed_after("{title}\n").starts_with("  at 0   {picture}  ")
}
