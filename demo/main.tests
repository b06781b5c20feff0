import system { FakeLog, FakeStdout }

test "the correction and the batch are each lost whole, and then kept whole" {
  var stdout = FakeStdout.new()
  code = with Console = edit stdout, Log = FakeLog.new() { main() }
  expect code == 0

  rest = "    - Check the thermometer\n  Sample A is inert\n    - Even in acid\n"
  pages = [
    ("The notebook", 74),
    ("After a crash just before a correction's record was durable", 74),
    ("After a crash one step later", 47),
    ("After a crash just before a batch of three notes was durable", 47),
  ].map(((title, degrees)) => {
    "{title} (4 blocks, 3456 bytes free)\n  Sample B melts at {degrees} C\n{rest}"
  })

  entry = "  Sample C glows\n    - Green\n    - Only when wet\n  Sample B melts at 47 C\n"
  last_page = "After a crash one step later (7 blocks, 3264 bytes free)\n{entry}{rest}"
  expect stdout.out.utf8_lossy() == pages.join("") + last_page
}
