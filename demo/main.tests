import system { FakeLog, FakeStdout }

test "the correction is lost whole, and then kept whole" {
  var stdout = FakeStdout.new()
  code = with Console = edit stdout, Log = FakeLog.new() { main() }
  expect code == 0

  rest = "    - Check the thermometer\n  Sample A is inert\n    - Even in acid\n"
  pages = [
    ("The notebook", 74),
    ("After a crash just before a correction's record was durable", 74),
    ("After a crash one step later", 47),
  ].map(((title, degrees)) => {
    "{title} (4 blocks, 3456 bytes free)\n  Sample B melts at {degrees} C\n{rest}"
  })

  expect stdout.out.utf8_lossy() == pages.join("")
}
