import system { FakeLog, FakeStdout }

test "the echo is retimed, and the one without buffers is refused" {
  var stdout = FakeStdout.new()
  code = with Console = edit stdout, Log = FakeLog.new() { main() }
  expect code == 0
  expect stdout.out.utf8_lossy() == """
    Before, a round takes 15: input -> mix -> clip -> smooth -> scale
    After, a round takes 6: scale
      smooth shifts by 1
      scale shifts by 2
      buffers on clip -> smooth: 0, now 1
      buffers on smooth -> scale: 0, now 1
      buffers on scale -> mix: 3, now 1
    Refused, as this loop has no buffer: mix -> clip -> smooth -> scale -> mix

    """
}
