import system { FakeLog, FakeStdout }

test "the demo prints the old numbers, a choice and a problem" {
  var stdout = FakeStdout.new()
  code = with Console = edit stdout, Log = FakeLog.new() { main() }
  expect code == 0
  expect stdout.out.utf8_lossy().trim() == """
    [0, 2, 3, 4]
    Art, Math: 9 students
    the graph has no node 5
    """
}
