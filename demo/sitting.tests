import system { FakeLog, FakeStdout }

test "the demo prints two choices and a refusal" {
  var stdout = FakeStdout.new()
  code = with Console = edit stdout, Log = FakeLog.new() { main() }
  expect code == 0
  expect stdout.out.utf8_lossy().trim() == """
    French, Physics, German: 10 students
    [0, 3]: 9 students
    the required nodes 2 and 3 don't go together
    """
}
