import system { FakeLog, FakeStdout }

test "the example prints what README.md says" {
  var stdout = FakeStdout.new()
  code = with Console = edit stdout, Log = FakeLog.new() { main() }
  expect code == 0
  expect stdout.out.utf8_lossy().trim() == """
    irreducible (path 0-1-2-3): [[0], [1, 4], [2], [3]]
    fully unlinked: [[1], [4]]
    French, Physics, German: 10 students
    """
}
