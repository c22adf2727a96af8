import system { FakeLog, FakeStdout }

test "the demo prints the exams' hierarchy, their twins and two verdicts" {
  var stdout = FakeStdout.new()
  code = with Console = edit stdout, Log = FakeLog.new() { main() }
  expect code == 0
  expect stdout.out.utf8_lossy().trim() == """
    none of these clash:
      irreducible, with the path Art - French - Math - Biology:
        Art
        all of these clash:
          French
          German
        Math
        none of these clash:
          Biology
          Physics
      Music
    Interchangeable: French, German.
    Interchangeable: Biology, Physics.
    A module: Biology, Physics.
    Not a module: Art, French. Math clashes with French but not Art.
    The tree expands to 7 of 7 clashes.
    """
}
