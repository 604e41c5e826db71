import system { FakeLog, FakeStdout }

test "the demo finds the slope and the differences that it planted" {
  var stdout = FakeStdout.new()
  code = with Console = edit stdout, Log = FakeLog.new() { main() }
  expect code == 0
  expect stdout.out.utf8_lossy().trim() == """
    Used 1872 sales, and removed 1.
    price: slope -3.03, standard error 0.06
    floor area: dropped, explained_by_groups

    Stores in connected set 0, against its average:
      Mill        -6.0
      Park        -1.0
      Station      6.0
      Market       1.0

    Stores in connected set 1, against its average:
      Harbor       3.4
      Lighthouse  -3.4

    Park less Mill: 5.0
    Park less Harbor: not comparable, since no chain of shared rows connects the two groups
    """
}
