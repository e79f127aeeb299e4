import system { FakeLog, FakeStdout }

test "the far stake is refused, and then gets the default" {
  var stdout = FakeStdout.new()
  code = with Console = edit stdout, Log = FakeLog.new() { main() }
  expect code == 0
  expect stdout.out.utf8_lossy() == """
    stake  date        depth mm  kg/m³  water mm  source
    A1     2027-01-05      1215    300       365  pit meadow of 2027-01-04
    A2     2027-01-05       640    385       246  pit ridge of 2027-01-05
    A3     2027-01-05       980      -         -  REFUSED: no qualifying pit
    season total: 611 mm (PARTIAL: refused stakes are left out)

    stake  date        depth mm  kg/m³  water mm  source
    A1     2027-01-05      1215    300       365  pit meadow of 2027-01-04
    A2     2027-01-05       640    385       246  pit ridge of 2027-01-05
    A3     2027-01-05       980    300       294  DEFAULT
    season total: 905 mm (DEFAULT: 294 mm of it rests on the default density)

    """
}
