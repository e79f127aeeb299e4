// A winter that's followed until the snow has gone, when nobody can dig a pit.
import snowpack { Density, Millimetres, Pit, Stake }
import ./helpers { any_default, at, pit, reading, season_of }

fn a1(day: Str, depth_mm: Millimetres) -> Stake { reading("A1", at(-10), day, depth_mm) }

fn pits() -> List<Pit> {
  [pit("P", at(0), "01-05", 300), pit("P", at(0), "02-08", 300)]
}

fn summary_of(stakes: [Stake], default: Density?) -> Text {
  season_of(stakes, pits(), default).winter_summary(2).report()
}

fn winter(may_depth_mm: Millimetres) -> List<Stake> {
  [a1("01-05", 1000), a1("02-08", 1500), a1("05-20", may_depth_mm)]
}

test "bare ground shows the melt and brings no mark, with or without a default" {
  expect summary_of(winter(0), any_default()) == """
    from        to          stakes  mean mm  change mm  note
    2027-01-05  2027-01-05     1/1      300          -
    2027-02-08  2027-02-08     1/1      450       +150
    2027-05-20  2027-05-20     1/1        0       -450
    peak: 450 mm in the round from 2027-02-08

    stake  east m  north m  peak mm  date        note
    A1        -10        0      450  2027-02-08
    """
}

test "its row and the total still need a pit or the default" {
  strict = season_of(winter(0), pits())
  expect strict.refused() == [a1("05-20", 0)] and strict.total == :partial(750)

  lenient = season_of(winter(0), pits(), 300)
  expect lenient.rows[2].value?.source == :default and lenient.total == :with_default(750, 0)
}

test "the snow can go in midwinter and come back, with no mark" {
  season = season_of([a1("01-05", 1000), a1("01-20", 0), a1("02-08", 1500)], pits())
  expect season.refused() == [a1("01-20", 0)] and season.total == :partial(750)
  expect season.winter_summary(2).report() == """
    from        to          stakes  mean mm  change mm  note
    2027-01-05  2027-01-05     1/1      300          -
    2027-01-20  2027-01-20     1/1        0       -300
    2027-02-08  2027-02-08     1/1      450       +450
    peak: 450 mm in the round from 2027-02-08

    stake  east m  north m  peak mm  date        note
    A1        -10        0      450  2027-02-08
    """
}

test "a millimetre of snow isn't bare ground, though its water rounds to 0" {
  expect summary_of(winter(1), none).lines()[3..] == [
    "2027-05-20  2027-05-20     0/1        -          -",
    "peak: 450 mm in the round from 2027-02-08 (PARTIAL)",
    "",
    "stake  east m  north m  peak mm  date        note",
    "A1        -10        0      450  2027-02-08  PARTIAL",
  ]

  expect summary_of(winter(1), 300).lines()[3..] == [
    "2027-05-20  2027-05-20     1/1        0       -450  mean DEFAULT, change DEFAULT",
    "peak: 450 mm in the round from 2027-02-08 (DEFAULT)",
    "",
    "stake  east m  north m  peak mm  date        note",
    "A1        -10        0      450  2027-02-08  DEFAULT",
  ]
}

test "bare ground replaces an earlier reading in its round" {
  expect summary_of([a1("01-08", 700), a1("01-09", 0)], any_default()) == """
    from        to          stakes  mean mm  change mm  note
    2027-01-08  2027-01-09     1/1        0          -
    peak: 0 mm in the round from 2027-01-08

    stake  east m  north m  peak mm  date        note
    A1        -10        0        0  2027-01-09
    """
}

test "bare ground hides no other stake's marks" {
  a2 = reading("A2", at(100), "05-20", 400)
  lines = summary_of(winter(0) + [a2], 300).lines()
  expect lines[3]
    == "2027-05-20  2027-05-20     2/2       60       -450  mean DEFAULT, change PARTIAL"
  expect lines[7] == "A1        -10        0      450  2027-02-08"
}

test "a stake that was only ever bare peaks at 0, and isn't shown as refused" {
  expect summary_of([a1("05-20", 0)], any_default())
    .ends_with("\nA1        -10        0        0  2027-05-20")
}

test "later snow in the round replaces bare ground if it got the default, but not if it was refused" {
  stakes = [a1("05-20", 0), a1(each("05-20", "05-21"), 100)]
  expect summary_of(stakes, 300).lines()[1].ends_with("1/1       30          -  mean DEFAULT")
  expect summary_of(stakes, none).lines()[1].ends_with("1/1        0          -")
}
