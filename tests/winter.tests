// The winter summary, on a line of two stakes with three pits.
import snowpack { Days, Density, Figure, Marks, Millimetres, Season, Stake, WinterSummary }
import ./helpers { at, pit, reading, season_of }

fn a1(day: Str, depth_mm: Millimetres) -> Stake { reading("A1", at(10), day, depth_mm) }

fn a2(day: Str, depth_mm: Millimetres) -> Stake { reading("A2", at(100), day, depth_mm) }

// The season of these readings, with a pit in January, in February and in April.
fn winter_of(stakes: [Stake], default: Density? = none) -> Season {
  pits = [
    pit("P", at(0), "01-05", 200),
    pit("P", at(0), "02-08", 300),
    pit("P", at(0), "04-06", 400),
  ]
  season_of(stakes, pits, default)
}

fn three_visits() -> List<Stake> {
  [
    a1("01-05", 800),
    a1("02-08", 1500),
    a1("04-06", 1000),
    a2("01-06", 400),
    a2("02-08", 600),
    a2("04-06", 500),
  ]
}

fn rereadings() -> List<Stake> {
  [a1("01-08", 700), a1("01-05", 900), a1("01-07", 600), a1("01-07", 500)]
}

fn rounds_of(stakes: [Stake], span: Days) -> List<Text> {
  winter_of(stakes)
    .winter_summary(span).rounds
    .map(round => "{round.from} {round.to} {round.stakes_with_value}")
}

test "readings fall into the same rounds in any order" {
  expect rounds_of(each(three_visits(), three_visits().reversed()), 2)
    == ["2027-01-05 2027-01-06 2", "2027-02-08 2027-02-08 2", "2027-04-06 2027-04-06 2"]
}

test "a round's span is counted from its first reading, and includes its last day" {
  expect rounds_of(rereadings(), 2) == ["2027-01-05 2027-01-07 1", "2027-01-08 2027-01-08 1"]
  expect rounds_of(rereadings(), 0).size == 3
}

test "a span is any number of days from 0 up" {
  expect Days.of(-1) is none
  expect rounds_of(three_visits(), Int.max_value()) == ["2027-01-05 2027-04-06 2"]
}

test "a refused reading counts toward a round's dates, but gives no value" {
  expect rounds_of([a1("01-08", 700), a1("01-09", 900)], 2) == ["2027-01-08 2027-01-09 1"]
  expect rounds_of([a1("01-01", 700), a1("01-03", 800), a1("01-04", 900), a2("03-08", 700)], 2)
    == ["2027-01-01 2027-01-03 1", "2027-01-04 2027-01-04 1", "2027-03-08 2027-03-08 0"]
}

test "a stake is a name and a position, and is listed where it first appears" {
  stakes = winter_of([
    a2("02-08", 600),
    reading("A1", at(-900), "01-05", 400),
    a1("01-05", 800),
    a2("01-05", 400),
    reading("a1", at(10), "01-05", 800),
  ]).winter_summary(2).stakes

  expect stakes.map(stake => "{stake.name} {stake.position.east_m}")
    == ["A2 100", "A1 -900", "A1 10", "a1 10"]
}

fn marked(figure: Str, marks: Marks) -> Text {
  partial = if marks.is_partial { " PARTIAL" } else { "" }
  default = if marks.has_default { " DEFAULT" } else { "" }
  "{figure}{partial}{default}"
}

fn spelled(figure: Figure?) -> Text { figure.map(it => marked("{it.mm}", it.marks)) else "none" }

fn means(summary: WinterSummary) -> List<Text> { summary.rounds.map(round => spelled(round.mean)) }

fn changes(summary: WinterSummary) -> List<Text> {
  summary.rounds.map(round => spelled(round.change))
}

test "each round has a mean, and each but the first a change" {
  summary = winter_of(each(three_visits(), three_visits().reversed())).winter_summary(2)
  expect means(summary) == ["120", "315", "300"]
  expect changes(summary) == ["none", "195", "-15"]
}

fn missing_a2_in_february() -> List<Stake> {
  three_visits().filter(stake => stake != a2("02-08", 600))
}

test "a missed stake is left out of the changes, and marks them and its round's mean" {
  season = winter_of(missing_a2_in_february())
  summary = season.winter_summary(2)
  expect summary.rounds.map(round => round.stakes_with_value) == [2, 1, 2]
  expect means(summary) == ["120", "450 PARTIAL", "300"]
  expect changes(summary) == ["none", "290 PARTIAL", "-50 PARTIAL"]
  expect season.total == :complete(1290)
}

// No pit qualifies in March.
fn with_march() -> List<Stake> { three_visits() + [a1("03-08", 1800), a2("03-08", 700)] }

test "a round with no values has no figures, and the next has no change" {
  summary = winter_of(with_march()).winter_summary(2)
  expect summary.rounds[2].stakes_with_value == 0
  expect means(summary) == ["120", "315", "none", "300"]
  expect changes(summary) == ["none", "195", "none", "none"]
}

test "a default marks its round's mean, and the changes on both sides" {
  summary = winter_of(with_march(), 100).winter_summary(2)
  expect means(summary) == ["120", "315", "125 DEFAULT", "300"]
  expect changes(summary) == ["none", "195", "-190 DEFAULT", "175 DEFAULT"]
}

test "a default that a change leaves out doesn't mark it" {
  far = reading("far", at(900), "02-08", 1000)
  summary = winter_of([a1("01-05", 800), a1("02-08", 1500), far], 100).winter_summary(2)
  expect means(summary) == ["160 PARTIAL", "275 DEFAULT"]
  expect changes(summary) == ["none", "290 PARTIAL"]
}

test "a stake's latest reading in a round counts, and of two on one date, the later in the list" {
  season = winter_of(rereadings())
  expect season.total == :complete(540)
  expect means(season.winter_summary(2)) == ["100", "140"]
  expect changes(season.winter_summary(2)) == ["none", "40"]
  expect means(season.winter_summary(0)) == ["180", "100", "140"]
  expect changes(season.winter_summary(0)) == ["none", "-80", "40"]
}

test "two unnamed readings in one metre are one stake, though the total counts both" {
  pits = [pit("P", at(0), "01-05", 300)]
  deep = reading("", at(-10), "01-05", 1200)
  shallow = reading("", at(-10), "01-05", 400)
  (stakes, stake_count, mean) = each(
    ([deep, shallow], 1, "120"),
    ([shallow, deep], 1, "360"),
    ([deep, Stake { ..shallow, position: at(-9) }], 2, "240"),
  )

  season = season_of(stakes, pits)
  summary = season.winter_summary(2)
  expect season.total == :complete(480) and means(summary) == [mean]
  expect summary.stakes.size == stake_count and summary.rounds[0].stakes_with_value == stake_count
}

test "a later reading replaces a measured one if it got the default, but not if it was refused" {
  stakes = [a1("01-08", 700), a1("01-09", 900)]
  expect means(winter_of(stakes).winter_summary(2)) == ["140"]
  expect means(winter_of(stakes, 100).winter_summary(2)) == ["90 DEFAULT"]
}

fn one_small_bump() -> List<Stake> {
  ["01-05", "01-06", "01-07", "01-08"].flat_map(day => [
    a1(day, if day == "01-06" { 505 } else { 500 }),
    a2(day, 500),
  ])
}

test "half a millimetre rounds up in a mean, and away from zero in a change" {
  summary = winter_of(one_small_bump()).winter_summary(0)
  expect means(summary) == ["100", "101", "100", "100"]
  expect changes(summary) == ["none", "1", "-1", "0"]
}

test "the deepest snow can fall and melt" {
  stakes = [("03-01", 0), ("03-02", 0xffff_ffff), ("03-03", 0)].flat_map(((day, depth_mm)) => [
    a1(day, depth_mm),
    a2(day, depth_mm),
  ])

  summary = winter_of(stakes, 1000).winter_summary(0)
  expect means(summary) == ["0", "4294967295 DEFAULT", "0"]
  expect changes(summary) == ["none", "4294967295 DEFAULT", "-4294967295 DEFAULT"]
}

// The winter's peak, and then each stake's.
fn peaks(summary: WinterSummary) -> List<Text> {
  ([summary.peak] + summary.stakes.map(stake => stake.peak)).map(
    peak => peak.map(it => marked("{it.mm} {it.date}", it.marks)) else "none"
  )
}

test "the winter and each stake have a peak" {
  expect peaks(winter_of(three_visits()).winter_summary(2))
    == ["315 2027-02-08", "450 2027-02-08", "200 2027-04-06"]
}

test "a missed reading marks the winter's peak and that stake's, and no other" {
  expect peaks(winter_of(missing_a2_in_february()).winter_summary(2))
    == ["450 2027-02-08 PARTIAL", "450 2027-02-08", "200 2027-04-06 PARTIAL"]
}

test "a refusal or a default marks a peak, even one in another round" {
  (season, mark) =
    each((winter_of(with_march()), "PARTIAL"), (winter_of(with_march(), 100), "DEFAULT"))
  expect peaks(season.winter_summary(2))
    == ["315 2027-02-08 {mark}", "450 2027-02-08 {mark}", "200 2027-04-06 {mark}"]
}

test "a reading that was replaced can't be a peak, or mark one" {
  expect peaks(winter_of(rereadings()).winter_summary(2)) == ["140 2027-01-08", "140 2027-01-08"]
  expect peaks(winter_of(rereadings()).winter_summary(0)) == ["180 2027-01-05", "180 2027-01-05"]
  expect peaks(winter_of([a1("01-08", 700), a1("01-09", 900)]).winter_summary(2))
    == ["140 2027-01-08", "140 2027-01-08"]

  // The winter's peak has its round's first date, and the stake's has its reading's.
  expect peaks(winter_of([a1("01-01", 900), a1("01-02", 700)], 1000).winter_summary(2))
    == ["140 2027-01-01", "140 2027-01-02"]
}

test "the earliest of equal peaks wins" {
  expect peaks(winter_of(one_small_bump()).winter_summary(0))
    == ["101 2027-01-06", "101 2027-01-06", "100 2027-01-05"]

  // The second mean is higher, but only before it's rounded.
  stakes = [a1("01-05", 505), a2("01-05", 500), a1("01-06", 505), a2("01-06", 505)]
  expect peaks(winter_of(stakes).winter_summary(0))[0] == "101 2027-01-05"
}

test "bare ground peaks at 0, but refused readings have no peak" {
  expect peaks(winter_of([a1("01-05", 0)]).winter_summary(2)) == ["0 2027-01-05", "0 2027-01-05"]
  expect peaks(winter_of([a1("03-08", 800)]).winter_summary(2)) == ["none", "none"]
}

test "the text has the rounds, the peak and the stakes" {
  rounds = """
    from        to          stakes  mean mm  change mm  note
    2027-01-05  2027-01-06     2/2      120          -
    2027-02-08  2027-02-08     2/2      315       +195
    2027-04-06  2027-04-06     2/2      300        -15
    peak: 315 mm in the round from 2027-02-08

    stake  east m  north m  peak mm  date        note
    """

  first = "A1         10        0      450  2027-02-08"
  second = "A2        100        0      200  2027-04-06"
  expect winter_of(three_visits()).winter_summary(2).report() == "{rounds}\n{first}\n{second}"
  expect winter_of(three_visits().reversed()).winter_summary(2).report()
    == "{rounds}\n{second}\n{first}"
}

test "the text says which figures are partial" {
  expect winter_of(missing_a2_in_february()).winter_summary(2).report() == """
    from        to          stakes  mean mm  change mm  note
    2027-01-05  2027-01-06     2/2      120          -
    2027-02-08  2027-02-08     1/2      450       +290  mean PARTIAL, change PARTIAL
    2027-04-06  2027-04-06     2/2      300        -50  change PARTIAL
    peak: 450 mm in the round from 2027-02-08 (PARTIAL)

    stake  east m  north m  peak mm  date        note
    A1         10        0      450  2027-02-08
    A2        100        0      200  2027-04-06  PARTIAL
    """
}

test "a missed stake can set the winter's peak, which is then marked, but makes no change" {
  stakes = [
    reading("A1", at(-10), "01-05", 1000),
    a2("01-05", 200),
    reading("A1", at(-10), "01-08", 1000),
  ]

  season = winter_of(stakes)
  expect season.total == :complete(440)
  expect season.winter_summary(2).report() == """
    from        to          stakes  mean mm  change mm  note
    2027-01-05  2027-01-05     2/2      120          -
    2027-01-08  2027-01-08     1/2      200          0  mean PARTIAL, change PARTIAL
    peak: 200 mm in the round from 2027-01-08 (PARTIAL)

    stake  east m  north m  peak mm  date        note
    A1        -10        0      200  2027-01-05
    A2        100        0       40  2027-01-05  PARTIAL
    """
}

test "the text shows a refused round with no figures and no note, and a defaulted one with both" {
  expect winter_of(with_march()).winter_summary(2).report().lines()[3..6] == [
    "2027-03-08  2027-03-08     0/2        -          -",
    "2027-04-06  2027-04-06     2/2      300          -",
    "peak: 315 mm in the round from 2027-02-08 (PARTIAL)",
  ]

  expect winter_of(with_march(), 100).winter_summary(2).report().lines()[3..6] == [
    "2027-03-08  2027-03-08     2/2      125       -190  mean DEFAULT, change DEFAULT",
    "2027-04-06  2027-04-06     2/2      300       +175  change DEFAULT",
    "peak: 315 mm in the round from 2027-02-08 (DEFAULT)",
  ]
}

test "the text gives a figure both marks" {
  expect winter_of(three_visits() + [a1("03-08", 1800)], 300).winter_summary(2).report() == """
    from        to          stakes  mean mm  change mm  note
    2027-01-05  2027-01-06     2/2      120          -
    2027-02-08  2027-02-08     2/2      315       +195
    2027-03-08  2027-03-08     1/2      540        +90  mean PARTIAL DEFAULT, change PARTIAL DEFAULT
    2027-04-06  2027-04-06     2/2      300       -140  change PARTIAL DEFAULT
    peak: 540 mm in the round from 2027-03-08 (PARTIAL DEFAULT)

    stake  east m  north m  peak mm  date        note
    A1         10        0      540  2027-03-08  DEFAULT
    A2        100        0      200  2027-04-06  PARTIAL
    """
}

test "a change is shown with its sign unless it's 0" {
  lines = winter_of(one_small_bump()).winter_summary(0).report().lines()
  expect lines[1..5].map(line => line.words().list()[4..].join(" ")) == ["-", "+1", "-1", "0"]

  // A loss of a third of a millimetre is no loss.
  stakes = [
    a1("01-05", 505),
    a2("01-05", 500),
    reading("A3", at(0), "01-05", 500),
    a1("01-06", 500),
    a2("01-06", 500),
    reading("A3", at(0), "01-06", 500),
  ]

  expect winter_of(stakes).winter_summary(0).report().lines()[2].ends_with(" 0")
}

test "a stake whose readings were all refused still has a line" {
  stakes = [a1("01-05", 800), reading("A1", at(-900), "01-05", 400)]
  expect winter_of(stakes).winter_summary(2).report() == """
    from        to          stakes  mean mm  change mm  note
    2027-01-05  2027-01-05     1/2      160          -  mean PARTIAL
    peak: 160 mm in the round from 2027-01-05 (PARTIAL)

    stake  east m  north m  peak mm  date        note
    A1         10        0      160  2027-01-05
    A1       -900        0        -  -           REFUSED
    """
}

test "a season with no readings has headings and no peak" {
  expect winter_of([]).winter_summary(2).report() == """
    from  to  stakes  mean mm  change mm  note
    peak: none

    stake  east m  north m  peak mm  date  note
    """
}

test "long names are cut in the text, but are kept and told apart in the data" {
  long = "é".repeat(60)
  names: List<Text> = [long, "{long}1", "{long}2"]
  summary = winter_of(names.map(name => reading(name, at(10), "01-05", 800))).winter_summary(2)
  cut = "é".repeat(59) + "…"
  expect summary.stakes.map(stake => stake.name) == names
  expect summary.report().lines()[5..].map(line => "{line}")
    == [long, cut, cut].map(name => "{name}      10        0      160  2027-01-05")
}
