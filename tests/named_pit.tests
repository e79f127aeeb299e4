// Readings that name their pit, on a line from a meadow into a forest.
import snowpack { Density, Pit, Row, Season, Stake, WinterSummary }
import ./helpers { any_default, at, in_any_order, on, pit, reading, season_of, water_of }

fn meadow() -> Pit { pit("meadow", at(0), "01-05", 340) }

fn forest() -> Pit { pit("forest", at(200), "01-05", 260) }

fn f1(take pit_name: Text?) -> Stake { reading("F1", at(60), "01-05", 1200, pit_name) }

fn m1() -> Stake { reading("M1", at(10), "01-05", 1000) }

fn described(row: Row) -> Text {
  value = row.value else return "refused"
  match value.source {
    :pit(used) => "{value.water_mm} from {used.name} of {used.date}"
    :default => "{value.water_mm} by default"
  }
}

// What F1 gets if it names the forest.
fn forest_water(pits: [Pit], default: Density?) -> Text {
  described(season_of([f1("forest")], pits, default).rows[0])
}

test "a reading gets the pit that it names, though another is nearer" {
  expect season_of([f1("forest"), m1()], [meadow(), forest()], any_default()).report() == """
    stake  date        depth mm  kg/m³  water mm  source
    F1     2027-01-05      1200    260       312  pit forest of 2027-01-05
    M1     2027-01-05      1000    340       340  pit meadow of 2027-01-05
    season total: 652 mm
    """
}

test "a reading that names no pit gets the nearest" {
  season = season_of([f1(none), m1()], [meadow(), forest()], any_default())
  expect described(season.rows[0]) == "408 from meadow of 2027-01-05"
  expect season.total == :complete(748)
}

test "the named pit wins though another is both nearer and closer in date" {
  expect forest_water([meadow(), pit("forest", at(200), "01-07", 260)], any_default())
    == "312 from forest of 2027-01-07"
}

test "of the pits that share the name, the closest in date is used, however they're listed" {
  var pits = in_any_order([
    meadow(),
    pit("forest", at(200), "01-03", 250),
    pit("forest", at(200), "01-04", 260),
    pit("forest", at(200), "01-06", 280),
  ])

  expect forest_water(pits, none) == "312 from forest of 2027-01-04"

  pits.insert(each(0..=4), pit("forest", at(150), "01-08", 270))
  expect forest_water(pits, none) == "312 from forest of 2027-01-04"
}

test "a name that no pit has changes no value, and stays in its row" {
  name: Text = each("Forest", "forest ", "fores", "")
  season = season_of([f1(name), m1()], [meadow(), forest()], any_default())
  expect described(season.rows[0]) == "408 from meadow of 2027-01-05"
  expect season.rows[0].stake.pit_name == name
  expect season.total == :complete(748)
}

test "a named pit counts up to each limit" {
  (east_m, day) = each((310, "01-05"), (200, "01-02"), (200, "01-08"))
  expect forest_water([meadow(), pit("forest", at(i32(east_m)), day, 260)], any_default())
    == "312 from forest of 2027-{day}"
}

test "a named pit that's outside a limit is never used" {
  (east_m, day) = each((311, "01-05"), (200, "01-01"), (200, "01-09"))
  outside = pit("forest", at(i32(east_m)), day, 260)
  expect forest_water([meadow(), outside], any_default()) == "408 from meadow of 2027-01-05"
  expect forest_water([outside], none) == "refused"
  expect forest_water([outside], 300) == "360 by default"
}

test "a nearer pit of the name that's too old doesn't hide one that qualifies" {
  expect forest_water([pit("forest", at(60), "01-01", 200), meadow(), forest()], any_default())
    == "312 from forest of 2027-01-05"
}

test "a pit with an empty name is preferred only by a reading that gives that name" {
  season = season_of([f1(""), f1(none)], [meadow(), pit("", at(200), "01-05", 260)])
  expect water_of(season) == [312, 408]
}

// The last cell of each stake's line.
fn sources_in(season: Season) -> List<Text> {
  season.report().lines()[1..=season.rows.size].map(line => line.words().list()[5..].join(" "))
}

test "a misspelt name shows in the report, on its own line only" {
  expect season_of([f1("Forest"), m1()], [meadow(), forest()], any_default()).report() == """
    stake  date        depth mm  kg/m³  water mm  source
    F1     2027-01-05      1200    340       408  pit meadow of 2027-01-05 (not the named pit)
    M1     2027-01-05      1000    340       340  pit meadow of 2027-01-05
    season total: 748 mm
    """
}

test "naming the pit that would be used anyway changes nothing in the report" {
  pits = [meadow(), forest()]
  season = season_of([f1("meadow"), m1()], pits)
  expect sources_in(season)[0] == "pit meadow of 2027-01-05" and season.total == :complete(748)
  expect season.report() == season_of([f1(none), m1()], pits).report()
}

test "the report shows when the named pit was outside a limit" {
  outside = each(pit("forest", at(311), "01-05", 260), pit("forest", at(200), "01-09", 260))
  expect sources_in(season_of([f1("forest")], [meadow(), outside], any_default()))
    == ["pit meadow of 2027-01-05 (not the named pit)"]
}

test "a reading that got no pit at all has no note about its name" {
  r1 = reading("R1", at(900), "01-05", 1000, "ridge")
  stakes = [f1("forest"), m1(), r1]

  strict = season_of(stakes, [meadow(), forest()])
  expect sources_in(strict)[2] == "REFUSED: no qualifying pit" and strict.total == :partial(652)
  expect strict.refused() == [r1]

  lenient = season_of(stakes, [meadow(), forest()], 300)
  expect described(lenient.rows[2]) == "300 by default" and sources_in(lenient)[2] == "DEFAULT"
  expect lenient.total == :with_default(952, 300) and lenient.rows[2].stake == r1
}

test "names that the report shows alike are still told apart" {
  long = "é".repeat(60)
  (start, endings, shown) =
    each((long, ["1", "2", "3"], "é".repeat(59) + "…"), ("P", ["\n", "\r", "\t"], "P\u{fffd}"))

  names = endings.map(ending => "{start}{ending}")
  pits = [pit(names[0], at(0), "01-05", 340), pit(names[1], at(200), "01-05", 260)]
  season = season_of([f1(names[1]), f1(names[2])], pits)
  expect water_of(season) == [312, 408]
  expect season.rows.map(row => row.stake.pit_name) == [names[1], names[2]]
  expect sources_in(season)
    == ["pit {shown} of 2027-01-05", "pit {shown} of 2027-01-05 (not the named pit)"]
}

// The meadow is dug again in February, when neither reading names a pit.
fn winter_with(take pit_name: Text?) -> WinterSummary {
  stakes = [
    f1(pit_name),
    m1(),
    Stake { ..f1(none), date: on("02-08"), depth_mm: 1500 },
    Stake { ..m1(), date: on("02-08"), depth_mm: 1300 },
  ]

  season_of(stakes, [meadow(), forest(), pit("meadow", at(0), "02-08", 380)]).winter_summary(2)
}

test "a stake that names a pit on one visit is still one stake in the winter summary" {
  expect winter_with("forest").report() == """
    from        to          stakes  mean mm  change mm  note
    2027-01-05  2027-01-05     2/2      326          -
    2027-02-08  2027-02-08     2/2      532       +206
    peak: 532 mm in the round from 2027-02-08

    stake  east m  north m  peak mm  date        note
    F1         60        0      570  2027-02-08
    M1         10        0      494  2027-02-08
    """
}

test "a misspelt name brings no mark in the winter summary" {
  expect winter_with("Forest") == winter_with(none)
}

test "a name isn't carried over to the stake's next reading, and the change of pit has no mark" {
  season = season_of([f1("forest"), Stake { ..f1(none), date: on("01-06") }], [meadow(), forest()])
  expect water_of(season) == [312, 408]
  expect season.winter_summary(0).report() == """
    from        to          stakes  mean mm  change mm  note
    2027-01-05  2027-01-05     1/1      312          -
    2027-01-06  2027-01-06     1/1      408        +96
    peak: 408 mm in the round from 2027-01-06

    stake  east m  north m  peak mm  date        note
    F1         60        0      408  2027-01-06
    """
}
