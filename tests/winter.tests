// The winter summary, on a line of two stakes with three pits.
import snowpack { Days, Density, Layer, Limits, Millimetres, Pit, Position, Season, Stake }
import time { Date }

fn on(day: Str) -> Date { Date.parse("2027-{day}") else panic("2027 has no {day}") }

fn reading(name: Str, east_m: i32, day: Str, depth_mm: Millimetres) -> Stake {
  Stake { name, position: Position { east_m, north_m: 0 }, date: on(day), depth_mm }
}

fn a1(day: Str, depth_mm: Millimetres) -> Stake { reading("A1", 10, day, depth_mm) }

fn a2(day: Str, depth_mm: Millimetres) -> Stake { reading("A2", 100, day, depth_mm) }

fn pit(day: Str, density: Density) -> Pit {
  Pit("P", Position { east_m: 0, north_m: 0 }, on(day), [Layer { thickness_mm: 1000, density }])
}

fn season_of(stakes: [Stake], default: Density? = none) -> Season {
  pits = [pit("01-05", 200), pit("02-08", 300), pit("04-06", 400)]
  limits = Limits { max_distance_m: 250, max_days: 3 }
  density = default else return snowpack.convert(stakes, pits, limits)
  snowpack.convert_with_default_density(stakes, pits, limits, density)
}

fn three_visits() -> List<Stake> {
  [
    a1("01-05", 800),
    a1("02-08", 1500),
    a1("04-06", 1000),
    a2("01-06", 400),
    a2("02-08", 600),
    a2("04-06", 500),
  ]
}

fn rereadings() -> List<Stake> {
  [a1("01-08", 700), a1("01-05", 900), a1("01-07", 600), a1("01-07", 500)]
}

fn rounds_of(stakes: [Stake], span: Days) -> List<Text> {
  season_of(stakes)
    .winter_summary(span).rounds
    .map(round => "{round.from} {round.to} {round.stakes_with_value}")
}

test "readings fall into the same rounds in any order" {
  expect rounds_of(each(three_visits(), three_visits().reversed()), 2)
    == ["2027-01-05 2027-01-06 2", "2027-02-08 2027-02-08 2", "2027-04-06 2027-04-06 2"]
}

test "a round's span is counted from its first reading, and includes its last day" {
  expect rounds_of(rereadings(), 2) == ["2027-01-05 2027-01-07 1", "2027-01-08 2027-01-08 1"]
  expect rounds_of(rereadings(), 0).size == 3
}

test "a span is any number of days from 0 up" {
  expect Days.of(-1) is none
  expect rounds_of(three_visits(), Int.max_value()) == ["2027-01-05 2027-04-06 2"]
}

test "a refused reading counts toward a round's dates, but gives no value" {
  expect rounds_of([a1("01-08", 700), a1("01-09", 900)], 2) == ["2027-01-08 2027-01-09 1"]
  expect rounds_of([a1("01-01", 700), a1("01-03", 800), a1("01-04", 900), a2("03-08", 700)], 2)
    == ["2027-01-01 2027-01-03 1", "2027-01-04 2027-01-04 1", "2027-03-08 2027-03-08 0"]
}

test "a stake is a name and a position, and is listed where it first appears" {
  stakes = season_of([
    a2("02-08", 600),
    reading("A1", -900, "01-05", 400),
    a1("01-05", 800),
    a2("01-05", 400),
    reading("a1", 10, "01-05", 800),
  ]).winter_summary(2).stakes

  expect stakes.map(stake => "{stake.name} {stake.position.east_m}")
    == ["A2 100", "A1 -900", "A1 10", "a1 10"]
}
