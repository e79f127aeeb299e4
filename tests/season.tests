// A season's rows and its total, with and without a default density.
import snowpack { Pit, PitUsed, Row, Source, Stake, Value }
import ./helpers { at, layered_pit, on, pit, reading, season_of, water_of, within_50_m }

test "each stake gets its water from its own pit" {
  pits = [pit("P", at(0), "01-10", 300), pit("P", at(100), "01-11", 400)]
  stakes = [reading("S", at(90), "01-10", 500), reading("S", at(10), "01-10", 1000)]
  season = season_of(stakes, pits, limits: within_50_m)
  source: Source = :pit(PitUsed { index: 1, name: "P", date: on("01-11") })
  expect season.rows[0]
    == Row { stake: stakes[0], value: Value { water_mm: 200, density: 400, source } }
  expect water_of(season) == [200, 300]
  expect season.total == :complete(500) and season.refused().is_empty()
}

test "a stake with no qualifying pit is reported, even on bare ground" {
  far = reading("S", at(51), "01-10", each(0, 800))
  late = reading("S", at(0), "01-14", 1000)
  near = reading("S", at(0), "01-10", 1000)
  season = season_of([far, near, late], [pit("P", at(0), "01-10", 300)], limits: within_50_m)
  expect water_of(season) == [none, 300, none]
  expect season.refused() == [far, late] and season.total == :partial(300)
}

test "the total adds the rounded values, and counts a repeated stake each time" {
  stake = reading("S", at(0), "01-10", 5)  // It holds 1.5 mm.
  expect season_of([stake, stake], [pit("P", at(0), "01-10", 300)], limits: within_50_m).total
    == :complete(4)
}

test "a survey may have no stakes, or no pits" {
  expect season_of([], [], limits: within_50_m).total == :complete(0)
  expect season_of([reading("S", at(0), "01-10", 1000)], [], limits: within_50_m).total
    == :partial(0)
}

test "the default fills in only where no pit qualifies, and is flagged there" {
  stakes = [reading("S", at(50), "01-10", 1000), reading("S", at(51), "01-10", 1002)]
  pits = [pit("P", at(0), "01-10", 300)]
  season = season_of(stakes, pits, 250, within_50_m)
  expect season.rows[0] == season_of(stakes, pits, limits: within_50_m).rows[0]
  expect season.rows[1].value == Value { water_mm: 251, density: 250, source: :default }
  expect season.total == :with_default(551, 251) and season.refused().is_empty()
}

test "a pit that happens to have the default's density isn't flagged" {
  pits = [pit("P", at(0), "01-10", 250)]
  season = season_of([reading("S", at(0), "01-10", 1000)], pits, 250, within_50_m)
  expect season.rows[0].value?.source is some(:pit(_))
}

// A1 is within reach of the meadow, and A2 isn't.
fn a1() -> Stake { reading("A1", at(30, 40), "01-05", 1215) }

fn a2() -> Stake { reading("A2", at(900), "01-05", 980) }

fn meadow() -> Pit { layered_pit("meadow") }

test "the total says how much of it rests on the default" {
  season = season_of([a1(), a2()], [meadow()], 250)
  expect water_of(season) == [365, 245] and season.total == :with_default(610, 245)
  expect season.report()
    .ends_with("\nseason total: 610 mm (DEFAULT: 245 mm of it rests on the default density)")
  expect season_of([a1(), a2()], [], 300).total == :with_default(659, 659)
}

test "a default that no stake needs leaves the total complete" {
  season = season_of([a1()], [meadow()], 250)
  expect season.total == :complete(365) and season.report().ends_with("\nseason total: 365 mm")
  expect season_of([], [], 250).total == :complete(0)
}

test "a default that's worth 0 mm still marks the total" {
  season = season_of([a1(), Stake { ..a2(), depth_mm: 1 }], [meadow()], 250)
  expect season.report()
    .ends_with("\nseason total: 365 mm (DEFAULT: 0 mm of it rests on the default density)")
}
