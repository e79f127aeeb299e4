// Builds the surveys that the tests convert.
import snowpack { Density, Layer, Limits, Millimetres, Pit, Position, Season, Stake }
import time { Date }

// A day of 2027, such as "01-05".
pub fn on(day: Str) -> Date { Date.parse("2027-{day}") else panic("2027 has no {day}") }

pub fn at(east_m: i32, north_m: i32 = 0) -> Position { Position { east_m, north_m } }

// A pit of one layer.
pub fn pit(name: Str, position: Position, day: Str, density: Density) -> Pit {
  Pit(name, position, on(day), [Layer { thickness_mm: 1000, density }])
}

// A pit at the origin on January 5, whose two layers come to 300 kg/m³.
pub fn layered_pit(name: Str) -> Pit {
  Pit(name, at(0), on("01-05"), [
    Layer { thickness_mm: 300, density: 180 },
    Layer { thickness_mm: 900, density: 340 },
  ])
}

pub fn reading(
  name: Str,
  position: Position,
  day: Str,
  depth_mm: Millimetres,
  take pit_name: Text? = none,
) -> Stake {
  Stake { name, position, date: on(day), depth_mm, pit_name }
}

pub const within_50_m = Limits { max_distance_m: 50, max_days: 3 }
pub const within_250_m = Limits { max_distance_m: 250, max_days: 3 }

// Converts the survey, with the default density if one is given.
pub fn season_of(
  stakes: [Stake],
  pits: [Pit],
  default: Density? = none,
  limits: Limits = within_250_m,
) -> Season {
  density = default else return snowpack.convert(stakes, pits, limits)
  snowpack.convert_with_default_density(stakes, pits, limits, density)
}

// Each row's water, or none where the reading was refused.
pub fn water_of(season: Season) -> List<Int?> { season.rows.map(row => row.value?.water_mm) }

// Runs the test both without a default and with one.
pub fn any_default() -> Density? { each(none, 300) }

// Runs the test once for each order of the pits.
pub fn in_any_order(pits: [Pit]) -> List<Pit> {
  var left = copy pits, shuffled = List<Pit>()
  while not left.is_empty() { shuffled.push(left.remove(each(0..left.size))) }
  shuffled
}
