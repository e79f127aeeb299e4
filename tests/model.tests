// Compares the package, as its users see it, with a plain version that shares none of its code.
import snowpack { Density, Layer, Limits, Position, Row, Stake }
import time { Date }
import ./helpers { season_of }

// The world is small, so that ties and pits that are exactly at a limit are common.
type Small = Int where 0 <= it <= 5

// Few names, so that pits often share one, and a reading's often fits no pit.
table Label | word: Str {
  lower     | "p"
  upper     | "P"
  longer    | "PP"
  blank     | ""
}

data Spot { east: Small, north: Small, day: Small }
data Reading { spot: Spot, depth: u16, wanted: Label? }
data Slab { thickness: u8, density: Density }
data Dig { label: Label, spot: Spot, top: Slab, below: List<Slab> }
data Reach { distance: Small, days: Small }

// A row's pit, if it has one, then its density and its water.
type Answer = (Int?, Int, Int)

fn rounded(numerator: Int, denominator: Int) -> Int {
  numerator / denominator + if numerator % denominator * 2 >= denominator { 1 } else { 0 }
}

fn model(reading: Reading, digs: [Dig], reach: Reach, default: Density?) -> Answer? {
  var candidates = List<(F64, Int, Bool, Int)>()
  for index, dig in digs {
    east = F64(dig.spot.east - reading.spot.east)
    north = F64(dig.spot.north - reading.spot.north)
    distance = (east * east + north * north).sqrt()
    days = (dig.spot.day - reading.spot.day).abs()
    if distance <= F64(reach.distance) and days <= reach.days {
      is_after = dig.spot.day > reading.spot.day
      candidates.push((distance, days, is_after, index))
    }
  }

  named = candidates.filter(each => reading.wanted == digs[each.3].label)
  if not named.is_empty() { candidates = named }

  nearest = candidates.min_by(each => each) else {
    density = try default
    return (none, density, rounded(density * reading.depth, 1000))
  }

  label = digs[nearest.3].label
  site = if label == :blank {
    [nearest]
  } else {
    candidates.filter(each => digs[each.3].label == label)
  }

  best = site.min_by(((distance, days, is_after, index)) => (days, distance, is_after, -index))
    else panic("the nearest pit is of its own site")

  // Each millimetre of the pit is listed, so that a plain mean is the weighted one.
  dig = digs[best.3]
  millimetres = (dig.below + [dig.top]).flat_map(
    slab => List.filled(Int(slab.thickness) + 1, Int(slab.density))
  )
  density = rounded(millimetres.sum(), millimetres.size)
  (best.3, density, rounded(density * reading.depth, 1000))
}

// The water of each answer that has no pit.
fn guesses_in(answers: [Answer?]) -> List<Int> {
  answers.filter_map(answer => answer).filter(answer => answer.0 is none).map(answer => answer.2)
}

fn position_of(spot: Spot) -> Position {
  Position { east_m: i32(spot.east - 2), north_m: i32(spot.north - 2) }
}

fn date_of(spot: Spot) -> Date {
  Date { year: 2026, month: 12, day: 29 }.plus_days(spot.day) else panic("that's a date")
}

fn pit_of(dig: Dig) -> snowpack.Pit {
  layers = ([dig.top] + dig.below).map(slab => Layer {
    thickness_mm: Int(slab.thickness) + 1,
    density: slab.density,
  })

  snowpack.Pit(dig.label.word, position_of(dig.spot), date_of(dig.spot), layers)
}

fn stake_of(reading: Reading) -> Stake {
  Stake {
    name: "S",
    position: position_of(reading.spot),
    date: date_of(reading.spot),
    depth_mm: reading.depth,
    pit_name: reading.wanted?.word,
  }
}

fn answer_in(row: Row) -> Answer? {
  value = try row.value
  match value.source {
    :pit(used) => (used.index, value.density, value.water_mm)
    :default => (none, value.density, value.water_mm)
  }
}

fn converted(readings: [Reading], digs: [Dig], reach: Reach, default: Density?) -> snowpack.Season {
  limits = Limits { max_distance_m: u32(reach.distance), max_days: u32(reach.days) }
  season_of(readings.map(stake_of), digs.map(pit_of), default, limits)
}

test "a season agrees with the plain version" (
  readings: List<Reading>,
  digs: List<Dig>,
  reach: Reach,
  default: Density?,
) {
  season = converted(readings, digs, reach, default)
  expected = readings.map(reading => model(reading, digs, reach, default))
  expect season.rows.map(row => row.stake) == readings.map(stake_of)
  expect season.rows.map(answer_in) == expected

  refused = readings.filter(reading => model(reading, digs, reach, default) is none)
  expect season.refused() == refused.map(stake_of)

  total = i128(expected.filter_map(answer => answer).sum(answer => answer.2))
  guesses = guesses_in(expected)
  expect season.total
    == if not guesses.is_empty() {
      :with_default(total, i128(guesses.sum()))
    } else if refused.is_empty() {
      :complete(total)
    } else {
      :partial(total)
    }
}

// What the report should say about a reading, with one space between columns.
fn line_for(reading: Reading, answer: Answer?, digs: [Dig]) -> Text {
  start = "S {date_of(reading.spot)} {reading.depth}"
  (pit, density, water) = answer else return "{start} - - REFUSED: no qualifying pit"
  index = pit else return "{start} {density} {water} DEFAULT"
  dig = digs[index]
  note = if reading.wanted is none or reading.wanted == dig.label {
    ""
  } else {
    " (not the named pit)"
  }

  pit_name = if dig.label == :blank { "" } else { " {dig.label.word}" }
  "{start} {density} {water} pit{pit_name} of {date_of(dig.spot)}{note}"
}

test "the report's text agrees with the plain version" (
  readings: List<Reading>,
  digs: List<Dig>,
  reach: Reach,
  default: Density?,
) {
  var expected: List<Text> = ["stake date depth mm kg/m³ water mm source"]
  var total = 0, note = ""
  for reading in readings {
    answer = model(reading, digs, reach, default)
    expected.push(line_for(reading, answer, digs))
    if answer is some((_, _, water)) {
      total += water
    } else {
      note = " (PARTIAL: refused stakes are left out)"
    }
  }

  guesses = guesses_in(readings.map(reading => model(reading, digs, reach, default)))
  if not guesses.is_empty() {
    note = " (DEFAULT: {guesses.sum()} mm of it rests on the default density)"
  }

  expected.push("season total: {total} mm{note}")
  report = converted(readings, digs, reach, default).report()
  expect report.lines().map(line => line.words().list().join(" ")) == expected
}
