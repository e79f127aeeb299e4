// Which pits qualify for a reading, and which wins between sites. The choice within a site is in
// sites.tests, and a reading that names its pit is in named_pit.tests.
import snowpack { Density, Layer, Limits, Pit, Position, Stake }
import time { Date }
import ./helpers { at, pit, reading, season_of, within_250_m, within_50_m }

// Returns the index of the pit that's used for 1000 mm of snow, by default at the origin on
// January 10. That much snow has as many millimetres of water as its pit has kg/m³.
fn choice_among(
  pits: [Pit],
  limits: Limits = within_50_m,
  stake: Stake = reading("S", at(0), "01-10", 1000),
) -> Size? {
  value = try season_of([stake], pits, limits: limits).rows[0].value
  :pit(used) = value.source else panic("no default was asked for")
  expect value.water_mm == pits[used.index].density
  used.index
}

test "a pit counts up to the distance limit, in a straight line" {
  sign: i32 = each(-1, 1)
  expect choice_among([pit("P", at(30 * sign, 40), "01-10", 300)]) == 0
  expect choice_among([pit("P", at(0, 50 * sign), "01-10", 300)]) == 0
  expect choice_among([pit("P", at(1, 50 * sign), "01-10", 300)]) is none  // It's 50.01 m away.
}

test "a pit counts up to the day limit, before or after the stake" {
  expect choice_among([pit("P", at(0), each("01-07", "01-13"), 300)]) == 0
  expect choice_among([pit("P", at(0), each("01-06", "01-14"), 300)]) is none
}

test "one pit has to meet both limits" {
  near_but_old = pit("P", at(1), "01-01", 300)
  fresh_but_far = pit("P", at(51), "01-10", 300)
  expect choice_among([near_but_old, fresh_but_far]) is none
  expect choice_among([near_but_old, fresh_but_far, pit("P", at(50), "01-13", 300)]) == 2
}

// The choice for a reading and a single pit, on dates of any year.
fn choice_across(from: (Position, Date), to: (Position, Date), limits: Limits) -> Size? {
  stake = Stake { name: "S", position: from.0, date: from.1, depth_mm: 1000 }
  choice_among([Pit("P", to.0, to.1, [Layer { thickness_mm: 1000, density: 300 }])], limits, stake)
}

test "days are counted across a new year and a leap day" {
  (first, last, is_within) = each(
    ("2026-12-30", "2027-01-02", true),
    ("2027-02-27", "2027-03-02", true),
    ("2028-02-27", "2028-03-02", false),
    ("2026-01-10", "2027-01-10", false),
  )

  read_on = Date.parse(first) else panic("that's a date")
  dug_on = Date.parse(last) else panic("that's a date")
  expect (choice_across((at(0), read_on), (at(0), dug_on), within_50_m) is not none) == is_within
}

test "the ends of the grid and of the calendar don't overflow" {
  widest = Limits { max_distance_m: u32.max_value(), max_days: u32.max_value() }
  (low, high) = (i32.min_value(), i32.max_value())
  start = (at(low, low), Date { year: 0, month: 1, day: 1 })
  last_day = Date { year: 9999, month: 12, day: 31 }
  expect choice_across(start, (at(high, low), last_day), widest) == 0
  expect choice_across(start, (at(high, high), last_day), widest) is none
}

// A pit that's a site of its own.
fn lone_pit(position: Position, day: Str, density: Density = 300) -> Pit {
  pit("", position, day, density)
}

test "between sites, the nearest pit wins, then the closest in date, the earlier and the first" {
  expect choice_among([lone_pit(at(20), "01-10"), lone_pit(at(10), "01-13")]) == 1
  expect choice_among([lone_pit(at(10), "01-08"), lone_pit(at(0, 10), "01-11")]) == 1
  expect choice_among([lone_pit(at(10), "01-11"), lone_pit(at(0, 10), "01-09")]) == 1
  expect choice_among([lone_pit(at(10), "01-11"), lone_pit(at(0, 10), "01-11")]) == 0
}

test "the pit from the day before wins a tie with the day after, and only a tie" {
  (position, day, winner) = each((at(0), "01-09", 0), (at(0), "01-08", 1), (at(1), "01-09", 1))
  before = lone_pit(position, day, 200)
  after = lone_pit(at(0), "01-11", 400)
  expect choice_among([before, after]) == winner and choice_among([after, before]) == 1 - winner
}

test "the list's order decides between pits that are equally near and have the same date" {
  east = lone_pit(at(100), "01-10", 200)
  west = lone_pit(at(-100), "01-10", 400)
  expect choice_among([east, west], within_250_m) == 0
  expect choice_among([west, east], within_250_m) == 0
}
