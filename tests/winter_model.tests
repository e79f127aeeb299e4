// Compares the winter summary with a plain version, which keeps a cell for every stake in every
// round.
import snowpack { Density, Layer, Limits, Pit, Position, Row, Season, Stake }
import time { Date, days_between }
import ./helpers { season_of }

// The world is small, so that rereadings, corrections, equal peaks and halves are common.
type Day = Int where 0 <= it <= 7
type Depth = Int where 0 <= it <= 6
type Span = Int where 0 <= it <= 3

// Some stakes share a name, and some a place. No pit ever reaches the last.
table Post | label: Str | east_m: i32 | north_m: i32 {
  first    | "A"        | 0           | 0
  namesake | "A"        | 0           | 1
  neighbor | "B"        | 0           | 0
  remote   | "A"        | -900        | 0
}

// The pit that a reading names. Every pit is called "P".
table Wanted | pit_name: Str? {
  unnamed    | none
  right      | "P"
  misspelt   | "p"
}

data Visit { post: Post, day: Day, depth_mm: Depth, wanted: Wanted = :unnamed }

fn date_of(day: Day) -> Date {
  Date { year: 2026, month: 12, day: 29 }.plus_days(day) else panic("that's a date")
}

// A reading has a pit on any day but 2 and 6.
fn converted(visits: [Visit], default: Density?) -> Season {
  stakes = visits.map(visit => Stake {
    name: visit.post.label,
    position: Position { east_m: visit.post.east_m, north_m: visit.post.north_m },
    date: date_of(visit.day),
    depth_mm: visit.depth_mm,
    pit_name: visit.wanted.pit_name,
  })

  layers = [Layer { thickness_mm: 1, density: 1000 }]
  days: List<Day> = [0, 1, 3, 4, 5, 7]
  pits = days.map(day => Pit("P", Position { east_m: 0, north_m: 0 }, date_of(day), layers))
  season_of(stakes, pits, default, Limits { max_distance_m: 250, max_days: 0 })
}

data Cell { mm: Int, date: Date, is_guess: Bool }

// A round's readings, and a cell for each of the season's stakes.
data Walk { from: Date, to: Date, cells: List<Cell?> }

fn is_same_stake(one: Stake, other: Stake) -> Bool {
  one.name == other.name and one.position == other.position
}

fn stakes_in(rows: [Row]) -> List<Stake> {
  var stakes = List<Stake>()
  for row in rows {
    if not stakes.any(stake => is_same_stake(stake, row.stake)) { stakes.push(row.stake) }
  }

  stakes
}

fn cell_for(stake: Stake, rows: [Row]) -> Cell? {
  usable = rows.filter(
    row => is_same_stake(row.stake, stake) and (row.value is not none or row.stake.depth_mm == 0)
  )
  row = try usable.sorted_by(each => each.stake.date).last()
  if row.stake.depth_mm == 0 { return Cell { mm: 0, date: row.stake.date, is_guess: false } }
  value = try row.value
  Cell { mm: value.water_mm, date: row.stake.date, is_guess: value.source == :default }
}

fn walks_in(rows: [Row], span: Span) -> List<Walk> {
  var walks = List<Walk>(), left = copy rows
  while left.map(row => row.stake.date).min() is some(from) {
    taken = left.filter(row => days_between(from, row.stake.date) <= span)
    to = taken.map(row => row.stake.date).max() else panic("the earliest reading is taken")
    walks.push(Walk { from, to, cells: stakes_in(rows).map(stake => cell_for(stake, taken)) })
    left.retain(row => row.stake.date > to)
  }

  walks
}

// A float's halves round away from zero.
fn mean_of(numbers: [Int]) -> Int? {
  if numbers.is_empty() { none } else { (F64(numbers.sum()) / F64(numbers.size)).round().to_int() }
}

fn present(cells: [Cell?]) -> List<Cell> { cells.filter_map(cell => cell) }

// The marks of a figure that could use all of `cells`, and does use `used`.
fn marks_of(cells: [Cell?], used: [Cell]) -> Text {
  var words = List<Text>()
  if cells.any(cell => cell is none) { words.push("PARTIAL") }
  if used.any(cell => cell.is_guess) { words.push("DEFAULT") }
  words.join(" ")
}

fn round_line(walk: Walk, previous: Walk?) -> Text {
  values = present(walk.cells)
  var mean = "-", change = "-", notes = List<Text>()
  if mean_of(values.map(cell => cell.mm)) is some(mm) {
    mean = "{mm}"
    notes.push("mean {marks_of(walk.cells, values)}")
  }

  if previous is some(before) {
    var gains = List<Int>(), used = List<Cell>()
    for at, cell in walk.cells {
      now = cell else continue
      then = before.cells[at] else continue
      gains.push(now.mm - then.mm)
      used.extend([then, now])
    }

    if mean_of(gains) is some(mm) {
      change = "{["-", "", "+"][mm.sign() + 1]}{mm.abs()}"
      notes.push("change {marks_of(before.cells + walk.cells, used)}")
    }
  }

  note = notes.filter(each => not each.ends_with(" ")).join(", ")
  "{walk.from} {walk.to} {values.size}/{walk.cells.size} {mean} {change} {note}"
}

fn peak_line(walks: [Walk]) -> Text {
  means = walks.filter_map(
    walk => mean_of(present(walk.cells).map(cell => cell.mm)).map(mm => (-mm, walk.from))
  )

  (negated, date) = means.min() else return "peak: none"
  cells = walks.flat_map(walk => copy walk.cells)
  marks = marks_of(cells, present(cells))
  "peak: {-negated} mm in the round from {date} ({marks})".trim_suffix(" ()")
}

fn stake_line(stake: Stake, cells: [Cell?]) -> Text {
  start = "{stake.name} {stake.position.east_m} {stake.position.north_m}"
  best = present(cells).map(cell => (-cell.mm, cell.date)).min() else return "{start} - - REFUSED"
  "{start} {-best.0} {best.1} {marks_of(cells, present(cells))}"
}

fn words_of(line: Str) -> Text { line.words().list().join(" ") }

fn expect_agreement(visits: [Visit], span: Span, default: Density?) {
  season = converted(visits, default)
  walks = walks_in(season.rows, span)
  var expected: List<Text> = ["from to stakes mean mm change mm note"]
  for at, walk in walks { expected.push(round_line(walk, walks.get(at - 1))) }
  expected.extend([peak_line(walks), "", "stake east m north m peak mm date note"])
  for at, stake in stakes_in(season.rows) {
    expected.push(stake_line(stake, walks.map(walk => walk.cells[at])))
  }

  lines = season.winter_summary(span).report().lines()
  expect lines.map(words_of) == expected.map(line => words_of(line))
}

test "a winter summary agrees with the plain version" (
  visits: List<Visit>,
  span: Span,
  default: Density?,
) {
  expect_agreement(visits, span, default)
}

// Scattered readings nearly always leave a gap, so these are added to a full winter.
test "so does one in which few values are lacking" (
  depths: [(Depth, Depth); 4],
  extra: List<Visit>,
  span: Span,
  default: Density?,
) {
  var visits = copy extra.first_items(3)
  days: List<Day> = [0, 1, 4, 7]
  for at, day in days {
    visits.push(Visit { post: :first, day, depth_mm: depths[at].0 })
    visits.push(Visit { post: :neighbor, day, depth_mm: depths[at].1 })
  }

  expect_agreement(visits, span, default)
}
