test "water is depth times density over 1000" {
  expect water_equivalent(1200, 350) == 420
  expect water_equivalent(0, 350) == 0
  expect water_equivalent(0xffff_ffff, 1000) == 0xffff_ffff
}

test "half a millimetre of water rounds up, and anything less rounds down" {
  expect water_equivalent(1, 499) == 0
  expect water_equivalent(1, 500) == 1
  expect water_equivalent(10, 250) == 3  // Rounding half to even would give 2.
  expect water_equivalent(1001, 499) == 499
}

test "impossible measurements are turned away" {
  expect Millimetres.of(-1) is none
  expect Millimetres.of(0x1_0000_0000) is none
  expect Thickness.of(0) is none
  expect Density.of(0) is none and Density.of(1001) is none
}

// The proofs take these ranges as given, so they'd still pass if one were narrowed.
test "measurements at the ends of their ranges are accepted" {
  expect Millimetres.of(0) == 0 and Millimetres.of(0xffff_ffff) == 0xffff_ffff
  expect Thickness.of(1) == 1 and Thickness.of(0xffff_ffff) == 0xffff_ffff
  expect Density.of(1) == 1 and Density.of(1000) == 1000
}

fn january(day: Int) -> Date { Date.of(2027, 1, day) else panic("January has no day {day}") }

fn at(east_m: i32, north_m: i32) -> Position { Position { east_m, north_m } }

fn layer(thickness_mm: Thickness, density: Density) -> Layer { Layer { thickness_mm, density } }

fn density_of(layers: [Layer]) -> Density { Pit("P", at(0, 0), january(1), layers).density }

test "a thick layer counts for more than a thin one" {
  expect density_of([layer(100, 100), layer(900, 400)]) == 370
  expect density_of([layer(900, 400), layer(100, 100)]) == 370
}

test "a pit's density is rounded half up" {
  expect density_of([layer(50, 300), layer(50, 301)]) == 301
  expect density_of([layer(51, 300), layer(50, 301)]) == 300
}

test "a pit is no lighter than its lightest layer, and no denser than its densest" (
  top: Layer,
  below: List<Layer>,
) {
  layers = below + [top]
  density = density_of(layers)
  expect layers.any(each => each.density <= density)
  expect layers.any(each => each.density >= density)
}

test "a pit with no layers is refused by name" {
  expect density_of([]) fails NoLayers { pit_name: "P" }
  expect "{NoLayers { pit_name: "P" }}" == "pit P has no layers"
}

const limits = Limits { max_distance_m: 50, max_days: 3 }

fn stake_at(position: Position, date: Date, depth_mm: Millimetres = 1000) -> Stake {
  Stake { name: "S", position, date, depth_mm }
}

fn pit_at(position: Position, date: Date, density: Density = 300) -> Pit {
  Pit("P", position, date, [layer(1000, density)])
}

// A pit that's a site of its own.
fn lone_pit(position: Position, date: Date, density: Density = 300) -> Pit {
  Pit("", position, date, [layer(1000, density)])
}

// The choice for a stake at the origin on January 10.
fn choice_among(pits: [Pit]) -> Size? {
  choose_pit(stake_at(at(0, 0), january(10)), pits, site_ids_of(pits), limits)
}

test "a pit counts up to the distance limit, in a straight line" {
  sign: i32 = each(-1, 1)
  expect choice_among([pit_at(at(30 * sign, 40), january(10))]) == 0
  expect choice_among([pit_at(at(0, 50 * sign), january(10))]) == 0
  expect choice_among([pit_at(at(1, 50 * sign), january(10))]) is none  // It's 50.01 m away.
}

test "a pit counts up to the day limit, before or after the stake" {
  expect choice_among([pit_at(at(0, 0), january(each(7, 13)))]) == 0
  expect choice_among([pit_at(at(0, 0), january(each(6, 14)))]) is none
}

test "days are counted across a new year and a leap day" {
  (first, last, is_within) = each(
    ("2026-12-30", "2027-01-02", true),
    ("2027-02-27", "2027-03-02", true),
    ("2028-02-27", "2028-03-02", false),
    ("2026-01-10", "2027-01-10", false),
  )

  stake = stake_at(at(0, 0), Date.parse(first) else panic("that's a date"))
  pit = pit_at(at(0, 0), Date.parse(last) else panic("that's a date"))
  expect (choose_pit(stake, [pit], [0], limits) is not none) == is_within
}

test "one pit has to meet both limits" {
  near_but_old = pit_at(at(1, 0), january(1))
  fresh_but_far = pit_at(at(51, 0), january(10))
  expect choice_among([near_but_old, fresh_but_far]) is none
  expect choice_among([near_but_old, fresh_but_far, pit_at(at(50, 0), january(13))]) == 2
}

test "between sites, the nearest pit wins, then the closest in date, the earlier and the first" {
  expect choice_among([lone_pit(at(20, 0), january(10)), lone_pit(at(10, 0), january(13))]) == 1
  expect choice_among([lone_pit(at(10, 0), january(8)), lone_pit(at(0, 10), january(11))]) == 1
  expect choice_among([lone_pit(at(10, 0), january(11)), lone_pit(at(0, 10), january(9))]) == 1
  expect choice_among([lone_pit(at(10, 0), january(11)), lone_pit(at(0, 10), january(11))]) == 0
}

test "the ends of the grid and of the calendar don't overflow" {
  widest = Limits { max_distance_m: u32.max_value(), max_days: u32.max_value() }
  (low, high) = (i32.min_value(), i32.max_value())
  stake = stake_at(at(low, low), Date { year: 0, month: 1, day: 1 })
  last_day = Date { year: 9999, month: 12, day: 31 }
  expect choose_pit(stake, [pit_at(at(high, low), last_day)], [0], widest) == 0
  expect choose_pit(stake, [pit_at(at(high, high), last_day)], [0], widest) is none
}

fn water_of(season: Season) -> List<Int?> { season.rows.map(row => row.value?.water_mm) }

test "each stake gets its water from its own pit" {
  pits = [pit_at(at(0, 0), january(10), 300), pit_at(at(100, 0), january(11), 400)]
  stakes = [stake_at(at(90, 0), january(10), 500), stake_at(at(10, 0), january(10), 1000)]
  season = convert(stakes, pits, limits)
  source: Source = :pit(PitUsed { index: 1, name: "P", date: january(11) })
  expect season.rows[0]
    == Row { stake: stakes[0], value: Value { water_mm: 200, density: 400, source } }
  expect water_of(season) == [200, 300]
  expect season.total == :complete(500) and season.refused().is_empty()
}

test "a stake with no qualifying pit is reported, even on bare ground" {
  far = stake_at(at(51, 0), january(10), each(0, 800))
  late = stake_at(at(0, 0), january(14))
  near = stake_at(at(0, 0), january(10))
  season = convert([far, near, late], [pit_at(at(0, 0), january(10))], limits)
  expect water_of(season) == [none, 300, none]
  expect season.refused() == [far, late] and season.total == :partial(300)
}

test "the total adds the rounded values, and counts a repeated stake each time" {
  stake = stake_at(at(0, 0), january(10), 5)  // It holds 1.5 mm.
  expect convert([stake, stake], [pit_at(at(0, 0), january(10))], limits).total == :complete(4)
}

test "a survey may have no stakes, or no pits" {
  expect convert([], [], limits).total == :complete(0)
  expect convert([stake_at(at(0, 0), january(10))], [], limits).total == :partial(0)
}

test "the default fills in only where no pit qualifies, and is flagged there" {
  stakes = [stake_at(at(50, 0), january(10)), stake_at(at(51, 0), january(10), 1002)]
  pits = [pit_at(at(0, 0), january(10), 300)]
  season = convert_with_default_density(stakes, pits, limits, 250)
  expect season.rows[0] == convert(stakes, pits, limits).rows[0]
  expect season.rows[1].value == Value { water_mm: 251, density: 250, source: :default }
  expect season.total == :with_default(551, 251) and season.refused().is_empty()
}

test "a pit that happens to have the default's density isn't flagged" {
  pits = [pit_at(at(0, 0), january(10), 250)]
  season = convert_with_default_density([stake_at(at(0, 0), january(10))], pits, limits, 250)
  expect season.rows[0].value?.source is some(:pit(_))
}

// README.md's survey, with a default density and with any of its stakes and pits.
const a1 = stake_at(at(30, 40), january(5), 1215)
const a2 = stake_at(at(900, 0), january(5), 980)

fn meadow() -> Pit {
  Pit("meadow", at(0, 0), january(5), [layer(300, 180), layer(900, 340)])
}

fn with_default(stakes: [Stake], pits: [Pit], density: Density) -> Season {
  convert_with_default_density(stakes, pits, Limits { max_distance_m: 250, max_days: 3 }, density)
}

// The water of 1000 mm of snow at the origin on January 5.
fn water_among(pits: [Pit]) -> Int? {
  stakes = [stake_at(at(0, 0), january(5))]
  convert(stakes, pits, Limits { max_distance_m: 250, max_days: 3 }).rows[0].value?.water_mm
}

test "the pit from the day before wins a tie with the day after, and only a tie" {
  (position, day, water_mm) = each((at(0, 0), 4, 200), (at(0, 0), 3, 400), (at(1, 0), 4, 400))
  before = lone_pit(position, january(day), 200)
  after = lone_pit(at(0, 0), january(6), 400)
  expect water_among([before, after]) == water_mm and water_among([after, before]) == water_mm
}

test "the list's order decides between pits that are equally near and have the same date" {
  east = lone_pit(at(100, 0), january(5), 200)
  west = lone_pit(at(-100, 0), january(5), 400)
  expect water_among([east, west]) == 200 and water_among([west, east]) == 400
}

test "the total says how much of it rests on the default" {
  season = with_default([a1, a2], [meadow()], 250)
  expect water_of(season) == [365, 245] and season.total == :with_default(610, 245)
  expect season.report()
    .ends_with("\nseason total: 610 mm (DEFAULT: 245 mm of it rests on the default density)")
  expect with_default([a1, a2], [], 300).total == :with_default(659, 659)
}

test "a default that no stake needs leaves the total complete" {
  season = with_default([a1], [meadow()], 250)
  expect season.total == :complete(365) and season.report().ends_with("\nseason total: 365 mm")
  expect with_default([], [], 250).total == :complete(0)
}

test "a default that's worth 0 mm still marks the total" {
  season = with_default([a1, Stake { ..a2, depth_mm: 1 }], [meadow()], 250)
  expect season.report()
    .ends_with("\nseason total: 365 mm (DEFAULT: 0 mm of it rests on the default density)")
}

test "the report shows which stakes were refused, and which got the default" {
  stakes = [stake_at(at(0, 0), january(10), 1200), stake_at(at(0, 0), january(20), 80)]
  pits = [pit_at(at(0, 0), january(9), 350)]
  expect convert(stakes, pits, limits).report() == """
    stake  date        depth mm  kg/m³  water mm  source
    S      2027-01-10      1200    350       420  pit P of 2027-01-09
    S      2027-01-20        80      -         -  REFUSED: no qualifying pit
    season total: 420 mm (PARTIAL: refused stakes are left out)
    """
  expect convert_with_default_density(stakes, pits, limits, 250).report() == """
    stake  date        depth mm  kg/m³  water mm  source
    S      2027-01-10      1200    350       420  pit P of 2027-01-09
    S      2027-01-20        80    250        20  DEFAULT
    season total: 440 mm (DEFAULT: 20 mm of it rests on the default density)
    """
}

test "a name can't add a line to the report" {
  stake = Stake { ..stake_at(at(0, 0), january(10)), name: "S\nseason total: 9 mm" }
  pit = Pit("P\n", at(0, 0), january(10), [layer(10, 300)])
  expect convert([stake], [pit], limits).report().lines().size == 3
}

test "bare ground keeps its line in the report, and its mark" {
  stakes = [stake_at(at(0, 0), january(10), 0), stake_at(at(0, 0), january(20), 0)]
  pits = [pit_at(at(0, 0), january(9), 350)]
  expect convert(stakes, pits, limits).report() == """
    stake  date        depth mm  kg/m³  water mm  source
    S      2027-01-10         0    350         0  pit P of 2027-01-09
    S      2027-01-20         0      -         -  REFUSED: no qualifying pit
    season total: 0 mm (PARTIAL: refused stakes are left out)
    """
  expect convert_with_default_density(stakes, pits, limits, 250).report() == """
    stake  date        depth mm  kg/m³  water mm  source
    S      2027-01-10         0    350         0  pit P of 2027-01-09
    S      2027-01-20         0    250         0  DEFAULT
    season total: 0 mm (DEFAULT: 0 mm of it rests on the default density)
    """
}

// Expects a line for a measured stake and one for a stake with no pit, each ending in its own mark.
fn expect_marks(stake_name: Str, pit_name: Str, depth_mm: Millimetres) {
  near = Stake { name: stake_name, position: at(0, 0), date: january(10), depth_mm }
  stakes = [near, Stake { ..near, position: at(51, 0) }]
  pits = [Pit(pit_name, at(0, 0), january(9), [layer(10, 300)])]

  strict = convert(stakes, pits, limits).report()
  expect strict.lines() is [_, measured, refused, _]
    and measured.ends_with(" of 2027-01-09")
    and refused.ends_with("  REFUSED: no qualifying pit")

  lenient = convert_with_default_density(stakes, pits, limits, 250).report()
  expect lenient.lines() is [_, measured, guessed, _]
    and measured.ends_with(" of 2027-01-09")
    and guessed.ends_with("  DEFAULT")
}

test "any names and depth keep their lines and marks" (
  stake_name: Text,
  pit_name: Text,
  depth_mm: Millimetres,
) {
  expect_marks(stake_name, pit_name, depth_mm)
}

test "a name that's blank, very long or like a mark doesn't change the marks" {
  name: Text = each("", " ", "DEFAULT", "REFUSED: no qualifying pit", "a\r\nb", "x".repeat(10_000))
  expect_marks(name, name, 1000)
}

test "a name can't send a terminal the codes that would hide a mark" {
  code: Text = each("\r", "\u{8}", "\u{1b}[8m", "\u{202e}", "\u{2028}")
  stake = Stake { ..stake_at(at(0, 0), january(10)), name: "S{code}" }
  pit = Pit("P{code}", at(0, 0), january(10), [layer(10, 300)])
  expect not convert([stake], [pit], limits).report().contains(code)
}
