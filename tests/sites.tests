// Pits that share a name are one site, which is dug again through the winter.
import snowpack { Density, Limits, Pit, Season, Stake }
import ./helpers { any_default, at, in_any_order, on, pit, reading, season_of, water_of }

fn january() -> Pit { pit("site", at(0), "01-09", 200) }

fn february() -> Pit { pit("site", at(1), "02-08", 400) }

fn a1(take pit_name: Text? = none) -> Stake { reading("A1", at(-10), "02-08", 1000, pit_name) }

// Converts one reading, with and without a default, and lets a pit be a month old.
fn within_a_month(stake: Stake, pits: [Pit]) -> Season {
  season_of([stake], pits, any_default(), Limits { max_distance_m: 250, max_days: 30 })
}

fn water_for(stake: Stake, pits: [Pit]) -> Int? { water_of(within_a_month(stake, pits))[0] }

test "that day's pit beats a month-old one of its site that's a metre nearer" {
  stake = a1(each(none, "site"))
  expect within_a_month(stake, in_any_order([january(), february()])).report().lines()[1]
    == "A1     2027-02-08      1000    400       400  pit site of 2027-02-08"
}

test "so it does for a reading that misspells the site" {
  expect within_a_month(a1("Site"), in_any_order([january(), february()])).report().lines()[1]
    == "A1     2027-02-08      1000    400       400  pit site of 2027-02-08 (not the named pit)"
}

test "a reading from January still gets January's pit" {
  expect water_for(Stake { ..a1(), date: on("01-09") }, in_any_order([january(), february()]))
    == 200
}

test "a pit of any other name is another site" {
  other = pit(each("other", "Site", "site ", "sit", ""), at(1), "02-08", 400)
  expect water_for(a1(), in_any_order([january(), other])) == 200
}

test "a pit with an empty name is a site of its own, even for a reading that gives that name" {
  pits = [pit("", at(0), "01-09", 200), pit("", at(1), "02-08", 400)]
  expect water_for(a1(each(none, "")), in_any_order(pits)) == 200
}

test "a site's pit still has to be within the distance limit" {
  expect water_for(a1(), [january(), pit("site", at(241), "02-08", 400)]) == 200
  expect water_for(a1(), [january(), pit("site", at(240), "02-08", 400)]) == 400
}

test "the nearest pit decides the site, though it may not be the one that's used" {
  (ridge, water_mm) = each(
    (pit("ridge", at(-10, 5), "01-20", 300), 300),
    (pit("ridge", at(-20, 1), "02-08", 300), 400),
  )

  expect water_for(a1(), in_any_order([january(), february(), ridge])) == water_mm
}

test "a pit that's too old doesn't decide the site" {
  pits = [pit("site", at(0), "01-08", 200), february(), pit("ridge", at(-20, 1), "01-20", 300)]
  expect water_for(a1(), in_any_order(pits)) == 300
}

test "of a site's pits that are as close in date, the nearest is used, and then the earlier" {
  (position, water_mm) = each((at(2), 400), (at(1), 300))
  pits = [
    pit("site", at(0), "02-05", 200),
    pit("site", position, "02-07", 300),
    pit("site", at(1), "02-09", 400),
  ]

  expect water_for(a1(), in_any_order(pits)) == water_mm
}

fn deep_a1() -> Stake { Stake { ..a1(), depth_mm: 1200 } }

fn listed(name: Str, density: Density) -> Pit { pit(name, at(0), "02-08", density) }

test "a pit that's listed again is a correction, and the row gives the correction's place" {
  stake = Stake { ..deep_a1(), pit_name: each(none, "meadow") }
  pits = [listed("meadow", 340), listed("meadow", 240)]
  value = within_a_month(stake, pits).rows[0].value else panic("both pits qualify")
  expect value.water_mm == 288 and value.source is :pit(used) and used.index == 1
  expect water_for(stake, pits.reversed()) == 408
}

test "a correction counts though another site's pit is listed in between" {
  pits = [listed("meadow", 340), listed("ridge", 300), listed("meadow", 240)]
  expect water_for(deep_a1(), pits) == 288
}

test "a pit of another site corrects nothing, so the first is used" {
  (first, second) = each(("meadow", "ridge"), ("", ""))
  expect water_for(deep_a1(), [listed(first, 340), listed(second, 240)]) == 408
}

test "of a site's pits that are equally near and have one date, the later in the list is used" {
  pits = [pit("site", at(0), "02-08", 340), pit("site", at(-20), "02-08", 240)]
  expect water_for(deep_a1(), pits) == 288 and water_for(deep_a1(), pits.reversed()) == 408
}

test "a pit that's listed again with another position or date doesn't replace the first" {
  stakes = [reading("A1", at(-10), "01-05", 1200), reading("B1", at(10), "01-05", 1200)]
  first = pit("meadow", at(0), "01-05", 340)
  expect water_of(season_of(stakes, [first, pit("meadow", at(1), "01-05", 240)])) == [408, 288]
  expect water_of(season_of(stakes, [first, pit("meadow", at(0), "01-04", 240)])) == [408, 408]
}

test "of several corrections, the last is used" {
  pits = [340, 240, 280].map(density => pit("meadow", at(0), "01-05", density))
  season = season_of([reading("A1", at(-10), "01-05", 1200)], pits)
  expect water_of(season) == [336]
  expect season.rows[0].value?.source is some(:pit(used)) and used.index == 2
}

test "a correction replaces only the pit of its own date" {
  pits = [
    pit("meadow", at(0), "01-05", 340),
    pit("meadow", at(0), "01-03", 200),
    pit("meadow", at(0), "01-03", 220),
  ]

  stakes = ["01-05", "01-03"].map(day => reading("A1", at(-10), day, 1200))
  expect water_of(season_of(stakes, pits)) == [408, 264]
}

test "pits whose names the report shows alike are one site only if the whole names match" {
  long = "x".repeat(60)
  (ending, water_mm) = each(("2", 200), ("1", 400))
  pits = [pit("{long}1", at(0), "01-03", 200), pit("{long}{ending}", at(1), "01-05", 400)]
  season = season_of([reading("A1", at(-10), "01-05", 1000)], pits)
  expect water_of(season) == [water_mm] and season.report().contains("pit {"x".repeat(59)}… of")
}
