// Converts a survey far larger than any that's walked, whose total doesn't fit in 32 bits. Then
// does it again with a pit's name on every reading, and with every pit at one site.
import snowpack { Layer, Limits, Pit, Position, Stake }
import time { Date }

const stake_count = 200_000
const pit_count = 200

fn main() -> u8 {
  date = Date { year: 2027, month: 1, day: 5 }
  layers = List.filled(1000, Layer { thickness_mm: 2, density: 500 })
  var pits = List<Pit>()
  for n in 0..pit_count {
    pits.push(Pit("P{n}", Position { east_m: i32(n * 1000), north_m: 0 }, date, layers))
  }

  stakes = List.filled_by(stake_count, n => Stake {
    name: "S{n}",
    position: Position { east_m: i32(n), north_m: 0 },
    date,
    depth_mm: 60_001,
  })

  // Every pit qualifies for every stake, which is the most work that the choice can be.
  limits = Limits { max_distance_m: 1_000_000, max_days: 0 }
  season = snowpack.convert(stakes, pits, limits)
  lines = season.report().lines().size
  Console.print("{season.total} in {lines} lines")
  if season.total != :complete(30_001 * stake_count) or lines != stake_count + 2 { return 1 }

  // Half of these names are no pit's.
  named =
    List.filled_by(stake_count, n => Stake { ..stakes[n], pit_name: "P{n % (2 * pit_count)}" })
  report = snowpack.convert(named, pits, limits).report()
  missed = report.lines().count(line => line.ends_with(" (not the named pit)"))
  Console.print("{missed} readings didn't get the pit that they named")
  if missed != stake_count / 2 or not report.ends_with("\nseason total: {season.total}") {
    return 1
  }

  // The site's last pit is the only one of the stakes' date, so they all get it.
  var site = List<Pit>()
  for n, pit in pits {
    dug = date.plus_days(n + 1 - pit_count) else panic("that's a date")
    site.push(Pit("site", pit.position, dug, layers))
  }

  rows = snowpack.convert(stakes, site, Limits { ..limits, max_days: pit_count }).rows
  fresh = rows.count(row => row.value?.source is some(:pit(used)) and used.date == date)
  Console.print("{fresh} readings got their site's pit of the day")
  if fresh == stake_count { 0 } else { 1 }
}
