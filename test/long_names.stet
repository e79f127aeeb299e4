// Reports 5,000 stakes, of which one has a huge name, and so does the pit that they all use.
import snowpack { Layer, Limits, Pit, Position, Stake }
import time { Date }

fn main() -> u8 {
  date = Date { year: 2027, month: 1, day: 5 }
  position = Position { east_m: 0, north_m: 0 }
  huge = "x".repeat(100_000)
  pit = Pit(huge, position, date, [Layer { thickness_mm: 1200, density: 300 }])
  var stakes = List.filled_by(5000, n => Stake { name: "S{n}", position, date, depth_mm: 1215 })
  stakes[2500].name = huge

  report = snowpack.convert(stakes, [pit], Limits { max_distance_m: 250, max_days: 3 }).report()
  lines = report.lines().size
  Console.print("{report.size} bytes in {lines} lines")
  if lines == 5002 and report.size < 2_000_000 { 0 } else { 1 }
}
