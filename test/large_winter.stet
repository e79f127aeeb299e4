// Summarizes 500,000 readings, as many stakes, as many rounds, and as both.
import snowpack { Figure, Limits, Marks, Peak, Position, Stake, WinterSummary }
import time { Date }

const reading_count = 500_000
const start = Date { year: 2000, month: 1, day: 1 }

// Spreads the readings evenly over the stakes and the days, out of date order. All get the default.
fn summary_of(stake_count: Int, day_count: Int) -> WinterSummary {
  stakes = List.filled_by(reading_count, n => Stake {
    name: "S{n * stake_count / reading_count}",
    position: Position { east_m: 0, north_m: 0 },
    date: start.plus_days(n * 7919 % day_count) else panic("that's a date"),
    depth_mm: 1000,
  })

  limits = Limits { max_distance_m: 250, max_days: 3 }
  snowpack.convert_with_default_density(stakes, [], limits, 300).winter_summary(0)
}

fn is_right(stake_count: Int, day_count: Int) -> Bool {
  began = Clock.monotonic()
  summary = summary_of(stake_count, day_count)
  lines = summary.report().lines().size
  Console.print("{stake_count} stakes in {day_count} rounds took {Clock.monotonic() - began}")

  // Either every stake is read in every round, or each is read just once.
  per_round = reading_count / day_count
  marks = Marks { is_partial: per_round < stake_count, has_default: true }
  change: Figure? = if marks.is_partial { none } else { Figure { mm: 0, marks } }
  summary.rounds.size == day_count
    and summary.rounds.all(round => round.stakes_with_value == per_round)
    and summary.rounds.all(round => round.mean == Figure { mm: 300, marks })
    and summary.rounds[0].change is none
    and summary.rounds[1..].all(round => round.change == change)
    and summary.peak == Peak { mm: 300, date: start, marks }
    and summary.stakes.size == stake_count
    and summary.stakes.all(stake => stake.peak?.mm == 300 and stake.peak?.marks == marks)
    and lines == day_count + stake_count + 4
}

fn main() -> u8 {
  shapes = [(500_000, 5000), (500_000, 500_000), (500_000, 1), (1, 500_000), (500, 1000)]
  if shapes.all(((stake_count, day_count)) => is_right(stake_count, day_count)) { 0 } else { 1 }
}
