// Which pits qualify for a reading.

part of snowpack

// How far from a reading a pit may be, in a straight line, and how many days before or after it. A
// pit that's exactly at a limit still counts.
pub data Limits { max_distance_m: u32, max_days: u32 }

// A pit that qualifies for a reading, with the figures that rank it.
type Candidate {
  index: Size,
  has_other_name: Bool,
  distance_squared: i128,
  days: Int,
  day_dug: Int,
}

// Returns none if the pit doesn't qualify.
fn candidate_for(stake: Stake, pit: Pit, index: Size, limits: Limits) -> Candidate? {
  // Squares are compared, so that no square root has to be rounded.
  max_distance = i128(limits.max_distance_m)
  east = i128(pit.position.east_m) - stake.position.east_m
  north = i128(pit.position.north_m) - stake.position.north_m
  distance_squared = east * east + north * north
  if distance_squared > max_distance * max_distance { return none }
  days = days_between(stake.date, pit.date).abs()
  if days > limits.max_days { return none }

  has_other_name = stake.pit_name is some(wanted) and wanted != pit.name
  Candidate { index, has_other_name, distance_squared, days, day_dug: pit.date.day_number() }
}
