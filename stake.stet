// The readings that a survey takes at its stakes. A Stake is one reading, and the stake itself is a
// StakeId, in rounds.stet.

part of snowpack

// One reading of one stake. If it has a `pit_name`, a qualifying pit of that name is used before
// any other.
pub data Stake {
  name: Text,
  position: Position,
  date: Date,
  depth_mm: Millimetres,
  pit_name: Text? = none,
}
