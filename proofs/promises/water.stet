// Promises about the water formula.

part of snowpack

pub proof fn more_snow_never_holds_less_water(
  shallow: Millimetres,
  deep: Millimetres,
  light: Density,
  heavy: Density,
) {
  require shallow <= deep, light <= heavy

  claim water_equivalent(shallow, light) <= water_equivalent(deep, heavy)
}
