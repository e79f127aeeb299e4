// The measures, and the formula that turns snow into water.

part of snowpack

// A depth of snow or of water. Any 32-bit count will do, and no sum of them can overflow.
pub type Millimetres = Int where 0 <= it <= 0xffff_ffff

// In kg/m³. Snow weighs something, and is never denser than water, so any other number is a
// mistake in the field book that would spread to every stake near its pit.
pub type Density = Int where 1 <= it <= 1000

// Whether `rounded` is the whole number nearest to numerator / denominator, with halves going up.
pub spec fn is_rounded_half_up(rounded: Int, numerator: Int, denominator: Int) -> Bool {
  (2 * rounded - 1) * denominator <= 2 * numerator < (2 * rounded + 1) * denominator
}

fn water_equivalent(depth_mm: Millimetres, density: Density) -> Millimetres {
  claim is_rounded_half_up(result, depth_mm * density, 1000)

  // Melting snow never makes it deeper.
  claim result <= depth_mm

  (depth_mm * density + 500) / 1000
}
