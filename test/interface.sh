#!/bin/sh
set -e
# Lists all that an importer can use, in every public module of the package.
#
# The claims only cover what's there, from the values that it's given. A new function, or a type's
# `text`, could guess a density by its own arithmetic. A default for a field or a parameter, such as
# a layer's density, would pass for a measurement. So before you change this list, make sure that no
# stake can get a value that nobody measured or asked for (NOTES.md, rule 2). A stake's
# `pit_name` may be left out, since it only chooses among the pits that qualify.

package=$PWD
work=$(mktemp -d)
trap 'rm -rf "$work"' EXIT
cd "$work"
head -n 1 "$package/package.stet" > package.stet
stet add "$package" survey/snowpack
stet doc survey/snowpack > interface

# Keeps the declarations, without their comments, the files' names or the summary of names.
sed -n 's/^| //p' interface |
  sed -e 's| *//.*||' -e 's/ weakens ".*//' |
  grep -v -e '^$' -e '^deps/' -e '^import ' -e '^snowpack has: ' |
  LC_ALL=C sort > declarations

diff -u - declarations <<END
NoLayers is Shown
Total is Shown
pub data Figure { mm: Int, marks: Marks }
pub data Layer { thickness_mm: Thickness, density: Density }
pub data Limits { max_distance_m: u32, max_days: u32 }
pub data Marks { is_partial: Bool, has_default: Bool }
pub data NoLayers { pit_name: Text }
pub data Peak { mm: Int, date: Date, marks: Marks }
pub data PitUsed { index: Size, name: Text, date: Date }
pub data Position { east_m: i32, north_m: i32 }
pub data Round { from: Date, to: Date, stakes_with_value: Size, mean: Figure?, change: Figure? }
pub data Row { stake: Stake, value: Value? }
pub data Stake { name: Text, position: Position, date: Date, depth_mm: Millimetres, pit_name: Text? = none }
pub data StakeSummary { name: Text, position: Position, peak: Peak? }
pub data Value { water_mm: Millimetres, density: Density, source: Source }
pub fn Pit.new(name: Str, position: Position, date: Date, layers: [Layer]) -> Pit fails NoLayers
pub fn Season.refused(self) -> List<Stake>
pub fn Season.report(self) -> Text
pub fn Season.winter_summary(self, span: Days) -> WinterSummary
pub fn WinterSummary.report(self) -> Text
pub fn convert(stakes: [Stake], pits: [Pit], limits: Limits) -> Season
pub restricted fn convert_with_default_density(stakes: [Stake], pits: [Pit], limits: Limits, default_density: Density) -> Season
pub type Days = Int where it >= 0
pub type Density = Int where 1 <= it <= 1000
pub type Millimetres = Int where 0 <= it <= 0xffff_ffff
pub type Pit { pub readonly name: Text, pub readonly position: Position, pub readonly date: Date, pub readonly layers: List<Layer>, pub readonly density: Density }
pub type Season { pub readonly rows: List<Row>, pub readonly total: Total }
pub type Source = pit(PitUsed) | default
pub type Thickness = Millimetres where it >= 1
pub type Total = complete(i128) | partial(i128) | with_default(mm: i128, default_mm: i128)
pub type WinterSummary { pub readonly rounds: List<Round>, pub readonly peak: Peak?, pub readonly stakes: List<StakeSummary> }
END
