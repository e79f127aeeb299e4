#!/bin/sh
set -e
# Lists the functions that an importer can call, in every public module of the package.
#
# No claim can cover a function that hasn't been written, and a new one could guess a density by
# its own arithmetic, or by inventing a pit. So before you add one to this list, make sure that it
# gives no value to a stake without a qualifying pit (NOTES.md, rule 2).

package=$PWD
work=$(mktemp -d)
trap 'rm -rf "$work"' EXIT
cd "$work"
head -n 1 "$package/package.stet" > package.stet
stet add "$package" survey/snowpack
stet doc survey/snowpack --quiet > interface
sed -n 's/^| \(.* fn [A-Za-z0-9_.]*\).*/\1/p' interface | LC_ALL=C sort > functions

diff -u - functions <<END
pub fn Pit.new
pub fn Season.refused
pub fn Season.report
pub fn convert
pub restricted fn convert_with_default_density
END
