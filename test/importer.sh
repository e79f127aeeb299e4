#!/bin/sh
set -e
# Adds the package to a fresh program and builds it, with and without a ban on the default, and
# with a `uses` list that does or doesn't name it.

package=$PWD
work=$(mktemp -d)
trap 'rm -rf "$work"' EXIT
cd "$work"
mkdir src
head -n 1 "$package/package.stet" > package.stet
stet add "$package" survey/snowpack
cp package.stet unlimited

# Writes a program that prints the total of one call, for a stake with no pit. A second argument
# is the `uses` list of its main.
write_program() {
  cat > src/main.stet <<END
import survey/snowpack { Limits, Position, Stake }
import time { Date }

fn main() ${2:+uses $2 }{
  date = Date { year: 2027, month: 1, day: 5 }
  stakes = [Stake { name: "A1", position: Position { east_m: 0, north_m: 0 }, date, depth_mm: 980 }]
  limits = Limits { max_distance_m: 250, max_days: 3 }
  Console.print("{snowpack.$1.total}")
}
END
}

strict='convert(stakes, [], limits)'
lenient='convert_with_default_density(stakes, [], limits, 300)'

write_program "$lenient"
stet build
test "$(tmp/main)" = "294 mm"

# A ban only needs the function's `weakens`. It's `restricted` that makes a `uses` list name it.
write_program "$strict" Console
stet check

write_program "$lenient" "Console, snowpack.convert_with_default_density"
stet check

write_program "$lenient" Console
if stet check > refusal 2>&1; then
  echo "a uses list that doesn't name the default let it through"
  exit 1
fi
grep "^src/main.stet:.*missing-uses.*convert_with_default_density" refusal

for banned in survey/snowpack.convert_with_default_density "other opt-outs"; do
  { cat unlimited; printf '\nlimits\n  nobody may use %s\n' "$banned"; } > package.stet

  write_program "$strict"
  stet build
  test "$(tmp/main)" = "0 mm (PARTIAL: refused stakes are left out)"

  write_program "$lenient"
  if stet build > refusal 2>&1; then
    echo "a ban on $banned let the default through"
    exit 1
  fi
  grep "^src/main.stet:.*over-limits.*convert_with_default_density" refusal
done

# README.md offers a `uses` list as a ban, so it has to hold when another module makes the call.
cp unlimited package.stet
write_program "$lenient"
sed 's/^fn main/pub fn show/' src/main.stet > src/helper.stet
printf 'import ./helper\n\nfn main() uses Console { helper.show() }\n' > src/main.stet
if stet build > refusal 2>&1; then
  echo "a uses list let the default through another module, and the total is $(tmp/main)"
  exit 1
fi
