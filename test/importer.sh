#!/bin/sh
set -e
# Adds the package to fresh programs and builds them. Each ban that README.md offers has to stop the
# default wherever the call is written, and has to let `convert` through.

package=$PWD
work=$(mktemp -d)
trap 'rm -rf "$work"' EXIT

strict='convert(stakes, [], limits)'
lenient='convert_with_default_density(stakes, [], limits, 300)'

# Makes an empty project that has the package, and goes there.
new_project() {
  cd "$(mktemp -d "$work/XXXXXX")"
  head -n 1 "$package/package.stet" > package.stet
  stet add "$package" survey/snowpack
}

# Prints a module whose `total` makes one call, for a stake with no pit. A second argument is that
# function's `uses` list.
module_with() {
  cat <<END
import survey/snowpack { Limits, Position, Stake }
import time { Date }

pub fn total() -> snowpack.Total ${2:+uses $2 }{
  date = Date { year: 2027, month: 1, day: 5 }
  stakes = [Stake { name: "A1", position: Position { east_m: 0, north_m: 0 }, date, depth_mm: 980 }]
  limits = Limits { max_distance_m: 250, max_days: 3 }
  snowpack.$1.total
}
END
}

# Makes a program that prints the total of the call $2, which is written in the place $1. A third
# argument is the `uses` list of its main.
new_program() {
  new_project
  mkdir src
  case $1 in
    main)
      module_with "$2" > src/main.stet
      total=total
      ;;
    module)
      module_with "$2" > src/helper.stet
      echo 'import ./helper' > src/main.stet
      total=helper.total
      ;;
    package)
      program=$PWD
      new_project
      library=$PWD
      { echo 'pub module'; module_with "$2" snowpack.convert_with_default_density; } > helper.stet
      cd "$program"
      stet add "$library" other/helper
      awk '{ print } $2 == "other/helper" { print "  may use snowpack.convert_with_default_density" }' \
        package.stet > granted
      mv granted package.stet
      echo 'import other/helper' > src/main.stet
      total=helper.total
      ;;
  esac

  printf '\nfn main() %s{ Console.print("{%s()}") }\n' "${3:+uses $3 }" $total >> src/main.stet
}

ban() {
  printf '\nlimits\n  nobody may use %s\n' "$1" >> package.stet
}

for place in main module package; do
  new_program $place "$lenient"
  stet build
  test "$(tmp/main)" = "294 mm (DEFAULT: 294 mm of it rests on the default density)"

  for banned in survey/snowpack.convert_with_default_density "other opt-outs"; do
    new_program $place "$strict"
    ban "$banned"
    stet build
    test "$(tmp/main)" = "0 mm (PARTIAL: refused stakes are left out)"

    new_program $place "$lenient"
    ban "$banned"
    if stet build > refusal 2>&1; then
      echo "a ban on $banned let the default through, from a call in the $place"
      exit 1
    fi
    grep "error: over-limits:.*convert_with_default_density" refusal
  done
done

# A ban only needs the function's `weakens`. It's `restricted` that makes a `uses` list name it,
# though only in the module that makes the call, which is why such a list isn't a ban.
new_program main "$strict" Console
stet check

new_program main "$lenient" "Console, snowpack.convert_with_default_density"
stet check

new_program main "$lenient" Console
if stet check > refusal 2>&1; then
  echo "a uses list that doesn't name the default let it through"
  exit 1
fi
grep "^src/main.stet:.*missing-uses.*convert_with_default_density" refusal

# A package that asks for a winter summary can be added to a program. There, stet has to prove the
# summary's guards with little help from its claims.
new_project
library=$PWD
cat > helper.stet <<END
pub module
import survey/snowpack { Limits }

pub fn text() -> Text {
  snowpack.convert([], [], Limits { max_distance_m: 250, max_days: 3 }).winter_summary(2).report()
}
END
new_project
stet add "$library" other/helper
mkdir src
printf 'import other/helper\n\nfn main() { Console.print(helper.text()) }\n' > src/main.stet
stet build
tmp/main | grep -x "peak: none"
