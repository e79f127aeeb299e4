#!/usr/bin/env python3
# Shows reports through FriBidi, which knows the direction of every character and pairs brackets, as
# the small viewer in tests/report.tests doesn't.
import ctypes
import ctypes.util
import itertools
import os
import sys
import unicodedata

from projects import Project

library = ctypes.util.find_library("fribidi")
if not library:
    with open(os.environ["SKIP_FILE"], "w") as skip:
        skip.write("FriBidi isn't installed")
    sys.exit(0)

fribidi = ctypes.CDLL(library)
LEFT_TO_RIGHT, GUESSING = 0x110, 0x40
MARK = "\u200e"
MIDDLE = "  2027-01-05      1215    300       365  pit "
ENDS = " of 2027-01-05", " of 2027-01-05 (not the named pit)"

# Prints two lines of a report for each line of its input, with that name on the stake and on its
# pit. In the second, the reading names another pit.
PROGRAM = """
import io
import survey/snowpack { Layer, Limits, Pit, Position, Stake }
import time { Date }

fn main() {
  date = Date { year: 2027, month: 1, day: 5 }
  position = Position { east_m: 0, north_m: 0 }
  for name in io.read_stdin().utf8_lossy().split('\\n') {
    pit = Pit(name, position, date, [Layer { thickness_mm: 1, density: 300 }])
    stake = Stake { name, position, date, depth_mm: 1215 }
    stakes = [stake, Stake { ..stake, pit_name: "another" }]
    report = snowpack.convert(stakes, [pit], Limits { max_distance_m: 0, max_days: 0 }).report()
    for line in report.lines()[1..3] { Console.print(line) }
  }
}
"""


def lines_for(names):
    project = Project()
    project.write("src/main.stet", PROGRAM)
    return project.output("\n".join(names)).split("\n")[:-1]


# Returns the positions of the line's characters, in the order that they're shown.
def order_of(line, direction):
    order = (ctypes.c_int * len(line))()
    base = ctypes.byref(ctypes.c_uint32(direction))
    assert fribidi.fribidi_log2vis(line.encode("utf-32-le"), len(line), base, None, None, order, None)
    return list(order)


# Unicode has letters of right-to-left scripts only in its first two planes, and nothing but
# ideographs, tags, selectors and private use above them.
singles = [chr(code) for code in range(0x20000) if code != 10 and not 0xD800 <= code <= 0xDFFF]
mixes = ["".join(mix) for mix in itertools.product("a7 ()\u05d0\u0632\u0663\u0301\u200d", repeat=4)]
names = singles + mixes
lines = lines_for(names)
assert len(lines) == len(names) * len(ENDS)

for (name, end), line in zip(itertools.product(names, ENDS), lines):
    assert line.endswith(end)

    # All but the two names has to be shown where it's stored.
    middle = line.index(MIDDLE)
    fixed = [*range(middle, middle + len(MIDDLE)), *range(len(line) - len(end), len(line))]
    for direction in LEFT_TO_RIGHT, GUESSING:
        order = order_of(line, direction)
        assert all(order[at] == at for at in fixed), f"the name {name!a} moves a cell"

    # A letter that reads from left to right is no reason for a mark.
    if all(unicodedata.bidirectional(c) == "L" for c in name):
        assert MARK not in line, f"the name {name!a} is marked"
