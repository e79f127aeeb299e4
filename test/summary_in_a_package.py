#!/usr/bin/env python3
# A package that asks for a winter summary can be added to a program. There, stet has to prove the
# summary's guards with little help from its claims.
from projects import Project, main_that_prints

HELPER = """import survey/snowpack { Limits }

pub fn text() -> Text {
  snowpack.convert([], [], Limits { max_distance_m: 250, max_days: 3 }).winter_summary(2).report()
}
"""

project = Project()
project.add_helper_package(HELPER)
project.write("src/main.stet", "import other/helper\n" + main_that_prints("helper.text()"))
assert "peak: none" in project.output().splitlines()
