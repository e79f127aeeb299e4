#!/usr/bin/env python3
# Builds each program in README.md as an importer would, and compares what it prints with the text below it.
import re

from projects import README, Project, readme_says


def output_of(program):
    project = Project()
    project.write("src/main.stet", program)
    return project.output()


examples = re.findall(r"^```stet\n(.*?)^```\n```text\n(.*?)^```", README, re.M | re.S)
assert len(examples) == README.count("```stet") > 0, "each program needs its output just below it"
for program, shown in examples:
    printed = output_of(program)
    assert printed == shown, f"README.md shows:\n{shown}\nbut its program prints:\n{printed}"

# The first program is shown again with a default, by the last two lines of its report.
lenient = "snowpack.convert_with_default_density(readings, pits, limits, 300)"
readme_says(lenient)
report = output_of(examples[0][0].replace("snowpack.convert(readings, pits, limits)", lenient)).split("\n\n")[0]
readme_says("```text\n%s\n```" % "\n".join(report.splitlines()[-2:]))
