#!/usr/bin/env python3
# A ban only needs the function's `weakens`. It's `restricted` that makes a `uses` list name it,
# though only in the module that makes the call, which is why such a list isn't a ban.
from projects import LENIENT, STRICT, Project, main_that_prints, total_module


def project_with(call, uses):
    project = Project()
    project.write("src/main.stet", total_module(call) + main_that_prints("total()", uses))
    return project


project_with(STRICT, "Console").expect_success("check")
project_with(LENIENT, "Console, snowpack.convert_with_default_density").expect_success("check")
project_with(LENIENT, "Console").expect_default_refused(["check"], "missing-uses", "src/main.stet:")
