#!/usr/bin/env python3
# Each form of the ban has to stop the default wherever the call is written, and let `convert` through.
import re

from projects import BANS, LENIENT, STRICT, Project, main_that_prints, total_module, with_ban


def called_in_main(call):
    project = Project()
    project.write("src/main.stet", total_module(call) + main_that_prints("total()"))
    return project


def called_in_a_module(call):
    project = Project()
    project.write("src/helper.stet", total_module(call))
    project.write("src/main.stet", "import ./helper\n" + main_that_prints("helper.total()"))
    return project


# The package is granted the default, so only the ban can stop it.
def called_in_a_package(call):
    default = "snowpack.convert_with_default_density"
    project = Project()
    project.add_helper_package(total_module(call, uses=default))
    granted = re.sub(r"^\S+ other/helper.*\n", rf"\g<0>  may use {default}\n", project.read("package.stet"), flags=re.M)
    project.write("package.stet", granted)
    project.write("src/main.stet", "import other/helper\n" + main_that_prints("helper.total()"))
    return project


def banned(project, ban):
    project.write("package.stet", with_ban(project.read("package.stet"), ["src/main.stet"], ban))
    return project


for project_with in called_in_main, called_in_a_module, called_in_a_package:
    assert project_with(LENIENT).output() == "294 mm (DEFAULT: 294 mm of it rests on the default density)\n"
    for ban in BANS:
        assert banned(project_with(STRICT), ban).output() == "0 mm (PARTIAL: refused stakes are left out)\n"
        banned(project_with(LENIENT), ban).expect_default_refused(["build"], "over-limits")
