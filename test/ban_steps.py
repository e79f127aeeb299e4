#!/usr/bin/env python3
# Follows README.md's steps for banning the default, in projects with several commands and pages.
# Whatever limits blocks a project starts with, none of its programs may then get the default.
import itertools
import re
import sys
from pathlib import Path

from projects import BANS, LENIENT, STRICT, Project, covers, main_that_prints, readme_says, total_module, with_ban

# Building the web apps takes minutes, so it's left to slow/ban.sh. A check applies the same limits.
WEB_COMMAND = "build" if "--build-web-apps" in sys.argv else "check"


# A project in which each command and page shows a total, from a module of its own.
class Programs(Project):
    def __init__(self, *starter):
        super().__init__(*starter)
        self.settings = self.read("package.stet")

        # For the path of each command and page, the arguments that build it, and its module with `total`.
        self.programs = {}

    def add_program(self, path, source, args):
        module = Path(source).with_name("snow.stet")
        self.write(module, total_module(STRICT))
        self.programs[path] = args, module

    def add_command(self, path):
        self.write(path, "import ./snow\n" + main_that_prints("snow.total()"))
        self.add_program(path, path, ["build", path])

    def show_total_on_page(self):
        app = "site/src/app.stet"
        screen = 'view Snow() at "/snow" { <p>"{snow.total()}"</p> }\n'
        self.write(app, f"import ./snow\n{self.read(app)}\n{screen}")
        self.add_program("site", app, [WEB_COMMAND])

    def print_total_in_server(self):
        main = "src/main.stet"
        code = self.read(main).replace("fn main() {", 'fn main() {\n  Console.print("{snow.total()}")')
        self.write(main, f"import ./snow\n{code}")
        self.add_program(main, main, [WEB_COMMAND])

    # Expects each program to build as it is, but not if it asks for the default.
    def expect_banned(self, settings):
        self.write("package.stet", settings)
        for args, module in self.programs.values():
            self.expect_success(*args)
            self.write(module, total_module(LENIENT))
            self.expect_default_refused(args, "over-limits", f"{module}:")
            self.write(module, total_module(STRICT))


def subsets(items):
    for count in range(len(items) + 1):
        yield from itertools.combinations(items, count)


# Lists each way to have blocks with some of these paths. A program can't be under two.
def layouts(paths, programs):
    for chosen in subsets(paths):
        if all(sum(covers(path, program) for path in chosen) <= 1 for program in programs):
            yield chosen


def test_commands():
    project = Programs()
    for path in "src/main.stet", "src/export/main.stet", "tools/check.stet":
        project.add_command(path)

    for paths in layouts(["", "src", "src/export", *project.programs], project.programs):
        blocks = "".join(f"\nlimits {path}".rstrip() + "\n  may read args\n" for path in paths)
        for ban in BANS:
            project.expect_banned(with_ban(project.settings + blocks, project.programs, ban))


# The starter has a block for its server and one for its page. Either or both may be missing.
def test_a_web_app():
    project = Programs("web", "full-stack", "no-accounts")
    project.show_total_on_page()
    project.print_total_in_server()
    for missing in subsets(project.programs):
        settings = project.settings
        for path in missing:
            settings = re.sub(rf"^limits {path}\n(  .*\n)*", "", settings, flags=re.M)
        for ban in BANS:
            project.expect_banned(with_ban(settings, project.programs, ban))


def test_a_web_app_with_accounts():
    project = Programs("web", "full-stack")
    project.show_total_on_page()
    project.expect_banned(with_ban(project.settings, project.programs, BANS[0]))

    needed = "only src/account_mail may use Transport.implement"
    readme_says(needed)
    settings = with_ban(project.settings, project.programs, BANS[1])
    project.expect_banned(settings.replace("limits src/main.stet\n", f"limits src/main.stet\n  {needed}\n"))


# `other opt-outs` leaves out whatever another line of its block names.
def test_a_project_that_allowed_the_default():
    project = Programs()
    project.add_command("src/main.stet")
    block = "\nlimits\n  only src/snow may use survey/snowpack.convert_with_default_density\n"
    for ban in BANS:
        project.expect_banned(with_ban(project.settings + block, project.programs, ban))


test_commands()
test_a_web_app()
test_a_web_app_with_accounts()
test_a_project_that_allowed_the_default()
