#!/usr/bin/env python3
# Follows README.md's steps for banning the default, in projects with several commands and pages.
# Whatever limits blocks a project starts with, none of its programs may then get the default.
import itertools
import re
import subprocess
import sys
import tempfile
from pathlib import Path

PACKAGE = Path.cwd()
README = (PACKAGE / "README.md").read_text()
BANS = "nobody may use survey/snowpack.convert_with_default_density", "nobody may use other opt-outs"

# Building the web apps takes minutes, so it's left to slow/ban.sh. A check applies the same limits.
WEB_COMMAND = "build" if "--build-web-apps" in sys.argv else "check"

# A module whose `total` makes one call, for a stake with no pit.
MODULE = """import survey/snowpack { Limits, Position, Stake }
import time { Date }

pub fn total() -> snowpack.Total {
  date = Date { year: 2027, month: 1, day: 5 }
  stakes = [Stake { name: "A1", position: Position { east_m: 0, north_m: 0 }, date, depth_mm: 980 }]
  limits = Limits { max_distance_m: 250, max_days: 3 }
  snowpack.%s.total
}
"""
STRICT = MODULE % "convert(stakes, [], limits)"
LENIENT = MODULE % "convert_with_default_density(stakes, [], limits, 300)"


# Quotes the words that the next lines act on, so that README.md can't change without them.
def readme_says(words):
    assert words in README, f"README.md no longer says: {words}"


# Whether a block with this path applies to the command or the page.
def covers(path, program):
    return path in ("", program) or program.startswith(f"{path}/")


# Returns the text of package.stet once the steps are done.
def with_ban(text, programs, ban):
    readme_says("If package.stet has no `limits` block, add one with no path.")
    readme_says("Otherwise add `limits PATH` for each command and page that no block covers.")
    paths = re.findall(r"^limits ?(.*)", text, re.M)
    if not paths:
        text += "\nlimits\n"
    else:
        for program in programs:
            if not any(covers(path, program) for path in paths):
                text += f"\nlimits {program}\n"

    readme_says(f"Add the line `{BANS[0]}` to every block")
    readme_says(f"you can write `{BANS[1]}` instead")
    text = re.sub(r"^limits.*\n", rf"\g<0>  {ban}\n", text, flags=re.M)

    readme_says("Take `convert_with_default_density` out of any `only` line that names it.")
    return re.sub(r"^  only .*convert_with_default_density\n", "", text, flags=re.M)


class Project:
    def __init__(self, work, *starter):
        self.top = Path(tempfile.mkdtemp(dir=work))
        if starter:
            self.stet("new", ".", *starter).check_returncode()
        else:
            self.write("package.stet", (PACKAGE / "package.stet").read_text())
        self.stet("add", PACKAGE, "survey/snowpack").check_returncode()
        self.settings = self.read("package.stet")

        # For the path of each command and page, the arguments that build it, and its module with `total`.
        self.programs = {}

    def stet(self, *args):
        return subprocess.run(
            ["stet", *args], cwd=self.top, text=True, stdout=subprocess.PIPE, stderr=subprocess.STDOUT
        )

    def read(self, path):
        return (self.top / path).read_text()

    def write(self, path, text):
        (self.top / path).parent.mkdir(parents=True, exist_ok=True)
        (self.top / path).write_text(text)

    def add_program(self, path, source, args):
        module = Path(source).with_name("snow.stet")
        self.write(module, STRICT)
        self.programs[path] = args, module

    def add_command(self, path):
        self.write(path, 'import ./snow\n\nfn main() { Console.print("{snow.total()}") }\n')
        self.add_program(path, path, ["build", path])

    def show_total_on_page(self):
        app = "site/src/app.stet"
        screen = 'view Snow() at "/snow" { <p>"{snow.total()}"</p> }\n'
        self.write(app, f"import ./snow\n{self.read(app)}\n{screen}")
        self.add_program("site", app, [WEB_COMMAND])

    def print_total_in_server(self):
        main = "src/main.stet"
        code = self.read(main).replace("fn main() {", 'fn main() {\n  Console.print("{snow.total()}")')
        self.write(main, f"import ./snow\n{code}")
        self.add_program(main, main, [WEB_COMMAND])

    # Expects each program to build as it is, but not if it asks for the default.
    def expect_banned(self, settings):
        self.write("package.stet", settings)
        for path, (args, module) in self.programs.items():
            built = self.stet(*args)
            assert built.returncode == 0, f"{path} doesn't build under:\n{settings}\n{built.stdout}"

            self.write(module, LENIENT)
            built = self.stet(*args)
            assert built.returncode != 0, f"{path} got the default under:\n{settings}"
            refusal = rf"^{module}:.*error: over-limits:.*convert_with_default_density"
            assert re.search(refusal, built.stdout, re.M), built.stdout
            self.write(module, STRICT)


# Lists each way to have blocks with some of these paths. A program can't be under two.
def layouts(paths, programs):
    for count in range(len(paths) + 1):
        for chosen in itertools.combinations(paths, count):
            if all(sum(covers(path, program) for path in chosen) <= 1 for program in programs):
                yield chosen


def test_commands(work):
    project = Project(work)
    for path in "src/main.stet", "src/export/main.stet", "tools/check.stet":
        project.add_command(path)

    for paths in layouts(["", "src", "src/export", *project.programs], project.programs):
        blocks = "".join(f"\nlimits {path}".rstrip() + "\n  may read args\n" for path in paths)
        for ban in BANS:
            project.expect_banned(with_ban(project.settings + blocks, project.programs, ban))


# The starter has a block for its server and one for its page. Either or both may be missing.
def test_a_web_app(work):
    project = Project(work, "web", "full-stack", "no-accounts")
    project.show_total_on_page()
    project.print_total_in_server()
    for missing in layouts(list(project.programs), project.programs):
        settings = project.settings
        for path in missing:
            settings = re.sub(rf"^limits {path}\n(  .*\n)*", "", settings, flags=re.M)
        for ban in BANS:
            project.expect_banned(with_ban(settings, project.programs, ban))


def test_a_web_app_with_accounts(work):
    project = Project(work, "web", "full-stack")
    project.show_total_on_page()
    project.expect_banned(with_ban(project.settings, project.programs, BANS[0]))

    needed = "only src/account_mail may use Transport.implement"
    readme_says(needed)
    settings = with_ban(project.settings, project.programs, BANS[1])
    project.expect_banned(settings.replace("limits src/main.stet\n", f"limits src/main.stet\n  {needed}\n"))


# `other opt-outs` leaves out whatever another line of its block names.
def test_a_project_that_allowed_the_default(work):
    project = Project(work)
    project.add_command("src/main.stet")
    block = "\nlimits\n  only src/snow may use survey/snowpack.convert_with_default_density\n"
    for ban in BANS:
        project.expect_banned(with_ban(project.settings + block, project.programs, ban))


with tempfile.TemporaryDirectory() as work:
    test_commands(work)
    test_a_web_app(work)
    test_a_web_app_with_accounts(work)
    test_a_project_that_allowed_the_default(work)
