#!/usr/bin/env python3
# Follows README.md's steps for banning the default, in projects with several commands and pages.
import re
import subprocess
import tempfile
from pathlib import Path

PACKAGE = Path.cwd()
README = (PACKAGE / "README.md").read_text()
BANS = "nobody may use survey/snowpack.convert_with_default_density", "nobody may use other opt-outs"

# A module whose `total` makes one call, for a stake with no pit.
MODULE = """import survey/snowpack { Limits, Position, Stake }
import time { Date }

pub fn total() -> snowpack.Total {
  date = Date { year: 2027, month: 1, day: 5 }
  stakes = [Stake { name: "A1", position: Position { east_m: 0, north_m: 0 }, date, depth_mm: 980 }]
  limits = Limits { max_distance_m: 250, max_days: 3 }
  snowpack.%s.total
}
"""
STRICT = MODULE % "convert(stakes, [], limits)"
LENIENT = MODULE % "convert_with_default_density(stakes, [], limits, 300)"


# Quotes the words that the next lines act on, so that README.md can't change without them.
def readme_says(words):
    assert words in README, f"README.md no longer says: {words}"


# Returns the text of package.stet once the steps are done.
def with_ban(text, ban):
    readme_says(ban)
    readme_says("put this in your program's package.stet, or add the second line to the `limits` block")
    if not re.search(r"^limits", text, re.M):
        return f"{text}\nlimits\n  {ban}\n"
    return re.sub(r"^limits.*\n", rf"\g<0>  {ban}\n", text, count=1, flags=re.M)


class Project:
    def __init__(self, work, *starter):
        self.top = Path(tempfile.mkdtemp(dir=work))
        if starter:
            self.stet("new", ".", *starter).check_returncode()
        else:
            self.write("package.stet", (PACKAGE / "package.stet").read_text())
        self.stet("add", PACKAGE, "survey/snowpack").check_returncode()
        self.settings = self.read("package.stet")

        # For the path of each command and page, what `stet build` takes, and its module with `total`.
        self.programs = {}

    def stet(self, *args):
        return subprocess.run(
            ["stet", *args], cwd=self.top, text=True, stdout=subprocess.PIPE, stderr=subprocess.STDOUT
        )

    def read(self, path):
        return (self.top / path).read_text()

    def write(self, path, text):
        (self.top / path).parent.mkdir(parents=True, exist_ok=True)
        (self.top / path).write_text(text)

    def add_program(self, path, source, build_args):
        module = Path(source).with_name("snow.stet")
        self.write(module, STRICT)
        self.programs[path] = build_args, module

    def add_command(self, path):
        self.write(path, 'import ./snow\n\nfn main() { Console.print("{snow.total()}") }\n')
        self.add_program(path, path, [path])

    def show_total_on_page(self):
        app = "site/src/app.stet"
        screen = 'view Snow() at "/snow" { <p>"{snow.total()}"</p> }\n'
        self.write(app, f"import ./snow\n{self.read(app)}\n{screen}")
        self.add_program("site", app, [])

    # Expects each program to build as it is, but not if it asks for the default.
    def expect_banned(self, settings):
        self.write("package.stet", settings)
        for path, (args, module) in self.programs.items():
            built = self.stet("build", *args)
            assert built.returncode == 0, f"{path} doesn't build under:\n{settings}\n{built.stdout}"

            self.write(module, LENIENT)
            built = self.stet("build", *args)
            assert built.returncode != 0, f"{path} got the default under:\n{settings}"
            refusal = rf"^{module}:.*error: over-limits:.*convert_with_default_density"
            assert re.search(refusal, built.stdout, re.M), built.stdout
            self.write(module, STRICT)


def test_a_second_command(work):
    project = Project(work)
    project.add_command("src/main.stet")
    project.add_command("src/export/main.stet")
    for ban in BANS:
        project.expect_banned(with_ban(project.settings + "\nlimits src/main.stet\n  may read args\n", ban))


def test_a_web_apps_page(work):
    project = Project(work, "web", "full-stack", "no-accounts")
    project.show_total_on_page()
    for ban in BANS:
        project.expect_banned(with_ban(project.settings, ban))


with tempfile.TemporaryDirectory() as work:
    test_a_second_command(work)
    test_a_web_apps_page(work)
