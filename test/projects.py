# What the scripts share: fresh projects that add this package, and README.md's way to ban the default.
import re
import subprocess
import tempfile
from pathlib import Path

PACKAGE = Path.cwd()
README = (PACKAGE / "README.md").read_text()
BANS = "nobody may use survey/snowpack.convert_with_default_density", "nobody may use other opt-outs"

STRICT = "convert(stakes, [], limits)"
LENIENT = "convert_with_default_density(stakes, [], limits, 300)"

# It's deleted when the script ends.
WORK = tempfile.TemporaryDirectory()


def uses_list(names):
    return f"uses {names} " if names else ""


# Returns a module whose `total` makes the call, STRICT or LENIENT, for a reading with no pit.
def total_module(call, uses=""):
    return """import survey/snowpack { Limits, Position, Stake }
import time { Date }

pub fn total() -> snowpack.Total %s{
  date = Date { year: 2027, month: 1, day: 5 }
  stakes = [Stake { name: "A1", position: Position { east_m: 0, north_m: 0 }, date, depth_mm: 980 }]
  limits = Limits { max_distance_m: 250, max_days: 3 }
  snowpack.%s.total
}
""" % (uses_list(uses), call)


def main_that_prints(expression, uses=""):
    return '\nfn main() %s{ Console.print("{%s}") }\n' % (uses_list(uses), expression)


# Quotes the words that the next lines act on, so that README.md can't change without them.
def readme_says(words):
    assert words in README, f"README.md no longer says: {words}"


# Whether a block with this path applies to the command or the page.
def covers(path, program):
    return path in ("", program) or program.startswith(f"{path}/")


# Returns the text of package.stet once README.md's steps are done.
def with_ban(text, programs, ban):
    readme_says("If package.stet has no `limits` block, add one with no path.")
    readme_says("Otherwise add `limits PATH` for each command and page that no block covers.")
    paths = re.findall(r"^limits ?(.*)", text, re.M)
    if not paths:
        text += "\nlimits\n"
    else:
        for program in programs:
            if not any(covers(path, program) for path in paths):
                text += f"\nlimits {program}\n"

    readme_says(f"Add the line `{BANS[0]}` to every block")
    readme_says(f"you can write `{BANS[1]}` instead")
    text = re.sub(r"^limits.*\n", rf"\g<0>  {ban}\n", text, flags=re.M)

    readme_says("Take `convert_with_default_density` out of any `only` line that names it.")
    return re.sub(r"^  only .*convert_with_default_density\n", "", text, flags=re.M)


# A project that has added the package. It's empty, unless it's given the arguments of a starter.
class Project:
    def __init__(self, *starter):
        self.top = Path(tempfile.mkdtemp(dir=WORK.name))
        if starter:
            self.expect_success("new", ".", *starter)
        else:
            self.write("package.stet", (PACKAGE / "package.stet").read_text())
        self.expect_success("add", PACKAGE, "survey/snowpack")

    def read(self, path):
        return (self.top / path).read_text()

    def write(self, path, text):
        (self.top / path).parent.mkdir(parents=True, exist_ok=True)
        (self.top / path).write_text(text)

    # Adds other/helper, a package of this one module, which has added snowpack too.
    def add_helper_package(self, module):
        library = Project()
        library.write("helper.stet", f"pub module\n{module}")
        self.expect_success("add", library.top, "other/helper")

    # Returns whether stet passed, and what it printed, with the settings that it ran under.
    def stet(self, *args):
        ran = subprocess.run(
            ["stet", *args], cwd=self.top, text=True, stdout=subprocess.PIPE, stderr=subprocess.STDOUT
        )
        return ran.returncode == 0, f"{ran.stdout}\nunder:\n{self.read('package.stet')}"

    def expect_success(self, *args):
        passed, output = self.stet(*args)
        assert passed, f"{args} failed:\n{output}"

    # Expects stet to fail with this error about the default, in a file whose path starts so.
    def expect_default_refused(self, args, error, path=""):
        passed, output = self.stet(*args)
        assert not passed, f"{args} let the default through:\n{output}"
        assert re.search(rf"^{path}.*error: {error}:.*convert_with_default_density", output, re.M), output

    # Builds src/main.stet, and returns what it prints.
    def output(self, stdin=""):
        self.expect_success("build")
        return subprocess.check_output([self.top / "tmp/main"], input=stdin.encode()).decode()
