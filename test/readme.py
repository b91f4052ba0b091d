#!/usr/bin/env python3
# Adds the package to a new project, as README.md says to, and runs each of that page's examples
# there. Each has to print just what's shown after it.
import pathlib
import re
import subprocess
import sys
import tempfile

package = pathlib.Path.cwd()
readme = (package / "README.md").read_text()
examples = re.findall(r"```stet\n([^`]*)```\n```\n([^`]*)```", readme)
if not examples or len(examples) != readme.count("```stet"):
    sys.exit("each example in README.md has to be followed by its output")


def stet(folder, *arguments):
    done = subprocess.run(["stet", *arguments], cwd=folder, capture_output=True, text=True)
    if done.returncode != 0:
        sys.exit(f"stet {arguments[0]} failed:\n{done.stdout}{done.stderr}")
    return done.stdout


with tempfile.TemporaryDirectory() as folder:
    stet(folder, "new", "caller", "tool", "empty")
    project = pathlib.Path(folder) / "caller"
    stet(project, "add", str(package), "forms/skiplogic")
    for number, (program, shown) in enumerate(examples, 1):
        (project / "src" / "main.stet").write_text(program)
        printed = stet(project, "run", "src/main.stet")
        if printed != shown:
            sys.exit(f"example {number} printed:\n{printed}")
