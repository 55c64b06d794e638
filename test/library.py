#!/usr/bin/env python3
# Adds the library to a new project, as README.md says to, and runs the README's example there.
import os
import pathlib
import re
import subprocess

LIBRARY = pathlib.Path(__file__).resolve().parent.parent


def stet(*arguments):
    run = subprocess.run(["stet", *arguments], capture_output=True, text=True)
    assert run.returncode == 0, f"stet {' '.join(arguments)}:\n{run.stdout}{run.stderr}"
    return run.stdout


stet("new", "office", "tool", "empty")
os.chdir("office")
stet("add", str(LIBRARY), "trail/permits")

section = (LIBRARY / "README.md").read_text().split("\n## The library\n")[1].split("\n## ")[0]
blocks = dict(re.findall(r"^```(\w+)\n(.*?)^```$", section, re.MULTILINE | re.DOTALL))
pathlib.Path("src/main.stet").write_text(blocks["stet"])
assert stet("run") == blocks["text"], "the example prints what README.md shows"
