#!/usr/bin/env python3
# Follows README.md through its draw and its update, with the built program, $PROGRAM.
import os
import pathlib
import re
import subprocess

README = (pathlib.Path(__file__).resolve().parent.parent / "README.md").read_text()


def blocks_in(heading):
    section = README.split(f"\n## {heading}\n")[1].split("\n## ")[0]
    return dict(re.findall(r"^```(\w+)\n(.*?)^```$", section, re.MULTILINE | re.DOTALL))


draw, update = blocks_in("Run a draw"), blocks_in("Record an update")
os.mkdir("tmp")
os.symlink(os.environ["PROGRAM"], "tmp/main")


def run_on(source):
    pathlib.Path("tmp/draw.json").write_text(source)
    return subprocess.check_output(draw["sh"], shell=True, text=True)


assert run_on(draw["json"]) == draw["text"], "the draw prints what README.md shows"
updated = draw["json"].replace('"updates": []', update["json"])
assert run_on(updated) == update["text"], "the update prints what README.md shows"
