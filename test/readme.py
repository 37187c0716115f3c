#!/usr/bin/env python3
# Runs the commands that README.md shows after a "$", and compares what they print with the page.
import os
import pathlib
import re
import subprocess
import textwrap

project = pathlib.Path(__file__).resolve().parent.parent
os.symlink(project / "example", "example")
os.mkdir("tmp")
os.symlink(os.environ["PROGRAM"], "tmp/main")

shown = re.findall(r"^    \$ (.*)\n((?:    [^$].*\n)*)", (project / "README.md").read_text(), re.MULTILINE)
assert shown, "README.md has no example"
for command, output in shown:
    done = subprocess.run(command, shell=True, capture_output=True, text=True, timeout=60)
    assert (done.stdout, done.stderr) == (textwrap.dedent(output), ""), done
