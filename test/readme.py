#!/usr/bin/env python3
"""Runs README.md's examples with the built program, and compares their output with what's shown."""
import difflib
import os
import pathlib
import shlex
import shutil
import subprocess

project = pathlib.Path(__file__).resolve().parent.parent
readme = (project / "README.md").read_text().splitlines()
shown = [line[4:] for line in readme if line.startswith("    ")]

# This stands in for the first command.
assert shown.pop(0) == "$ stet build"
os.mkdir("tmp")
shutil.copy(os.environ["PROGRAM"], "tmp/main")
shutil.copytree(project / "examples", "examples")

commands = [line for line in shown if line.startswith("$ ")]
script = "exec 2>&1\n" + "".join(f"echo {shlex.quote(line)}\n{line[2:]}\n" for line in commands)
result = subprocess.run(["sh", "-e", "-c", script], stdout=subprocess.PIPE, text=True)
printed = result.stdout.splitlines()
assert printed == shown, "\n".join(difflib.unified_diff(shown, printed, lineterm=""))
assert result.returncode == 0
