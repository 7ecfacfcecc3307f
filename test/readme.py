#!/usr/bin/env python3
"""Runs both of README.md's examples, and compares all that they print with what it says."""
import os
import re
import shutil
import subprocess
from pathlib import Path

PROJECT = Path(__file__).resolve().parent.parent
README = (PROJECT / "README.md").read_text()


def only_match(pattern):
    [found] = re.findall(pattern, README, re.DOTALL)
    return found


def expect_output(command, expected):
    printed = subprocess.run(command, stdout=subprocess.PIPE, text=True, check=True).stdout
    assert printed == expected, f"README.md says:\n{expected}\nbut it prints:\n{printed}"


scenario = PROJECT / only_match(r"\n    out/drain (\S+)\n")
expect_output([os.environ["PROGRAM"], scenario], only_match(r"```text\n(.*?)```"))

# The library's example takes the place of the command, in a copy of the project.
shutil.copytree(PROJECT / "src", "example/src", ignore=shutil.ignore_patterns("*.tests"))
shutil.copy(PROJECT / "package.stet", "example")
Path("example/src/main.stet").write_text(only_match(r"```stet\n(.*?)```"))
expect_output(["stet", "run", "example/src/main.stet"], only_match(r"That prints `(.*?)`") + "\n")
