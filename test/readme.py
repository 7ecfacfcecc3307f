#!/usr/bin/env python3
"""Runs both of README.md's examples, and compares all that they print with what it says."""
import os
import re
import subprocess
import tempfile
from pathlib import Path

PROJECT = Path(__file__).resolve().parent.parent
README = (PROJECT / "README.md").read_text()


def only_match(pattern):
    [found] = re.findall(pattern, README, re.DOTALL)
    return found


def expect_output(command, expected, folder=None):
    printed = subprocess.check_output(command, cwd=folder, text=True)
    assert printed == expected, f"README.md says:\n{expected}\nbut it prints:\n{printed}"


scenario = PROJECT / only_match(r"\n    out/drain (\S+)\n")
expect_output([os.environ["PROGRAM"], scenario], only_match(r"```text\n(.*?)```"))

# The library's example runs as a user's would, in a project of its own that adds the library.
with tempfile.TemporaryDirectory() as scratch:
    user = Path(scratch) / "user"
    subprocess.run(["stet", "new", user, "tool", "empty"], check=True)
    package = only_match(r"\n    stet add DIR (\S+)\n")
    subprocess.run(["stet", "add", PROJECT, package], cwd=user, check=True)
    (user / "src/main.stet").write_text(only_match(r"```stet\n(.*?)```"))
    expect_output(["stet", "run"], only_match(r"That prints `(.*?)`") + "\n", folder=user)
