#!/usr/bin/env python3
"""Runs the built program with the wrong number of folders, and with --help."""
import os
import subprocess


def run(*arguments):
    return subprocess.run([os.environ["PROGRAM"], *arguments], capture_output=True, text=True)


for folders, complaint in [([], "too few"), (["one", "two"], "too many")]:
    result = run(*folders)
    assert (result.returncode, result.stdout) == (2, ""), result
    assert f"{complaint} arguments for FOLDER" in result.stderr, result

result = run("--help")
assert result.returncode == 0, result
for name in ["timetable", "crew", "duties", "breaks", "delays"]:
    assert f"{name}.csv" in result.stdout, result
