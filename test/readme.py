#!/usr/bin/env python3
"""Runs README.md's shell blocks in order. A text block just after one is its whole output."""
import os
import pathlib
import re
import subprocess

readme = (pathlib.Path(__file__).resolve().parent.parent / "README.md").read_text()
examples = re.findall(r"```sh\n(.*?)```\n(?:```text\n(.*?)```)?", readme, re.DOTALL)
assert examples

os.mkdir("bin")
os.symlink(os.environ["PROGRAM"], "bin/pairnet")
os.environ["PATH"] = os.path.abspath("bin") + os.pathsep + os.environ["PATH"]
for commands, shown in examples:
    ended = subprocess.run(["sh", "-ec", commands], capture_output=True, text=True)
    assert (ended.returncode, ended.stderr) == (0, ""), f"{commands}failed with:\n{ended.stderr}"
    assert not shown or ended.stdout == shown, f"{commands}printed:\n{ended.stdout}"
