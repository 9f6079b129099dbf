#!/usr/bin/env python3
"""Runs the examples in README.md, in order, and checks that they print what the page shows."""
import os
import re
import shutil
import subprocess
from pathlib import Path

from tool import run

project = Path(__file__).resolve().parent.parent
page = (project / "README.md").read_text(encoding="utf-8")
(_, build), *blocks = re.findall(r"^```(\w+)\n(.*?)^```$", page, re.MULTILINE | re.DOTALL)

# The program is built already, so this stands in for the first example.
assert build == "stet build -o tmp/ballot-tree\n", build
os.mkdir("tmp")
os.symlink(os.environ["PROGRAM"], "tmp/ballot-tree")
shutil.copytree(project / "examples", "examples")

printed = ""
for kind, block in blocks:
    if kind == "sh":
        result = subprocess.run(["sh", "-ec", block], capture_output=True, encoding="utf-8")
        assert result.returncode == 0, result
        printed = result.stdout + result.stderr
    elif kind == "text":
        assert block in printed, (block, printed)
    elif kind == "csv":
        options = ["--names", "examples/names.txt", "--ranks", "Choice", "-o", "tmp/sample.tree"]
        run("load", "/dev/stdin", *options, input=block.encode())
    else:
        assert kind == "list", kind
        run("count", "-", input=block.encode())
