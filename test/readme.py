#!/usr/bin/env python3
"""Pastes README.md's example into a shell, and compares what it prints with what's beside it."""
import os
import pathlib
import re
import subprocess

readme = (pathlib.Path(__file__).resolve().parent.parent / "README.md").read_text()
example = re.search(r"```sh\n(.*?)```", readme, re.DOTALL)[1].replace("7400", os.environ["PORT"])
os.mkdir("tmp")
os.symlink(os.environ["PROGRAM"], "tmp/main")

ended = subprocess.run(["sh"], input=example, capture_output=True, text=True, timeout=60)
assert (ended.returncode, ended.stderr) == (0, ""), ended
assert ended.stdout.splitlines() == re.findall(r"# -> (.*)", example), ended.stdout
