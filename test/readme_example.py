#!/usr/bin/env python3
"""Runs README.md's example on the built server, and compares what it prints with what's shown."""
import os
import pathlib
import re
import shutil
import subprocess

if not shutil.which("curl"):
    pathlib.Path(os.environ["SKIP_FILE"]).write_text("the example needs curl")
    raise SystemExit

readme = (pathlib.Path(__file__).resolve().parent.parent / "README.md").read_text()


def blocks(language):
    return "".join(re.findall(rf"^```{language}\n(.*?)^```", readme, re.M | re.S))


script = blocks("sh").replace("tmp/main", '"$PROGRAM"').replace(":8080", ":$PORT")
ran = subprocess.run(
    ["sh", "-c", script + "wait"],
    env={**os.environ, "TMPDIR": os.getcwd()},
    stdout=subprocess.PIPE,
    stderr=subprocess.STDOUT,
    text=True,
    timeout=120,
)
assert blocks("text") and ran.stdout == blocks("text"), ran.stdout
