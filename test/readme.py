#!/usr/bin/env python3
"""Checks that README.md's examples run as shown. It runs in an empty folder."""
import os
import re
import shutil
import subprocess
import textwrap
from pathlib import Path

project = Path(__file__).resolve().parent.parent
readme = (project / "README.md").read_text()
shutil.copytree(project / "example", "example")
os.mkdir("tmp")
os.symlink(os.path.abspath(os.environ["PROGRAM"]), "tmp/main")

# Every command has to succeed just as it's typed.
printed = {
    command: subprocess.run(command, shell=True, check=True, capture_output=True, text=True).stdout
    for command in re.findall(r"^    (tmp/main .*)$", readme, re.MULTILINE)
}


def expect_shown(text):
    assert textwrap.indent(text, "    ") in readme, text


expect_shown(printed["tmp/main example"])

expect_shown(Path("example/seasonal/seasons.csv").read_text())
report = printed["tmp/main example/seasonal"]
expect_shown(report[report.index("Recommended"):])

report = printed["tmp/main example --in-cases"]
expect_shown(report[report.index("Item "):report.index("== Paper Co ==")])
