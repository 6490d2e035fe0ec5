#!/usr/bin/env python3
"""Checks that README.md's examples of seasons and of levels in cases run as shown."""
import os
import subprocess
import textwrap
from pathlib import Path

project = Path(__file__).resolve().parent.parent
readme, shop = (project / "README.md").read_text(), project / "example" / "seasonal"
report = subprocess.run([os.environ["PROGRAM"], shop], check=True, capture_output=True, text=True).stdout
for shown in [(shop / "seasons.csv").read_text(), report[report.index("Recommended"):]]:
    assert textwrap.indent(shown, "    ") in readme, shown

command = [os.environ["PROGRAM"], project / "example", "--in-cases"]
report = subprocess.run(command, check=True, capture_output=True, text=True).stdout
table = report[report.index("Item "):report.index("== Paper Co ==")]
assert "    tmp/main example --in-cases\n" in readme and textwrap.indent(table, "    ") in readme, table
