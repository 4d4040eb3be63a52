#!/usr/bin/env python3
"""Looks for overlaps on every kind of picture, in each font that it's likely to be set in.

It measures cards, sheets, keys and answer sheets of each level, with the longest numbers and hints,
by the rules in overlaps.py. It's skipped without Chromium or either font.
"""
import shutil
import subprocess
from pathlib import Path

from browser import skip
from overlaps import faults_on, measure
from pages import LEVELS, pictures_in, run, with_longest_hints

FONTS = ["Liberation Sans", "DejaVu Sans"]


def all_pictures():
    """Yields every kind of picture at every level, with the shortest and longest numbers."""
    for first in (1, 2**63 - 1000):
        for level in LEVELS:
            yield run("card", "-l", level, "-n", first).decode()
            run("pack", "sheets", "-l", level, "-n", first)
        run("class", "set", "--easy=2", "--medium=2", "--hard=2", "-n", first, "--head-start")
        yield from pictures_in("set/cards.html") + pictures_in("set/answers.html")
    for path in Path("sheets").iterdir():
        yield path.read_text("utf-8")


for font in FONTS:
    if not shutil.which("fc-list") or not subprocess.check_output(["fc-list", font]):
        skip(f"{font} isn't installed")

pictures = [with_longest_hints(svg)[0] for svg in all_pictures()]
faults = {
    f"{font}: {fault}"
    for font in FONTS
    for page in measure(pictures, font)
    for fault in faults_on(page)
}
assert not faults, "\n".join(sorted(faults))
