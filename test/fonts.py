#!/usr/bin/env python3
"""Measures the words on the pictures in Chromium, in each font that they're likely to be set in."""
import itertools
import shutil
import subprocess
from collections import namedtuple
from pathlib import Path

from browser import are_apart, measure, skip
from pages import LEVELS, pictures_in, run, with_longest_hints

FONTS = ["Liberation Sans", "DejaVu Sans"]
MM = 4  # A picture has this many units to the millimeter.

# Replaces the page with the parts of each picture, and the box around each in the picture's units.
# A bean's box is its outline's, since a browser counts the stripes that are clipped off.
MEASURE = """<script>
for (const bean of document.querySelectorAll(":not(defs *):is(use)")) {
  if (!/cup|cross|strike/.test(bean.getAttribute("href"))) bean.setAttribute("href", "#outline");
}
document.body.textContent = JSON.stringify([...document.querySelectorAll("svg")].map(svg => {
  const page = svg.getBoundingClientRect(), scale = svg.viewBox.baseVal.width / page.width;
  return [...svg.querySelectorAll(":not(defs *):is(text, use, rect, path)")].map(part => {
    const box = part.getBoundingClientRect();
    const sides = [box.left - page.x, box.top - page.y, box.right - page.x, box.bottom - page.y];
    const kind = part.getAttribute("href") ?? part.tagName;
    return [kind, part.textContent, sides.map(side => side * scale)];
  });
}));
</script>"""

Part = namedtuple("Part", "kind words box")


def measure_in(font, pictures):
    style = f'<style>svg {{ display: block; font-family: "{font}" }}</style>'
    pages = measure(f'<meta charset="utf-8">{style}<body>{"".join(pictures)}{MEASURE}')
    assert len(pages) == len(pictures)
    return [[Part(*part) for part in page] for page in pages]


def grown(box, by):
    left, top, right, bottom = box
    return left - by, top - by, right + by, bottom + by


def is_inside(inner, outer):
    return all(outer[side] <= inner[side] and inner[side + 2] <= outer[side + 2] for side in (0, 1))


def is_clear_of(words, other):
    if other.kind in ("rect", "#cup") and is_inside(words.box, other.box):
        return True
    if other.kind == "text" and abs(words.box[3] - other.box[3]) < MM:
        # Labels that share a line mustn't be read as one.
        return are_apart(grown(words.box, 2 * MM), other.box)
    return are_apart(words.box, other.box)


def faults_on(page):
    # The paper is drawn first. A sheet's cutting lines are its one path that covers the paper.
    paper, *parts = page
    _, _, width, height = paper.box
    pieces = [paper.box]
    if parts[-1].kind == "path" and is_inside(grown(paper.box, -1), parts[-1].box):
        parts.pop()
        corners = itertools.product((0, width / 2), (0, height / 2))
        pieces = [(x, y, x + width / 2, y + height / 2) for x, y in corners]

    labels = [part for part in parts if part.kind == "text"]
    assert len(labels) > 10
    for words in labels:
        if not any(is_inside(grown(words.box, 5 * MM), piece) for piece in pieces):
            yield f"{words.words!r} is within 5 mm of an edge or a cutting line"
        for other in parts:
            if other is not words and not is_clear_of(words, other):
                yield f"{words.words!r} runs into {other.words or other.kind!r}"


def all_pictures():
    """Yields every kind of picture at every level, with the shortest and longest numbers."""
    for first in (1, 2**63 - 1000):
        for level in LEVELS:
            yield run("card", "-l", level, "-n", first).decode()
            run("pack", "sheets", "-l", level, "-n", first)
        run("class", "set", "--easy=2", "--medium=2", "--hard=2", "-n", first, "--head-start")
        yield from pictures_in("set/cards.html") + pictures_in("set/answers.html")
    for path in Path("sheets").iterdir():
        yield path.read_text("utf-8")


for font in FONTS:
    if not shutil.which("fc-list") or not subprocess.check_output(["fc-list", font]):
        skip(f"{font} isn't installed")

pictures = [with_longest_hints(svg)[0] for svg in all_pictures()]
faults = {
    f"{font}: {fault}"
    for font in FONTS
    for page in measure_in(font, pictures)
    for fault in faults_on(page)
}
assert not faults, "\n".join(sorted(faults))
