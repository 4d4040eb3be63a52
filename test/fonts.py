#!/usr/bin/env python3
"""Measures the words on the pictures in Chromium, in each font that they're likely to be set in."""
import shutil
import subprocess
from collections import namedtuple

from browser import are_apart, measure, skip
from pages import make_class, pictures_in, run

FONTS = ["Liberation Sans", "DejaVu Sans"]
MM = 4  # A picture has this many units to the millimeter.

# Replaces the page with the parts of each picture, and the box around each in the picture's units.
# A bean's box is its outline's, since a browser counts the stripes that are clipped off.
MEASURE = """<script>
document.body.textContent = JSON.stringify([...document.querySelectorAll("svg")].map(svg => {
  const page = svg.getBoundingClientRect(), scale = svg.viewBox.baseVal.width / page.width;
  return [...svg.querySelectorAll("text, use, rect, path")].filter(part => !part.closest("defs"))
    .map(part => {
      const kind = part.getAttribute("href") ?? part.tagName;
      if (svg.querySelector(`[id="${kind.slice(1)}"] [href="#edge"]`)) {
        part.setAttribute("href", "#outline");
      }
      const box = part.getBoundingClientRect();
      const sides = [box.left - page.x, box.top - page.y, box.right - page.x, box.bottom - page.y];
      return [kind, part.textContent, sides.map(side => side * scale)];
    });
}));
</script>"""

Part = namedtuple("Part", "kind words box")


def measure_in(font, pictures):
    style = f'<style>svg {{ display: block; font-family: "{font}" }}</style>'
    pages = measure(f'<meta charset="utf-8">{style}<body>{"".join(pictures)}{MEASURE}')
    assert len(pages) == len(pictures)
    return [[Part(*part) for part in page] for page in pages]


def box_of(page, start):
    return next(part.box for part in page if part.words.startswith(start))


def check_reported_places(font):
    make_class("--easy", 1, "-n", 1)
    pictures = [run("card", "-l", "easy", "-n", 1).decode(), *pictures_in("set/answers.html")]
    card, answers = measure_in(font, pictures)
    plain_bean = next(part.box for part in answers if part.kind == "#plain")
    results = {
        "title": are_apart(box_of(answers, "Beans Under the Cups"), plain_bean),
        "headings": box_of(card, "wrong place")[0] - box_of(card, "right place")[2] >= 2 * MM,
        "instruction": box_of(card, "One bean hides")[0] >= 5 * MM,
    }
    assert all(results.values()), (font, results)


for font in FONTS:
    if not shutil.which("fc-list") or not subprocess.check_output(["fc-list", font]):
        skip(f"{font} isn't installed")

for font in FONTS:
    check_reported_places(font)
