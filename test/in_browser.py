#!/usr/bin/env python3
"""Prints class sets from Chromium, and measures answer sheets and head starts there."""
import itertools
import re
from pathlib import Path

from browser import are_apart, browse, measure
from pages import make_class, run, with_longest_hints

# Replaces the page with the boxes around each picture's words and beans, in its own units. A bean's
# box is its outline's, since a browser counts the stripes that are clipped off.
MEASURE = """<script>
for (const bean of document.querySelectorAll("svg > g use")) bean.setAttribute("href", "#outline");
document.body.textContent = JSON.stringify([...document.querySelectorAll("svg")].map(svg => {
  const page = svg.getBoundingClientRect(), scale = 840 / page.width;
  return [...svg.querySelectorAll("text, svg > g use")].map(part => {
    const box = part.getBoundingClientRect();
    return [box.left - page.x, box.top - page.y, box.right - page.x, box.bottom - page.y]
      .map(side => side * scale);
  });
}));
</script>"""

# Replaces the page with each card's words, shapes and panels, and the box around each.
MEASURE_CARDS = """<script>
document.body.textContent = JSON.stringify(
  [...document.querySelectorAll("svg > g :is(text, use, rect)")].map(part => {
    const box = part.getBoundingClientRect();
    return [part.textContent, [box.left, box.top, box.right, box.bottom]];
  }));
</script>"""


def check_printing(path, page_count):
    Path("printed.pdf").unlink(missing_ok=True)
    browse(path, "--print-to-pdf=printed.pdf")
    sizes = re.findall(rb"/MediaBox \[0 0 (\S+) (\S+)\]", Path("printed.pdf").read_bytes())
    in_mm = [tuple(round(float(points) / 72 * 25.4) for points in size) for size in sizes]
    assert in_mm == [(210, 297)] * page_count, (path, in_mm)


def check_spacing(entry_count):
    html = Path("set/answers.html").read_text("utf-8")
    html, hint_count = with_longest_hints(html)
    assert hint_count == entry_count
    pages = measure(html + MEASURE)
    assert sum(map(len, pages)) > 5 * entry_count

    for boxes in pages:
        # A printer can't reach the outer 5 mm.
        for left, top, right, bottom in boxes:
            assert 20 < left < right < 820 and 20 < top < bottom < 1168, (left, top, right, bottom)
        for a, b in itertools.combinations(boxes, 2):
            assert are_apart(a, b), (a, b)


def check_head_start_words(card_count):
    """The new words overlap nothing, and nor does the line that moved up for them."""
    parts = measure(Path("set/cards.html").read_text("utf-8") + MEASURE_CARDS)
    lines = [part for part in parts if part[0].startswith(("One is crossed out", "Cross out"))]
    assert len(lines) == 2 * card_count
    for line, other in itertools.product(lines, parts):
        assert line is other or are_apart(line[1], other[1]), (line, other)


make_class("--easy", 60, "--medium", 60, "-n", 1)
check_printing("set/cards.html", 30)
check_printing("set/answers.html", 3)

make_class("--easy", 20, "--medium", 18, "--hard", 3, "-n", 2**63 - 1000)
check_printing("set/cards.html", 11)
check_printing("set/answers.html", 2)
check_spacing(41)

run("class", "set", "--easy", 2, "--medium", 2, "--hard", 2, "-n", 1, "--head-start")
check_printing("set/cards.html", 2)
check_head_start_words(6)
