"""Measures pictures in Chromium, and finds the words and beans that have too little room."""
import itertools
import json
import re
from collections import namedtuple
from pathlib import Path

from browser import browse

MM = 4  # A picture has this many units to the millimeter.
PRINTER_MARGIN = 5 * MM  # A printer can't reach nearer than this to the edge.
LABEL_GAP = 2 * MM  # Labels on one line that were any closer would be read as one.
BEAN = "#outline"

# Replaces the page with the parts of each picture, and the box around each in the picture's units.
# A bean's box is its outline's, since a browser counts the stripes that are clipped off.
MEASURE = """<script>
for (const bean of document.querySelectorAll(":not(defs *):is(use)")) {
  if (!/cup|cross|strike/.test(bean.getAttribute("href"))) bean.setAttribute("href", "#outline");
}
document.body.textContent = JSON.stringify([...document.querySelectorAll("svg")].map(svg => {
  const page = svg.getBoundingClientRect(), scale = svg.viewBox.baseVal.width / page.width;
  return [...svg.querySelectorAll(":not(defs *):is(text, use, rect, path)")].map(part => {
    const box = part.getBoundingClientRect();
    const sides = [box.left - page.x, box.top - page.y, box.right - page.x, box.bottom - page.y];
    const kind = part.getAttribute("href") ?? part.tagName;
    return [kind, part.textContent, sides.map(side => side * scale)];
  });
}));
</script>"""

Part = namedtuple("Part", "kind words box")  # A box is (left, top, right, bottom).


def measure(pictures, font=None):
    """Returns each picture's parts. Without a font, Chromium picks one for itself."""
    family = f'font-family: "{font}"' if font else ""
    head = f'<meta charset="utf-8"><style>svg {{ display: block; {family} }}</style>'
    Path("measured.html").write_text(f'{head}<body>{"".join(pictures)}{MEASURE}', "utf-8")
    pages = json.loads(re.search(rb"<body>(.*)</body>", browse("measured.html", "--dump-dom"))[1])
    assert len(pages) == len(pictures)
    return [[Part(*part) for part in page] for page in pages]


def grown(box, by):
    left, top, right, bottom = box
    return left - by, top - by, right + by, bottom + by


def is_inside(inner, outer):
    return all(outer[side] < inner[side] and inner[side + 2] < outer[side + 2] for side in (0, 1))


def are_apart(a, b):
    return a[2] <= b[0] or b[2] <= a[0] or a[3] <= b[1] or b[3] <= a[1]


def is_framed_by(words, other):
    return other.kind in ("rect", "#cup") and is_inside(words.box, other.box)


def is_clear_of(words, other):
    if is_framed_by(words, other):
        return True
    if other.kind == "text" and abs(words.box[3] - other.box[3]) < MM:
        return are_apart(grown(words.box, LABEL_GAP), other.box)
    return are_apart(words.box, other.box)


def faults_on(page):
    # The paper is drawn first. A sheet's cutting lines are its one path that covers the paper.
    paper, *parts = page
    _, _, width, height = paper.box
    pieces = [paper.box]
    if parts[-1].kind == "path" and is_inside(grown(paper.box, -1), parts[-1].box):
        parts.pop()
        corners = itertools.product((0, width / 2), (0, height / 2))
        pieces = [(x, y, x + width / 2, y + height / 2) for x, y in corners]

    labels = [part for part in parts if part.kind == "text"]
    beans = [part for part in parts if part.kind == BEAN]
    assert len(labels) > 10 and beans
    for part in labels + beans:
        left, top, right, bottom = part.box
        assert left < right and top < bottom, part
        if not any(is_inside(grown(part.box, PRINTER_MARGIN), piece) for piece in pieces):
            yield f"{part.words or part.kind!r} is too near an edge or a cutting line"
    for words, other in itertools.product(labels, parts):
        if other is not words and not is_clear_of(words, other):
            yield f"{words.words!r} runs into {other.words or other.kind!r}"
    for bean, other in itertools.combinations(beans, 2):
        if not are_apart(bean.box, other.box):
            yield f"the beans at {bean.box} and {other.box} overlap"
