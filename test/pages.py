"""Runs the built program, and reads its pictures by where things are on the page."""
import itertools
import os
import re
import subprocess
import xml.etree.ElementTree as ElementTree
from collections import namedtuple
from pathlib import Path

SVG = "{http://www.w3.org/2000/svg}"
KINDS = ["plain", "black", "striped", "spotted", "half", "starred"]
LEVELS = {"easy": (3, 4, 3), "medium": (4, 4, 4), "hard": (4, 6, 5)}  # cups, kinds, clues

CARD_WIDTH, CARD_HEIGHT = 420, 594  # A sheet is two cards wide and two high.

# Above a key's panels, the beans on the left are the legend, and those on the right are the answer.
KEY_PANELS_TOP = 124
KEY_ANSWER_LEFT = 500

Item = namedtuple("Item", "y x shape words opacity width", defaults=[0])
Listed = namedtuple("Listed", "level number row head_start")  # A head start is (cup from 0, kind).


def run(*arguments):
    return subprocess.check_output([os.environ["PROGRAM"], *map(str, arguments)])


def score(guess, hidden):
    placed = sum(a == b for a, b in zip(guess, hidden))
    pairs = sum(min(guess.count(kind), hidden.count(kind)) for kind in set(guess))
    return placed, pairs - placed


def solve(level, clues):
    cups, kinds, _ = LEVELS[level]
    rows = itertools.product(KINDS[:kinds], repeat=cups)
    return [row for row in rows if all(score(guess, row) == marks for guess, marks in clues)]


def walk(element, x=0, y=0, opacity=1):
    opacity *= float(element.get("opacity", 1))
    if moved := re.match(r"translate\((\S+) (\S+)\)", element.get("transform", "")):
        x, y = x + int(moved[1]), y + int(moved[2])
    if element.tag == SVG + "use":
        yield Item(y, x, element.get("href")[1:], "", opacity)
    elif element.tag == SVG + "rect" and (x, y) != (0, 0):  # The one at 0, 0 is the paper.
        yield Item(y, x, "box", "", opacity, int(element.get("width")))
    elif element.tag == SVG + "text":
        yield Item(y + int(element.get("y")), x + int(element.get("x")), "", element.text, opacity)
    elif element.tag != SVG + "defs":
        for child in element:
            yield from walk(child, x, y, opacity)


def read_page(svg):
    """Returns every shape and label, from the top down and from left to right."""
    root = ElementTree.fromstring(svg)
    _, _, width, height = map(int, root.get("viewBox").split())
    defined = {element.get("id") for element in root.iter()} | {"box"}
    items = sorted(walk(root))
    for item in items:
        assert 0 < item.x < width and 0 < item.y < height, item
        assert item.words or item.shape in defined, item
    return items


def beans(items):
    return tuple(item.shape for item in items if item.shape in KINDS)


def read_legend(items):
    """Returns each name in the legend, with the bean that's drawn above it."""
    drawn = {(item.x, item.y): item.shape for item in items}
    return [(item.words, drawn[item.x, item.y - 22]) for item in items if item.words in KINDS]


def read_cups(items):
    """Returns the kinds in each cup that aren't crossed out."""
    crossed = {(item.x, item.y) for item in items if item.shape == "cross" and item.opacity > 0.1}
    kept = [item for item in items if (item.x, item.y) not in crossed]
    return [
        set(beans(item for item in kept if abs(item.x - cup.x) < 40 and 0 < item.y - cup.y < 108))
        for cup in items
        if cup.shape == "cup"
    ]


def read_clues(items):
    columns = {item.words: item.x for item in items}
    clues = []
    for number in (item for item in items if re.fullmatch(r"\d\.", item.words)):
        line = [item for item in items if abs(item.y - number.y) < 15]
        digits = {item.x: int(item.words) for item in line if item.words.isdigit()}
        marks = digits[columns["right place"]], digits[columns["wrong place"]]
        clues.append((beans(line), marks))
    return clues


def read_answer(key):
    return beans(item for item in key if item.y < KEY_PANELS_TOP and item.x > KEY_ANSWER_LEFT)


def read_hint(key):
    """Returns the order of the clues, as in "2, 1, 3, 2"."""
    [hint] = [item.words for item in key if item.words.startswith("Hint")]
    return re.fullmatch(r".* in the order ([1-9](, [1-9])*)\.", hint)[1]


def read_sheet(svg):
    """Returns what's in each of a sheet's four places, measured from that place's corner."""
    places = [[], [], [], []]
    for item in read_page(svg):
        (down, y), (across, x) = divmod(item.y, CARD_HEIGHT), divmod(item.x, CARD_WIDTH)
        places[2 * down + across].append(item._replace(y=y, x=x))
    return places


def read_pack(folder, level, first, count):
    """Makes a pack, and yields each card's number, its place on a sheet, and its key."""
    run("pack", folder, "-l", level, "-n", first, "-s", count // 4)
    for start in range(first, first + count, 4):
        sheet = Path(folder, f"{level}-cards-{start}-{start + 3}.svg").read_bytes()
        for number, card in enumerate(read_sheet(sheet), start):
            yield number, card, read_page(Path(folder, f"{level}-key-{number}.svg").read_bytes())


def pictures_in(path):
    """Returns a web page's pictures, which are all that its body may hold."""
    body = re.fullmatch(r".*?<body>\n(.*)</body>\n</html>\n", Path(path).read_text("utf-8"), re.S)[1]
    pictures = re.findall(r"<svg .*?</svg>\n", body, re.S)
    assert "".join(pictures) == body
    return pictures


def read_places(path):
    """Returns what's in each place on each sheet of a web page."""
    return [place for svg in pictures_in(path) for place in read_sheet(svg)]


def read_list_line(line):
    pattern = r"(\w+) ([1-9]\d*): (\w+(?: \w+)*)(?: \(cup ([1-9]) isn't (\w+)\))?"
    level, number, row, cup, kind = re.fullmatch(pattern, line).groups()
    return Listed(level, int(number), tuple(row.split()), (int(cup) - 1, kind) if cup else None)


def make_class(folder, *options):
    """Makes a class set, and returns its list."""
    lines = run("class", folder, *options).decode().splitlines()
    listed = [read_list_line(line) for line in lines]
    assert "--head-start" in options or not any(card.head_start for card in listed)
    return listed


def with_longest_hints(page):
    """Returns the page with each hint as long as one can be, and how many hints there were."""
    # Each step of a hint crosses out a bean, and a hard card has 20 to cross out.
    return re.subn(r"(?:(?<=>)|(?<=order ))\d(?:, \d)+(?=\.?<)", ", ".join(["5"] * 20), page)
