#!/usr/bin/env python3
"""Reads the built program's pictures by where things are on the page, and solves them afresh."""
import itertools
import os
import re
import subprocess
import xml.etree.ElementTree as ElementTree
from collections import namedtuple
from pathlib import Path

SVG = "{http://www.w3.org/2000/svg}"
KINDS = ["plain", "black", "striped", "spotted", "half", "starred"]
LEVELS = {"easy": (3, 4, 3), "medium": (4, 4, 4), "hard": (4, 6, 5)}  # cups, kinds, clues

Item = namedtuple("Item", "y x shape words")


def run(*arguments):
    return subprocess.check_output([os.environ["PROGRAM"], *map(str, arguments)])


def walk(element, x=0, y=0):
    if moved := re.match(r"translate\((\S+) (\S+)\)", element.get("transform", "")):
        x, y = x + int(moved[1]), y + int(moved[2])
    if element.tag == SVG + "use":
        yield Item(y, x, element.get("href")[1:], "")
    elif element.tag == SVG + "text":
        yield Item(y + int(element.get("y")), x + int(element.get("x")), "", element.text)
    elif element.tag != SVG + "defs":
        for child in element:
            yield from walk(child, x, y)


def read_page(svg):
    """Returns every shape and label, from the top down and from left to right."""
    root = ElementTree.fromstring(svg)
    _, _, width, height = map(int, root.get("viewBox").split())
    defined = {element.get("id") for element in root.iter()}
    items = sorted(walk(root))
    for item in items:
        assert 0 < item.x < width and 0 < item.y < height, item
        assert item.words or item.shape in defined, item
    return items


def beans(items):
    return tuple(item.shape for item in items if item.shape in KINDS)


def read_cups(items):
    """Returns the kinds in each cup that aren't crossed out."""
    crossed = {(item.x, item.y) for item in items if item.shape == "cross"}
    kept = [item for item in items if (item.x, item.y) not in crossed]
    return [
        set(beans(item for item in kept if abs(item.x - cup.x) < 40 and 0 < item.y - cup.y < 108))
        for cup in items
        if cup.shape == "cup"
    ]


def read_clues(items):
    columns = {item.words: item.x for item in items}
    clues = []
    for number in (item for item in items if re.fullmatch(r"\d\.", item.words)):
        line = [item for item in items if abs(item.y - number.y) < 15]
        digits = {item.x: int(item.words) for item in line if item.words.isdigit()}
        marks = digits[columns["right place"]], digits[columns["wrong place"]]
        clues.append((beans(line), marks))
    return clues


def score(guess, hidden):
    placed = sum(a == b for a, b in zip(guess, hidden))
    pairs = sum(min(guess.count(kind), hidden.count(kind)) for kind in set(guess))
    return placed, pairs - placed


def solve(level, clues):
    cups, kinds, _ = LEVELS[level]
    rows = itertools.product(KINDS[:kinds], repeat=cups)
    return [row for row in rows if all(score(guess, row) == marks for guess, marks in clues)]


def check_card(level, items):
    cups, kinds, clue_count = LEVELS[level]
    clues = read_clues(items)
    assert len(clues) == clue_count
    [answer] = solve(level, clues)
    for at, (guess, _) in enumerate(clues):
        assert len(guess) == cups and guess != answer
        assert len(solve(level, clues[:at] + clues[at + 1 :])) > 1

    # Nothing is crossed out, and the only beans are in the guesses, the cups and the legend.
    assert read_cups(items) == [set(KINDS[:kinds])] * cups
    assert len(beans(items)) == cups * clue_count + cups * kinds + kinds
    return clues


def check_panel(items, top, clue, before, after):
    guess, (placed, misplaced) = clue
    words = [item.words for item in items]
    assert beans(item for item in items if item.x < 400 and item.y < top + 40) == guess
    assert f"{placed} in the right place" in words and f"{misplaced} in the wrong place" in words
    gone = len(before) - len(after)
    assert f"Rules out {gone:,} of {len(before):,} rows, leaving {len(after)}." in words
    assert read_cups(items) == [set(column) for column in zip(*after)]

    strip = [item for item in items if item.y > top + 140]
    listed = next((rows for rows in (before, after) if len(rows) <= 18), [])
    assert beans(strip) == sum(listed, ())
    struck = [
        beans(item for item in strip if item.y == strike.y and abs(item.x - strike.x) < 39)
        for strike in strip
        if strike.shape == "strike"
    ]
    assert struck == [row for row in listed if row not in after]


def check_key(level, items, clues):
    left = [solve(level, clues[:used]) for used in range(len(clues) + 1)]
    tops = [item.y - 29 for item in items if re.fullmatch(r"Clue \d", item.words)]
    assert len(tops) == len(clues)
    assert [beans(item for item in items if item.y < tops[0] and item.x > 500)] == left[-1]
    for at, top in enumerate(tops):
        panel = [item for item in items if top < item.y < top + 198]
        check_panel(panel, top, clues[at], left[at], left[at + 1])


for level in LEVELS:
    for number in [*range(1, 21), 2**63 - 1]:
        print(level, number)
        clues = check_card(level, read_page(run("card", "-l", level, "-n", number)))
        check_key(level, read_page(run("key", "-l", level, "-n", number)), clues)

run("pack", "class", "-l", "hard", "-n", 101)
sheet = read_page(Path("class/hard-cards-101-104.svg").read_bytes())
for at, number in enumerate(range(101, 105)):
    quarter = [item for item in sheet if (item.y // 594, item.x // 420) == divmod(at, 2)]
    assert any(item.words.startswith(f"Hard card {number} ") for item in quarter)
    key = read_page(Path(f"class/hard-key-{number}.svg").read_bytes())
    check_key("hard", key, check_card("hard", quarter))
