#!/usr/bin/env python3
"""Compares class sets' lists, cards and answer sheets with what `card` and `key` give.

It also times a file of 2,000 used cards.
"""
import os
import re
import time
from pathlib import Path

from pages import KINDS, beans, make_class, pictures_in, run
from pages import read_answer, read_hint, read_legend, read_page, read_places


def read_entries(svg):
    """Returns the name, row and hint on each line of a page of answers."""
    page = read_page(svg)
    assert read_legend(page) == [(kind, kind) for kind in KINDS]
    entries = []
    for name in (item for item in page if re.fullmatch(r"\w+ card \d+", item.words)):
        line = [item for item in page if abs(item.y - name.y) < 13]
        [_, hint] = [item.words for item in line if item.words]
        entries.append((name.words, beans(line), hint))
    return entries


def check(first, **counts):
    options = ["-n", first, *(f"--{level}={count}" for level, count in counts.items())]
    listed = make_class("set", *options)
    assert [card.level for card in listed] == [
        level for level, count in counts.items() for _ in range(count)
    ]
    assert len({card.row for card in listed}) == len(listed)
    assert sorted(os.listdir("set")) == ["answers.html", "cards.html"]

    cards, entries = [], []
    for level, number, row, _ in listed:
        cards.append(read_page(run("card", "-l", level, "-n", number)))
        key = read_page(run("key", "-l", level, "-n", number))
        assert row == read_answer(key), f"{level} {number}"
        entries.append((f"{level.title()} card {number}", row, read_hint(key)))

    assert read_places("set/cards.html") == cards + [[]] * (-len(cards) % 4)
    pages = [read_entries(svg) for svg in pictures_in("set/answers.html")]
    assert pages == [entries[at : at + 40] for at in range(0, len(entries), 40)]


def seconds_for(*options):
    start = time.monotonic()
    make_class("set", *options)
    return time.monotonic() - start


check(1, easy=60, medium=45, hard=15)
check(2**63 - 1000, easy=21, medium=17, hard=3)
check(2**63 - 1, hard=1)

Path("used.txt").write_text("".join(f"hard {number}\n" for number in range(1, 2001)))
added = seconds_for("--hard", 1, "-n", 1, "--used", "used.txt") - seconds_for("--hard", 1, "-n", 1)
assert added < 5, f"2,000 used cards added {added:.1f} s"
