#!/usr/bin/env python3
"""Prints three class sets from Chromium, and counts their A4 pages.

It also looks for overlaps on a full answer sheet with the longest numbers and hints, and on cards
with head starts. Unlike fonts.py it uses whatever font there is, so it needs only Chromium.
"""
import re
from pathlib import Path

from browser import browse
from overlaps import BEAN, faults_on, is_framed_by, measure
from pages import make_class, pictures_in, with_longest_hints


def check_printing(path, page_count):
    Path("printed.pdf").unlink(missing_ok=True)
    browse(path, "--print-to-pdf=printed.pdf")
    sizes = re.findall(rb"/MediaBox \[0 0 (\S+) (\S+)\]", Path("printed.pdf").read_bytes())
    in_mm = [tuple(round(float(points) / 72 * 25.4) for points in size) for size in sizes]
    assert in_mm == [(210, 297)] * page_count, (path, in_mm)


def measure_faultless(pictures):
    pages = measure(pictures)
    faults = [fault for page in pages for fault in faults_on(page)]
    assert not faults, "\n".join(faults)
    return pages


def check_answer_sheet(path, entry_count):
    pictures, hint_counts = zip(*map(with_longest_hints, pictures_in(path)))
    assert sum(hint_counts) == entry_count
    parts = sum(measure_faultless(pictures), [])
    assert sum(part.kind in ("text", BEAN) for part in parts) > 5 * entry_count


def check_head_starts(path, card_count):
    """Each card has two lines above its cups, and neither has strayed into a clue's panel."""
    lines = [
        line
        for page in measure_faultless(pictures_in(path))
        for line in page
        if line.words.startswith(("Cross out", "One is crossed out"))
        and not any(is_framed_by(line, other) for other in page[1:])  # The first is the paper.
    ]
    assert len(lines) == 2 * card_count, lines


make_class("set", "--easy", 60, "--medium", 60, "-n", 1)
check_printing("set/cards.html", 30)
check_printing("set/answers.html", 3)

make_class("set", "--easy", 20, "--medium", 18, "--hard", 3, "-n", 2**63 - 1000)
check_printing("set/cards.html", 11)
check_printing("set/answers.html", 2)
check_answer_sheet("set/answers.html", 41)

make_class("set", "--easy", 2, "--medium", 2, "--hard", 2, "-n", 1, "--head-start")
check_printing("set/cards.html", 2)
check_head_starts("set/cards.html", 6)
