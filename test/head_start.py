#!/usr/bin/env python3
"""Reads the crosses on class sets with head starts, and solves each card afresh beside its cross.

Each cross has to agree with the list and with what `card` gives. Apart from the crosses and the
words above the cups, a set's files have to be byte for byte those made without the option.
"""
import re
from pathlib import Path

from pages import KINDS, LEVELS, make_class, run, solve
from pages import read_clues, read_cups, read_page, read_places

WORDS = "One is crossed out for you."

# The instruction above the cups moves up to make room for those words.
USUAL_INSTRUCTION_Y, RAISED_INSTRUCTION_Y = 398, 389


def beans_in_order(level):
    cups, kinds, _ = LEVELS[level]
    return [(cup, kind) for cup in range(cups) for kind in KINDS[:kinds]]


def fair_head_starts(level, clues):
    """Returns each wrong bean that leaves two rows or more, whichever clue is dropped."""
    [answer] = solve(level, clues)
    without_each = [solve(level, clues[:at] + clues[at + 1 :]) for at in range(len(clues))]
    return [
        (cup, kind)
        for cup, kind in beans_in_order(level)
        if kind != answer[cup]
        and all(sum(row[cup] != kind for row in rows) > 1 for rows in without_each)
    ]


def check_card(card, line, plain_line):
    level, number = plain_line.level, plain_line.number
    assert card == read_page(run("card", "-l", level, "-n", number, "--head-start")), line

    left = read_cups(card)
    crossed = [(cup, kind) for cup, kind in beans_in_order(level) if kind not in left[cup]]
    assert crossed == fair_head_starts(level, read_clues(card))[:1], line
    assert line == plain_line._replace(head_start=crossed[0] if crossed else None)
    assert [item.words for item in card].count(WORDS) == len(crossed), line

    # A bold cross on a faded bean shows in black and white, even if the bean is black.
    crosses = [item for item in card if item.shape == "cross"]
    faded = [item for item in card if item.opacity < 1]
    assert [(item.x, item.y) for item in faded] == [(item.x, item.y) for item in crosses]
    assert all(item.shape in KINDS and item.opacity <= 0.4 for item in faded)


def without_head_starts(html):
    html = re.sub(r'<g opacity="0.4">(<use [^>]*>\n)</g><use href="#cross" [^>]*>\n', r"\1", html)
    raised = rf'y="{RAISED_INSTRUCTION_Y}"(.*\n)<text [^>]*>{WORDS}</text>\n'
    return re.sub(raised, rf'y="{USUAL_INSTRUCTION_Y}"\1', html)


def check(first, **counts):
    options = ["-n", first, *(f"--{level}={count}" for level, count in counts.items())]
    plain_lines = make_class("plain", *options)
    lines = make_class("set", *options, "--head-start")
    cards = [card for card in read_places("set/cards.html") if card]
    assert len(cards) == len(lines) == len(plain_lines) == sum(counts.values())
    for card, line, plain_line in zip(cards, lines, plain_lines):
        check_card(card, line, plain_line)

    # Nothing else changes, seen or unseen, so what no_giveaway.py finds holds here too.
    assert Path("set/answers.html").read_bytes() == Path("plain/answers.html").read_bytes()
    plain_cards = Path("plain/cards.html").read_text("utf-8")
    assert without_head_starts(Path("set/cards.html").read_text("utf-8")) == plain_cards


check(1, easy=60, medium=45, hard=15)
check(10_784, easy=3)  # Easy 10785 can have no head start.
check(2**63 - 1, easy=1, medium=1, hard=1)
