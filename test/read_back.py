#!/usr/bin/env python3
"""Reads the built program's cards and keys, and solves them afresh."""
import itertools
import re

from pages import KINDS, beans, read_answer, read_clues, read_cups, read_pack, read_page, run

LEVELS = {"easy": (3, 4, 3), "medium": (4, 4, 4), "hard": (4, 6, 5)}  # cups, kinds, clues


def score(guess, hidden):
    placed = sum(a == b for a, b in zip(guess, hidden))
    pairs = sum(min(guess.count(kind), hidden.count(kind)) for kind in set(guess))
    return placed, pairs - placed


def solve(level, clues):
    cups, kinds, _ = LEVELS[level]
    rows = itertools.product(KINDS[:kinds], repeat=cups)
    return [row for row in rows if all(score(guess, row) == marks for guess, marks in clues)]


def kinds_by_cup(rows):
    return [set(column) for column in zip(*rows)]


def check_card(level, items):
    cups, kinds, clue_count = LEVELS[level]
    clues = read_clues(items)
    assert len(clues) == clue_count
    [answer] = solve(level, clues)
    for at, (guess, _) in enumerate(clues):
        assert len(guess) == cups and guess != answer
        assert len(solve(level, clues[:at] + clues[at + 1 :])) > 1

    # Nothing is crossed out, and the only beans are in the guesses, the cups and the legend.
    assert read_cups(items) == [set(KINDS[:kinds])] * cups
    assert len(beans(items)) == cups * clue_count + cups * kinds + kinds
    return clues


def check_panel(items, top, clue, before, after):
    guess, (placed, misplaced) = clue
    words = [item.words for item in items]
    assert beans(item for item in items if item.x < 400 and item.y < top + 40) == guess
    assert f"{placed} in the right place" in words and f"{misplaced} in the wrong place" in words
    gone = len(before) - len(after)
    assert f"Rules out {gone:,} of {len(before):,} rows, leaving {len(after)}." in words
    assert read_cups(items) == kinds_by_cup(after)

    strip = [item for item in items if item.y > top + 140]
    listed = next((rows for rows in (before, after) if len(rows) <= 18), [])
    assert beans(strip) == sum(listed, ())
    struck = [
        beans(item for item in strip if item.y == strike.y and abs(item.x - strike.x) < 39)
        for strike in strip
        if strike.shape == "strike"
    ]
    assert struck == [row for row in listed if row not in after]


def follow_hint(level, items, clues):
    """Crosses out beans as the printed hint says, and returns the kinds left in each cup."""
    [hint] = [item.words for item in items if item.words.startswith("Hint")]
    order = re.fullmatch(r".* in the order ([1-9](, [1-9])*)\.", hint)[1]
    cups, kinds, _ = LEVELS[level]
    left = [set(KINDS[:kinds])] * cups
    for number in order.split(", "):
        guess, marks = clues[int(number) - 1]
        fewer = kinds_by_cup(row for row in itertools.product(*left) if score(guess, row) == marks)
        assert fewer != left, f"clue {number} crosses nothing out in: {hint}"
        left = fewer
    return left


def check_key(level, items, clues):
    left = [solve(level, clues[:used]) for used in range(len(clues) + 1)]
    tops = [item.y - 29 for item in items if re.fullmatch(r"Clue \d", item.words)]
    assert len(tops) == len(clues)
    assert [read_answer(items)] == left[-1]
    assert follow_hint(level, items, clues) == kinds_by_cup(left[-1])
    for at, top in enumerate(tops):
        panel = [item for item in items if top < item.y < top + 198]
        check_panel(panel, top, clues[at], left[at], left[at + 1])


for level in LEVELS:
    for number in [*range(1, 21), 2**63 - 1]:
        print(level, number)
        clues = check_card(level, read_page(run("card", "-l", level, "-n", number)))
        check_key(level, read_page(run("key", "-l", level, "-n", number)), clues)

for number, card, key in read_pack("hard", 101, 4):
    assert any(item.words.startswith(f"Hard card {number} ") for item in card)
    check_key("hard", key, check_card("hard", card))
