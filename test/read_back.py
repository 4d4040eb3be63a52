#!/usr/bin/env python3
"""Reads the built program's cards and keys, and solves them afresh.

On each card it checks the instructions, and the numbers on the clues and columns. On each key it
checks the answer, counts, crosses, sentences, rows, bars and legend, and follows the printed hint.
"""
import itertools
import re

from pages import KINDS, LEVELS, beans, run, score, solve
from pages import read_answer, read_clues, read_cups, read_hint, read_legend, read_pack, read_page

# A pupil who is told other rules won't find the key's answer.
INSTRUCTIONS = [
    "One bean hides under each cup. Kinds may repeat, or be missing.",
    "These guesses are wrong. No bean counts twice in a score.",
    "Cross out beans until each cup has just one left.",
]


def kinds_by_cup(rows):
    return [set(column) for column in zip(*rows)]


def check_legend(level, items):
    _, kinds, _ = LEVELS[level]
    assert read_legend(items) == [(kind, kind) for kind in KINDS[:kinds]]


def check_cup_numbers(items):
    labels = {(item.x, item.y): item.words for item in items}
    for number, cup in enumerate((item for item in items if item.shape == "cup"), 1):
        assert labels[cup.x, cup.y + 15] == f"Cup {number}"


def check_column_headings(items, cups):
    """Each bean of a guess is below the name of its cup."""
    first_cup = next(item for item in items if item.shape == "cup")
    table = [item for item in items if item.y < first_cup.y]
    headings = [item for item in table if item.words.startswith("Cup ")]
    assert [item.words for item in headings] == [f"Cup {cup + 1}" for cup in range(cups)]
    assert {item.x for item in table if item.shape in KINDS} == {item.x for item in headings}


def check_clue_numbers(items, pattern, count):
    """Clues count from 1 down the page, which is how the hint names them."""
    numbers = [int(found[1]) for item in items if (found := re.fullmatch(pattern, item.words))]
    assert numbers == list(range(1, count + 1))


def check_card(level, number, items):
    assert any(item.words.startswith(f"{level.title()} card {number} ") for item in items)
    assert [item.words for item in items if item.words in INSTRUCTIONS] == INSTRUCTIONS
    check_legend(level, items)
    check_cup_numbers(items)

    cups, kinds, clue_count = LEVELS[level]
    check_column_headings(items, cups)
    check_clue_numbers(items, r"(\d)\.", clue_count)
    clues = read_clues(items)
    assert len(clues) == clue_count
    [answer] = solve(level, clues)
    for at, (guess, _) in enumerate(clues):
        assert len(guess) == cups and guess != answer
        assert len(solve(level, clues[:at] + clues[at + 1 :])) > 1

    # Nothing is crossed out, and the only beans are in the guesses, the cups and the legend.
    assert read_cups(items) == [set(KINDS[:kinds])] * cups
    assert len(beans(items)) == cups * clue_count + cups * kinds + kinds
    return clues


def check_crosses(items, before, after):
    assert read_cups(items) == kinds_by_cup(after)

    # The bold crosses are the new ones, so without them the cups are as they were.
    assert all(item.opacity == 1 or item.opacity < 0.3 for item in items if item.shape == "cross")
    earlier = [item for item in items if (item.shape, item.opacity) != ("cross", 1)]
    assert read_cups(earlier) == kinds_by_cup(before)


def check_sentences(items, before, after):
    expected = []
    for cup, (had, has) in enumerate(zip(kinds_by_cup(before), kinds_by_cup(after)), 1):
        if had == has:
            continue
        if len(has) == 1:
            expected.append(f"Cup {cup} must be {min(has)}.")
        else:
            gone = ", ".join(sorted(had - has, key=KINDS.index))
            expected.append(f"Cup {cup} can't be {' or '.join(gone.rsplit(', ', 1))}.")
    assert expected, "the clue crosses nothing out"
    assert [item.words for item in items if re.match(r"Cup \d ", item.words)] == expected


def check_strip(strip, before, after):
    listed = next((rows for rows in (before, after) if len(rows) <= 18), [])
    assert beans(strip) == sum(listed, ())
    struck = [row_around(strip, item.x, item.y) for item in strip if item.shape == "strike"]
    assert struck == [row for row in listed if row not in after]

    words = [item.words for item in strip if item.words]
    boxes = [item for item in strip if item.shape == "box"]
    if listed:
        [caption] = words
        assert ("that were left" if listed == before else "that still fit") in caption
        assert [row_around(strip, box.x + box.width / 2, box.y + 10) for box in boxes] == after
    else:
        rest = "The rest would give this guess a different score"
        assert words == [f"{len(after)} still fit", rest]
        share, whole = boxes
        assert abs(share.width - whole.width * len(after) / len(before)) < 1


def row_around(strip, x, y):
    return beans(item for item in strip if item.y == y and abs(item.x - x) < 39)


def check_panel(items, top, clue, before, after):
    guess, (placed, misplaced) = clue
    words = [item.words for item in items]
    assert beans(item for item in items if item.x < 400 and item.y < top + 40) == guess
    assert f"{placed} in the right place" in words and f"{misplaced} in the wrong place" in words
    gone = len(before) - len(after)
    assert f"Rules out {gone:,} of {len(before):,} rows, leaving {len(after)}." in words
    check_cup_numbers(items)
    check_crosses(items, before, after)
    check_sentences(items, before, after)
    check_strip([item for item in items if item.y > top + 140], before, after)


def follow_hint(level, items, clues):
    """Crosses out beans as the printed hint says, and returns the kinds left in each cup."""
    cups, kinds, _ = LEVELS[level]
    left = [set(KINDS[:kinds])] * cups
    for number in read_hint(items).split(", "):
        guess, marks = clues[int(number) - 1]
        fewer = kinds_by_cup(row for row in itertools.product(*left) if score(guess, row) == marks)
        assert fewer != left, f"clue {number} crosses nothing out in: {hint}"
        left = fewer
    return left


def check_key(level, number, items, clues):
    assert any(item.words == f"{level.title()} card {number}" for item in items)
    check_legend(level, items)
    check_clue_numbers(items, r"Clue (\d)", len(clues))

    left = [solve(level, clues[:used]) for used in range(len(clues) + 1)]
    tops = [item.y - 29 for item in items if re.fullmatch(r"Clue \d", item.words)]
    assert len(tops) == len(clues)
    assert [read_answer(items)] == left[-1]
    assert follow_hint(level, items, clues) == kinds_by_cup(left[-1])
    for at, top in enumerate(tops):
        panel = [item for item in items if top < item.y < top + 198]
        check_panel(panel, top, clues[at], left[at], left[at + 1])


for level in LEVELS:
    for number in [*range(1, 21), 2**63 - 1]:
        print(level, number)
        clues = check_card(level, number, read_page(run("card", "-l", level, "-n", number)))
        check_key(level, number, read_page(run("key", "-l", level, "-n", number)), clues)

    for number, card, key in read_pack("sheets", level, 101, 40):
        print(level, number)
        check_key(level, number, key, check_card(level, number, card))
