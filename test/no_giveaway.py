#!/usr/bin/env python3
"""Checks that nothing on a pupil's card depends on its answer, except for the clues.

With their numbers, guesses and scores blanked, a level's cards have to be the same byte for byte.
So no word, title, attribute, comment or order of beans can tell one answer from another.
"""
import re
from pathlib import Path

from pages import KINDS, LEVELS, make_class, pictures_in, read_answer, read_clues, read_pack, run

BEAN_OR_SCORE = re.compile(rf'(?<=href="#)(?:{"|".join(KINDS)})(?=")|(?<=>)\d(?=<)')


def blanked(svg, cards):
    """Blanks what's printed for each (number, clues), which come before the cups and legend."""
    at = 0
    for number, clues in cards:
        at = svg.index(f" card {number} ", at)
        for guess, marks in clues:
            for value in guess + marks:
                found = BEAN_OR_SCORE.search(svg, at)
                assert found[0] == str(value), f"card {number} shows more than its clues"
                svg = svg[: found.start()] + svg[found.end() :]
    for number, _ in cards:
        svg = re.sub(rf" card {number}\b", " card", svg)
    return svg


def expect_alike(pictures):
    for picture in pictures:
        assert picture == pictures[0], set(picture.splitlines()) ^ set(pictures[0].splitlines())


wrappers = []
for level, (cups, kinds, _) in LEVELS.items():
    pack = list(read_pack("sheets", level, 1, 32))
    cards = [(number, read_clues(card)) for number, card, _ in pack]

    # Every kind is the answer for every cup, so even a giveaway of one bean would show.
    answers = [read_answer(key) for _, _, key in pack]
    assert [set(cup) for cup in zip(*answers)] == [set(KINDS[:kinds])] * cups

    singles = [run("card", "-l", level, "-n", number).decode() for number, _ in cards]
    expect_alike([blanked(svg, [card]) for svg, card in zip(singles, cards)])

    sheets = []
    for at in range(0, len(cards), 4):
        svg = Path(f"sheets/{level}-cards-{at + 1}-{at + 4}.svg").read_bytes().decode()
        sheets.append(blanked(svg, cards[at : at + 4]))
    expect_alike(sheets)

    # A class set's page has those same sheets, in a wrapper that never changes.
    clues = dict(cards)
    listed = make_class("set", f"--{level}", 20, "-n", 1)
    chosen = [(card.number, clues[card.number]) for card in listed]
    wrapper = Path("set/cards.html").read_text("utf-8")
    for at, svg in enumerate(pictures_in("set/cards.html")):
        expect_alike([sheets[0], blanked(svg, chosen[4 * at : 4 * at + 4])])
        wrapper = wrapper.replace(svg, "")
    wrappers.append(wrapper)

expect_alike(wrappers)
