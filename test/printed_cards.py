#!/usr/bin/env python3
"""Pins the guesses, scores and answers of 1,980 cards, however they're drawn.

If this fails, a card that a teacher has already printed would get the wrong key. So mend the
program, and don't replace a digest. Compare with an earlier commit's pack to see which card moved.
"""
import hashlib
from multiprocessing import Pool

from pages import read_answer, read_clues, read_pack

# The first numbers, the last that are picked at random, and the largest.
PRINTED = [  # level, first number, count, digest
    ("easy", 1, 1000, "989385545cbc748d"),
    ("easy", 99_960, 40, "ee9896d58ecd7235"),
    ("easy", 2**63 - 20, 20, "eafe0f55adcf030e"),
    ("medium", 1, 500, "ee7c052815423078"),
    ("medium", 99_960, 40, "ad155cb8d9909976"),
    ("medium", 2**63 - 20, 20, "116f338858272d38"),
    ("hard", 1, 300, "e0ee2ae341008e43"),
    ("hard", 99_960, 40, "e67dc2b2508f2bda"),
    ("hard", 2**63 - 20, 20, "971cad281235b995"),
]


def digest(level, first, count):
    pack = read_pack("sheets", level, first, count)
    cards = [(number, read_clues(card), read_answer(key)) for number, card, key in pack]
    assert len(cards) == count and all(clues and answer for _, clues, answer in cards)
    return hashlib.sha256(repr(cards).encode()).hexdigest()[:16]


def check(level, first, count, printed):
    last = first + count - 1
    assert digest(level, first, count) == printed, f"one of {level} cards {first} to {last} changed"


if __name__ == "__main__":
    with Pool(3) as pool:
        pool.starmap(check, PRINTED)
