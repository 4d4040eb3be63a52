#!/usr/bin/env python3
"""Checks what printing relies on: each picture's size, and the pattern on each kind of bean."""
import hashlib
import xml.etree.ElementTree as ElementTree
from pathlib import Path

from pages import KINDS, SVG, run

A4 = ("210mm", "297mm", "0 0 840 1188")
A6 = ("105mm", "148.5mm", "0 0 420 594")

# These drawings were seen to suit their names, and to differ in black and white. Before you replace
# a digest, look at the new bean: a key has to match a card that was printed long ago.
PATTERNS = {
    "plain": "4af544e9c09a4bde",
    "black": "2b1609a73f7b7cc0",
    "striped": "f0477881595d90fb",
    "spotted": "20be74e613ab897e",
    "half": "ec762310a3e1c5b7",
    "starred": "eb28010aa5819d28",
}


def digest(drawing):
    parts = [(part.tag, sorted(part.items())) for part in drawing.iter()]
    return hashlib.sha256(repr(parts).encode()).hexdigest()[:16]


def check(svg, paper):
    root = ElementTree.fromstring(svg)
    assert (root.get("width"), root.get("height"), root.get("viewBox")) == paper

    # A browser's own margins would push the foot of a sheet onto a second page.
    assert root.findtext(SVG + "style") == "@page { size: A4; margin: 0 }"

    for kind in KINDS:
        [drawing] = root.findall(f".//*[@id='{kind}']")
        assert digest(drawing) == PATTERNS[kind], f"the {kind} bean is now {digest(drawing)}"


run("pack", "sheets", "-l", "hard", "-n", 1)
check(Path("sheets/hard-cards-1-4.svg").read_bytes(), A4)
check(Path("sheets/hard-key-1.svg").read_bytes(), A4)
check(run("card", "-l", "hard", "-n", 1), A6)
