#!/usr/bin/env python3
"""Accepts whole headings of drawn designs, among other drawn accept lines, and checks what's left."""
import random

from accepts import Line, check_lines, counts, draw_lines
from model import BROAD, TANGLED, check_designs
from program import parse_findings, run

HEADINGS = ["Overlaps", "Normalization", "Spellings", "Fusions"]


def problems_with(design, lines):
    text = "\n".join([design.text, *(line.text for line in lines)])
    return parse_findings(run(text, "--all")[1])


def outside(headings, findings):
    return [found for found in findings if found.section not in headings]


def check(design):
    rng = random.Random(design.text)
    plain = run(design.text, "--all")[1]
    titled = draw_lines(rng, plain)
    before = problems_with(design, titled)

    # Each heading is accepted in one of the two rounds.
    shuffled, split = rng.sample(HEADINGS, 4), rng.randint(1, 3)
    for headings in shuffled[:split], shuffled[split:]:
        whole = [Line(f"accept all {heading}", f"all {heading}", None, set()) for heading in headings]
        lines = titled + whole * rng.randint(1, 2)
        rng.shuffle(lines)
        problems = check_lines(design, lines, plain)
        assert outside(headings, problems) == outside(headings, before)
        assert problems_with(design, lines[::-1]) == problems


check_designs(check, BROAD, [1, 5, 8, 9, 16, 18, 19])
check_designs(check, TANGLED, range(2))
assert all(counts[heading] for heading in HEADINGS), counts
print(dict(counts))
