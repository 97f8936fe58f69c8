#!/usr/bin/env python3
"""Adds drawn accept lines to many drawn designs, and checks what's left."""
from checks.accepts import check_titles
from model import BROAD, CROWDED, TANGLED, check_designs

counts = check_designs(
    check_titles,
    (BROAD, [1, 5, 8, 9, 16, 18, 19, 22, 32, 33, 34, 40]),  # Their classes overlap widely.
    (TANGLED, range(4)),
    (CROWDED, [4, 7, 11, 22]),
)
assert len(counts) == 5 and min(counts.values()) > 10, counts
print(dict(counts))
