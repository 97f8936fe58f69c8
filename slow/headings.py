#!/usr/bin/env python3
"""Accepts whole headings of many drawn designs, and checks what's left."""
from checks.accepts import HEADINGS, check_headings
from model import BROAD, TANGLED, check_designs

counts = check_designs(check_headings, (BROAD, [1, 5, 8, 9, 16, 18, 19]), (TANGLED, range(2)))
assert all(counts[heading] for heading in HEADINGS), counts
print(dict(counts))
