#!/usr/bin/env python3
"""Runs a few of slow/accepts.py's designs, which partly accept a finding under each heading."""
from checks.accepts import HEADINGS, check_titles
from model import BROAD, CROWDED, TANGLED, check_designs

counts = check_designs(check_titles, (BROAD, [16, 18]), (TANGLED, [0]), (CROWDED, [7, 11]))
assert all(counts[heading] for heading in HEADINGS) and counts["unused"], counts
