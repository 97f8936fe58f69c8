#!/usr/bin/env python3
"""Runs a few of slow/headings.py's designs, which partly accept a finding under each heading."""
from checks.accepts import HEADINGS, check_headings
from model import BROAD, TANGLED, check_designs

counts = check_designs(check_headings, (BROAD, [16, 18]), (TANGLED, [0]))
assert all(counts[heading] for heading in HEADINGS), counts
