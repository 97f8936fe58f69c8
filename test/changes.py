#!/usr/bin/env python3
"""Runs a few of slow/changes.py's designs, which have each kind of change inside a token."""
from checks.changes import check_changes
from model import BROAD, CROWDED, TANGLED, check_designs

counts = check_designs(check_changes, (BROAD, [1]), (TANGLED, [1]), (CROWDED, [4, 7, 11]))
assert min(counts["joined"], counts["apart"]) > 200 and counts["longer"], counts
