#!/usr/bin/env python3
"""Checks the normalization findings of many drawn designs."""
from checks.changes import check_changes
from model import BROAD, CROWDED, TANGLED, check_designs

counts = check_designs(
    check_changes,
    (BROAD, range(8)),
    (TANGLED, range(16)),
    (CROWDED, [4, 6, 7, 11]),  # Only an ending shows some of their changes.
)
assert min(counts["joined"], counts["apart"]) > 200 and counts["longer"], counts
print(counts.total(), "changes inside a token checked")
