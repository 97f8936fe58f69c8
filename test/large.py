#!/usr/bin/env python3
"""Runs a design that's far larger than a real one, and whose classes cover all of Unicode."""
import os
import random
import re
import subprocess
import unicodedata

rng = random.Random(1)
keywords = {"".join(rng.choices("abcdefghijklmnopqrstuvwxyzαβγδ", k=rng.randint(2, 10))) for _ in range(1000)}
operators = {"".join(rng.choices("+-<>=*/|&", k=rng.randint(2, 4))) for _ in range(200)}
operators |= {chr(code) for code in range(0x110000) if unicodedata.category(chr(code)) == "Sm"}

lines = ["normalize NFC NFD NFKC NFKD", "word class name", "start L", "continue L M N ·"]
for category in "Lu Ll Lo M N S P Z C".split():
    lines += [f"word class {category}", f"start {category}", f"continue {category} Mn"]
lines += [" ".join(["keywords", *sorted(keywords)]), " ".join(["operators", *sorted(operators)])]


def run(added, exit_code, *options):
    design = "\n".join(lines) + added
    done = subprocess.run([os.environ["PROGRAM"], *options], input=design.encode(), capture_output=True, timeout=120)
    assert (done.returncode, done.stderr) == (exit_code, b""), (done.returncode, done.stderr)
    return done.stdout.decode()


report = run("", 1)
assert report.count('" has other spellings under NFKC\n') >= len(keywords)
assert "\n<C> continue: " in report

accepts = run("", 0, "--accept")
accepted = run(accepts, 0)
assert accepted.startswith(f"0 problems and {report.split()[0]} accepted, ") and "==" not in accepted

# Without each line's first range, every finding that lists characters needs an example for that range.
partly, count = re.subn(r" for (\S+)(.*)", r" for \2 except \1", accepts)
assert count >= len(keywords) and run(partly, 1).startswith(f"{count:,} problems and ")

headings = "".join(f"\naccept all {heading}" for heading in ["Overlaps", "Normalization", "Spellings", "Fusions"])
assert run(headings, 0) == accepted

# A class of 30,000 separate characters, with 20,000 exclusions, of which every other one misses.
members, exclusions = (" ".join(f"U+{0xF0000 + at:X}" for at in range(0, 60000, step)) for step in (2, 3))
lines = ["normalize NFC", "word class private", f"start {members}", f"except {exclusions}"]
assert run("", 0).count("\nline 4: ") == 10000
