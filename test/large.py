#!/usr/bin/env python3
"""Runs a design that's far larger than a real one, and whose classes cover all of Unicode."""
import random
import re
import unicodedata

from program import run

rng = random.Random(1)
keywords = {"".join(rng.choices("abcdefghijklmnopqrstuvwxyzαβγδ", k=rng.randint(2, 10))) for _ in range(1000)}
operators = {"".join(rng.choices("+-<>=*/|&", k=rng.randint(2, 4))) for _ in range(200)}
operators |= {chr(code) for code in range(0x110000) if unicodedata.category(chr(code)) == "Sm"}

lines = ["normalize NFC NFD NFKC NFKD", "word class name", "start L", "continue L M N ·"]
for category in "Lu Ll Lo M N S P Z C".split():
    lines += [f"word class {category}", f"start {category}", f"continue {category} Mn"]
lines += [" ".join(["keywords", *sorted(keywords)]), " ".join(["operators", *sorted(operators)])]
design = "\n".join(lines)


def output_of(text, exit_code, *options):
    code, output = run(text, *options)
    assert code == exit_code, code
    return output


report = output_of(design, 1)
assert report.count('" has other spellings under NFKC\n') >= len(keywords)
assert "\n<C> continue: " in report

accepts = output_of(design, 0, "--accept")
accepted = output_of(design + accepts, 0)
assert accepted.startswith(f"0 problems and {report.split()[0]} accepted, ") and "==" not in accepted

# Without each line's first range, every finding that lists characters needs an example for that range.
partly, count = re.subn(r" for (\S+)(.*)", r" for \2 except \1", accepts)
assert count >= len(keywords) and output_of(design + partly, 1).startswith(f"{count:,} problems and ")

headings = "".join(f"\naccept all {heading}" for heading in ["Overlaps", "Normalization", "Spellings", "Fusions"])
assert output_of(design + headings, 0) == accepted

# A class of 30,000 separate characters, with 20,000 exclusions, of which every other one misses.
members, exclusions = (" ".join(f"U+{0xF0000 + at:X}" for at in range(0, 60000, step)) for step in (2, 3))
private = f"normalize NFC\nword class private\nstart {members}\nexcept {exclusions}"
assert output_of(private, 0).count("\nline 4: ") == 10000
