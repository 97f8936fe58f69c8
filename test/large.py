#!/usr/bin/env python3
"""Runs a design that's far larger than a real one, and whose classes cover all of Unicode."""
import os
import random
import subprocess
import unicodedata

rng = random.Random(1)
keywords = {"".join(rng.choices("abcdefghijklmnopqrstuvwxyzαβγδ", k=rng.randint(2, 10))) for _ in range(1000)}
operators = {"".join(rng.choices("+-<>=*/|&", k=rng.randint(2, 4))) for _ in range(200)}
operators |= {chr(code) for code in range(0x110000) if unicodedata.category(chr(code)) == "Sm"}

lines = ["normalize NFC NFD NFKC NFKD", "word class name", "start L", "continue L M N ·"]
for category in "Lu Ll Lo M N S P Z C".split():
    lines += [f"word class {category}", f"start {category}", f"continue {category} Mn"]
lines += [" ".join(["keywords", *sorted(keywords)]), " ".join(["operators", *sorted(operators)])]

done = subprocess.run([os.environ["PROGRAM"]], input="\n".join(lines).encode(), capture_output=True, timeout=120)
assert (done.returncode, done.stderr) == (1, b""), (done.returncode, done.stderr)
report = done.stdout.decode()
assert report.count('" has other spellings under NFKC\n') >= len(keywords)
assert "\n<C> continue: " in report
