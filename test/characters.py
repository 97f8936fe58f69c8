"""What the checks know about Unicode's characters."""
from collections import defaultdict
from unicodedata import category, combining, is_normalized, normalize

BY_CATEGORY = defaultdict(set)
for code in range(0x110000):
    BY_CATEGORY[category(chr(code))].add(code)

# Surrogates are code points, but not characters.
EVERY_CHAR = {chr(code) for name, codes in BY_CATEGORY.items() if name != "Cs" for code in codes}

# The characters that normalization sorts.
MARKS = set(filter(combining, EVERY_CHAR))

# Each character that some form decomposes, with its canonical parts, which may be just itself.
PARTS = {char: normalize("NFD", char) for char in EVERY_CHAR if not is_normalized("NFKD", char)}
