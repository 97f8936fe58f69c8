#!/usr/bin/env python3
"""Checks that the normalization findings of drawn designs list just the characters that they should.

Every way to write a character is tried alone and after every character that starts a class.
"""
import functools
from collections import Counter
from itertools import islice
from unicodedata import combining, is_normalized, normalize

from model import BROAD, TANGLED, check_designs
from program import parse_findings, run

EVERY_CHAR = [chr(code) for code in range(0x110000)]
DECOMPOSABLE = {char for char in EVERY_CHAR if not is_normalized("NFKD", char)}
MARKS = set(filter(combining, EVERY_CHAR))
PARTS = {char: normalize("NFD", char) for char in DECOMPOSABLE}
LATER_PARTS = MARKS.union(*(parts[1:] for parts in PARTS.values()))


@functools.cache
def ways_to_write(form):
    """Each character, a way to write it, its normal form, and the leads that it doesn't leave alone."""
    # Nothing composes with a Hangul syllable that has all three parts, and there are 10,773 of those.
    composed = {char for char, parts in PARTS.items() if len(parts) > 1 and not ("가" <= char <= "힣" and parts[2:])}
    leads = [lead for lead in MARKS | composed | {PARTS[char][0] for char in composed} if is_normalized(form, lead)]
    ways = []
    for char in DECOMPOSABLE | LATER_PARTS:
        for written in {char, PARTS[char]} if len(PARTS.get(char, "")) > 1 else {char}:
            normal = normalize(form, written)
            tried = leads if normalize("NFKD", written)[0] in LATER_PARTS else []
            moved = {lead for lead in tried if normalize(form, lead + written) != lead + normal}
            ways.append((char, written, normal, moved))
    return ways


def outcome(kinds):
    if "stray" in kinds:
        return "invalid text"
    return "token sequence" if len(kinds) > 1 else kinds[0] if kinds else "white space"


def check(design):
    @functools.cache
    def rules_in(text):
        return [(kind, "" if kind in ["stray", *design.classes] else chars) for kind, chars in design.scan(text)]

    def classes_of(text):
        return [kind for kind in design.kinds_of(text) if kind in design.classes]

    def change(written):
        """The title that this text's change should have, or None."""
        return title_for(written.translate(design.stand_ins), normalize(design.form, written).translate(design.stand_ins))

    @functools.cache
    def title_for(written, normal):
        before, after = rules_in(written), rules_in(normal)
        if before == after:
            return None
        was, now = (outcome([kind for kind, _ in rules]) for rules in (before, after))
        if was == now == "invalid text":
            return None
        return f"{design.form} turns {was} into {'a different ' if was == now else ''}{now}"

    reported = {}
    for found in parse_findings(run(design, "--all")[1]):
        if found.section == "Normalization":
            title, _, context = found.title.partition(", after the start of ")
            title, in_parts, _ = title.partition(", when a character is written in parts")
            assert change(found.first.texts[0]) == title, found.title
            for char in found.chars:
                assert reported.setdefault((char, bool(in_parts), context), title) == title, found.title

    # A start that normalization leaves alone is tried for the first class that has it.
    own_leads = {kind: {} for kind in design.classes}
    for first, group in design.alike.items():
        kinds = [kind for kind, (start, _) in design.classes.items() if ord(first) in start]
        if kinds and (stable := {char for char in group if is_normalized(design.form, char)}):
            own_leads[kinds[0]][min(stable)] = stable

    for char, written, normal, moved in ways_to_write(design.form):
        alone, bases = change(written), moved - MARKS
        assert reported.pop((char, char != written, ""), None) == alone, ascii(written)
        may_break_token = "turns invalid" in (alone or "") and any(
            rest.issuperset(map(ord, written)) for _, rest in design.classes.values())
        for kind, (start, rest) in design.classes.items():
            title = reported.pop((char, char != written, kind), None)
            if not own_leads[kind]:
                assert not title or any(change(chr(lead) + written) == title for lead in start), ascii(written)
                continue

            # NOTES.md says when a character that's reported alone is reported again.
            is_token = any(rules_in(text.translate(design.stand_ins)) == [(kind, "")] for text in (written, normal))
            is_told = alone and (is_token or rest.issuperset(map(ord, written)) == rest.issuperset(map(ord, normal)))
            if is_told and not may_break_token:
                assert not title, ascii(written)
                continue

            leads = []
            for first, group in own_leads[kind].items():
                leads += [*(group & moved), *islice((lead for lead in group if lead not in moved), 1)]
                # What the character composes with may also come later in a class's token.
                leads += [first + base for base in bases if classes_of(first + base + written)]
            titles = {change(lead + written) for lead in leads} - {None}
            to_valid_text = {each for each in titles if "turns invalid" not in each}
            if is_told:
                titles = to_valid_text
            assert title in (to_valid_text or titles or {None}), (ascii(written), kind, title, titles)
            counts["joined" if moved else "apart"] += bool(title)

    assert not reported, reported


counts = Counter()
check_designs(check, BROAD, range(8))
check_designs(check, TANGLED, range(16))
assert min(counts["joined"], counts["apart"]) > 200, counts
print(counts.total(), "changes inside a token checked")
