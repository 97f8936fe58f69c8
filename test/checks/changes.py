"""Checks that the normalization findings of a drawn design list just the characters that they should.

Every way to write a character is tried alone and after every character that starts a class, and in
the longer tokens where it can change in another way.
"""
import functools
from itertools import islice, product
from unicodedata import is_normalized, normalize

from characters import MARKS, PARTS
from program import parse_findings, run

LATER_PARTS = MARKS.union(*(parts[1:] for parts in PARTS.values()))
UNSETTLED = PARTS.keys() | LATER_PARTS


@functools.cache
def ways_to_write(form):
    """Each character, a way to write it, its normal form, and the leads that it doesn't leave alone."""
    # Nothing composes with a Hangul syllable that has all three parts, and there are 10,773 of those.
    composed = {char for char, parts in PARTS.items() if len(parts) > 1 and not ("가" <= char <= "힣" and parts[2:])}
    leads = [lead for lead in MARKS | composed | {PARTS[char][0] for char in composed} if is_normalized(form, lead)]
    ways = []
    for char in UNSETTLED:
        for written in {char, PARTS[char]} if len(PARTS.get(char, "")) > 1 else {char}:
            normal = normalize(form, written)
            tried = leads if normalize("NFKD", written)[0] in LATER_PARTS else []
            moved = {lead for lead in tried if normalize(form, lead + written) != lead + normal}
            ways.append((char, written, normal, moved))
    return ways


def outcome(kinds):
    if "stray" in kinds:
        return "invalid text"
    return "token sequence" if len(kinds) > 1 else kinds[0] if kinds else "white space"


def check_changes(design, counts):
    @functools.cache
    def rules_in(text):
        return [(kind, "" if kind in ["stray", *design.classes] else chars) for kind, chars in design.scan(text)]

    @functools.cache
    def classes_of(text):
        return [kind for kind in design.kinds_of(text) if kind in design.classes]

    # An ending may need a character to get past each of the two other classes.
    lasts = {next((char for char in sorted(group) if char not in UNSETTLED), first) for first, group in design.alike.items()}
    endings = ["".join(chars) for size in (1, 2) for chars in product(lasts, repeat=size)]

    @functools.cache
    def telling_endings(written, normal):
        normal = normal if design.kinds_of(" ") else normal.lstrip(" ")
        if classes_of(written) == classes_of(normal):
            return []
        return [end for end in endings if classes_of(written + end)[:1] not in ([], classes_of(normal + end)[:1])]

    def changes(written):
        """The title of this text's change, or else those of the longer tokens that it changes."""
        texts = [text.translate(design.stand_ins) for text in (written, normalize(design.form, written))]
        if title := title_for(*texts):
            return {title}
        return {change(written + ending) for ending in telling_endings(*texts)} - {None}

    def change(written):
        """The title that this text's change should have, or None."""
        return title_for(written.translate(design.stand_ins), normalize(design.form, written).translate(design.stand_ins))

    @functools.cache
    def title_for(written, normal):
        before, after = rules_in(written), rules_in(normal)
        if before == after:
            return None
        was, now = (outcome([kind for kind, _ in rules]) for rules in (before, after))
        if was == now == "invalid text":
            return None
        return f"{design.form} turns {was} into {'a different ' if was == now else ''}{now}"

    reported = {}
    for found in parse_findings(run(design.text, "--all")[1]):
        if found.section == "Normalization":
            title, _, context = found.title.partition(", after the start of ")
            title, longer, _ = title.partition(", at the start of a longer token")
            context = "longer" if longer else context
            title, in_parts, _ = title.partition(", when a character is written in parts")
            assert change(found.first.texts[0]) == title, found.title
            for char in found.chars:
                assert reported.setdefault((char, bool(in_parts), context), title) == title, found.title

    # A start that normalization leaves alone is tried for the first class that has it.
    own_leads = {kind: {} for kind in design.classes}
    for first, group in design.alike.items():
        kinds = [kind for kind, (start, _) in design.classes.items() if ord(first) in start]
        if kinds and (stable := {char for char in group if is_normalized(design.form, char)}):
            own_leads[kinds[0]][min(stable)] = stable

    later_bases = {chr(code) for _, rest in design.classes.values() for code in rest} - MARKS
    for char, written, normal, moved in ways_to_write(design.form):
        alone, bases = change(written), moved & later_bases
        assert reported.pop((char, char != written, ""), None) == alone, ascii(written)
        titles = set() if alone else changes(written)
        assert reported.pop((char, char != written, "longer"), None) in (titles or {None}), ascii(written)
        counts["longer"] += bool(titles)
        may_break_token = "turns invalid" in (alone or "") and any(
            rest.issuperset(map(ord, written)) for _, rest in design.classes.values())
        for kind, (start, rest) in design.classes.items():
            title = reported.pop((char, char != written, kind), None)
            if not own_leads[kind]:
                assert not title or any(change(chr(lead) + written) == title for lead in start), ascii(written)
                continue

            # NOTES.md says when a character that's reported alone is reported again.
            is_token = any(rules_in(text.translate(design.stand_ins)) == [(kind, "")] for text in (written, normal))
            is_told = alone and (is_token or rest.issuperset(map(ord, written)) == rest.issuperset(map(ord, normal)))
            if is_told and not may_break_token:
                assert not title, ascii(written)
                continue

            leads = []
            for first, group in own_leads[kind].items():
                leads += [*(group & moved), *islice((lead for lead in group if lead not in moved), 1)]
                # What the character composes with may also come later in a class's token.
                leads += [first + base for base in bases if classes_of(first + base + written)]
            titles = {each for lead in leads for each in changes(lead + written)}
            to_valid_text = {each for each in titles if "turns invalid" not in each}
            if is_told:
                titles = to_valid_text
            assert title in (to_valid_text or titles or {None}), (ascii(written), kind, title, titles)
            counts["joined" if moved else "apart"] += bool(title)

    assert not reported, reported
