#!/usr/bin/env python3
"""Checks the spelling findings of drawn designs against a list of every spelling of each token."""
import functools
from collections import Counter, defaultdict
from unicodedata import is_normalized, normalize

from characters import MARKS, PARTS
from model import BROAD, TANGLED, check_designs
from program import parse_findings, run, unquote_all

IN_PARTS = {char: parts for char, parts in PARTS.items() if len(parts) > 1}
ANY_PART = set("".join(IN_PARTS.values()))


@functools.cache
def chars_within(form, whole):
    return [char for char in {*PARTS, *whole} if set(normalize(form, char)) <= set(whole)]


def without_last_marks(text):
    return without_last_marks(text[:-1]) if text[-1:] in MARKS else text


def spellings_of(form, whole, chars, begun=""):
    """Every text of these characters that decomposes into `whole`."""
    parts = normalize(form, begun)
    if parts == whole:
        yield begun
    elif whole.startswith(without_last_marks(parts)) and Counter(parts) <= Counter(whole):
        for char in chars:
            yield from spellings_of(form, whole, chars, begun + char)


def is_valid(tokens):
    return all(kind != "stray" for kind, _ in tokens)


def check_token(design, token, kind, reported, counts):
    if not is_normalized(design.form, token):
        found = reported.pop(f"{kind} {token} can't be written under {design.form}, which changes it")
        assert found.first.texts == [token] and not found.chars
        return

    # "final" has millions of spellings, so one character stands for all that are alike.
    decomposing = design.form[:-1] + "D"
    whole = normalize(decomposing, token)
    groups = defaultdict(set)
    for char in chars_within(decomposing, whole):
        is_unique = char in ANY_PART or char in token
        groups[char if is_unique else (normalize(decomposing, char), design.traits_of(char))].add(char)
    alike = {min(group): group for group in groups.values()}

    others = set(spellings_of(decomposing, whole, alike)) - {token}
    valid = {text for text in others if is_valid(design.scan(text))}
    counted = others if kind == "keyword" else valid
    if not counted:
        return

    used = set().union(*(alike[char] for char in set("".join(counted))))
    chars = {char for char in used if not is_normalized(design.form, char)}
    joined = "\n".join(counted)
    in_parts = {char for char, parts in IN_PARTS.items() if parts in joined and not is_normalized(design.form, parts)}
    chars |= in_parts

    def may_be_shown(text):
        added = Counter(text) - Counter(token)
        return not chars or not chars.isdisjoint(added) or any(IN_PARTS[char] in text for char in in_parts)

    best = [*filter(may_be_shown, valid)] or [*filter(may_be_shown, counted)]

    found = reported.pop(f"{kind} {token} has other spellings under {design.form}")
    assert found.chars == chars, (token, found.chars ^ chars)
    assert found.second.texts == [token] and is_valid(found.first.tokens) == (best[0] in valid), found
    assert may_be_shown(found.first.texts[0]) and len(found.first.texts[0]) == min(map(len, best)), found
    counts[kind] += 1


def check(design, counts):
    findings = parse_findings(run(design.text, "--all")[1])
    reported = {unquote_all(found.title): found for found in findings if found.section == "Spellings"}
    for token, kind in design.listed.items():
        check_token(design, token, kind, reported, counts)
    assert not reported, list(reported)


counts = check_designs(check, (BROAD, range(16)), (TANGLED, range(44)))
assert min(counts["keyword"], counts["operator"]) > 50, counts
print(counts.total(), "tokens' spellings checked")
