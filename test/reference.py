#!/usr/bin/env python3
"""Checks the built program's reports on drawn designs against model.py.

Every table is compared code point by code point, and every printed example is scanned again.
"""
import json
import re
import unicodedata
from itertools import combinations, product

from checks.examples import are_words, check_example, fusion_title, is_short_keyword_then_word
from model import BROAD, TANGLED, check_designs
from program import expand, parse_findings, parse_ranges, parse_unused, run, unquote_all


def check_tables(design, report):
    code, output = run(design.text, "--tables")
    tables = json.loads(output)
    assert code == 0 and tables["unicode"] == unicodedata.unidata_version
    assert [f"<{table['name']}>" for table in tables["classes"]] == list(design.classes)
    for table in tables["classes"]:
        for part, expected in zip(["start", "continue"], design.classes[f"<{table['name']}>"]):
            ranges = table[part]
            assert expand(ranges) == expected
            assert all(before[1] + 1 < after[0] for before, after in zip(ranges, ranges[1:]))
            printed = re.search(rf"^<{table['name']}> {part}: .*\n((?:  .*\n)*)", report, re.M)
            assert parse_ranges(printed[1] if printed else "") == ranges




def check_overlaps(design, findings):
    expected = []
    for first, second in combinations(design.classes, 2):
        start, rest = (one & other for one, other in zip(design.classes[first], design.classes[second]))
        if shared := {char for char in map(chr, start) if rest or char not in design.listed}:
            expected.append((f"{first} and {second} start with the same characters", shared, first, second))
    for text in design.listed:
        kind, *others = design.kinds_of(text)
        if kind == "operator":
            expected += [(f"operator {text} is also a {other}", set(), kind, other) for other in others]

    overlaps = [found for found in findings if found.section == "Overlaps"]
    for found, (title, chars, first, second) in zip(overlaps, expected, strict=True):
        [text] = found.first.texts
        assert (text in design.listed) == (first == "operator"), title
        assert (unquote_all(found.title), found.chars) == (title, chars), title
        assert (found.first.tokens, found.second.tokens) == ([(first, text)], [(second, text)]), title


def sample_tokens(design):
    """A token for each way that one can begin, and each set of rules that can then match it."""
    parts = {text[start:end] for text in design.listed for start, end in combinations(range(len(text) + 1), 2)}
    # A token may need a character to set it apart from each of the two other classes.
    endings = ["".join(chars) for size in range(3) for chars in product(design.alike, repeat=size)]
    samples = {}
    for beginning, ending in product(parts.union(design.alike), endings):
        if kinds := design.kinds_of(beginning + ending):
            samples.setdefault((beginning, *kinds), (kinds[0], beginning + ending))
    return set(samples.values())


def check_pairs(design, findings):
    """Each pair that fuses is reported, and two classes' finding has just the characters that do."""
    reported = {unquote_all(found.title): found.chars for found in findings if found.section == "Fusions"}
    swallowed = {title: set() for title in reported}
    for left, right in product(sample_tokens(design), repeat=2):
        if are_words(design, [left, right]) and not is_short_keyword_then_word(design, [left, right]):
            continue
        if design.scan(left[1] + right[1]) == [left, right]:
            continue

        # A class that runs on from a listed operator stands for it.
        longer = design.kinds_of(left[1] + right[1][0])[:1] if design.is_listed_operator(left[1]) else []
        lefts = [left] + [(kind, "") for kind in longer if kind in design.classes]
        assert any(fusion_title(design, [each, right]) in reported for each in lefts), (left, right)
        if left[0] in design.classes and right[0] in design.classes:
            swallowed[fusion_title(design, [left, right])] |= design.alike[right[1][0]]

    for title, chars in reported.items():
        assert chars == swallowed[title], title


def check_no_change_is_missed(design, report):
    """Every character that's a token, and is read differently once normalized, has to be listed."""
    lists = re.findall(r"^NF.* turns .*\n  \S+ characters?: (.*)$", report, re.M)
    reported = expand(parse_ranges(" ".join(lists)))
    for code in set().union(*(start for start, _ in design.classes.values())) - reported:
        normal = unicodedata.normalize(design.form, chr(code))
        if normal != chr(code):
            assert [kind for kind, _ in design.scan(normal)] == design.kinds_of(chr(code))[:1], hex(code)


def check(design, labels):
    code, report = run(design.text, "--all")
    check_tables(design, report)
    assert parse_unused(report, "Unused exclusions") == design.unused_exclusions
    check_no_change_is_missed(design, report)
    findings = parse_findings(report)
    for found in findings:
        check_example(design, found)
    check_overlaps(design, findings)
    check_pairs(design, findings)
    assert code == (1 if findings else 0)
    labels.update(found.first.label for found in findings)


labels = check_designs(check, (BROAD, range(16)), (TANGLED, range(6)))
assert labels.total() > 200 and labels["apart"] and labels["each alone"], labels
print(labels.total(), "examples checked")
