"""The Python side of ucd.stet."""
from __future__ import annotations

import functools
import itertools
import sys
import unicodedata
from collections import defaultdict

from stet import CategoryRun, Follower, Form, Range, Rewrite


def every_char():
    return map(chr, range(sys.maxunicode + 1))


def version() -> str:
    return unicodedata.unidata_version


@functools.cache
def category_runs() -> list[CategoryRun]:
    runs, first = [], 0
    for category, chars in itertools.groupby(every_char(), unicodedata.category):
        end = first + len(list(chars))
        runs.append(CategoryRun(category, Range(first, end - 1)))
        first = end
    return runs


def chars_in(groups: str):
    ranges = [run.range for run in category_runs() if run.category[0] in groups]
    return itertools.chain.from_iterable(map(chr, range(each.first, each.last + 1)) for each in ranges)


@functools.cache
def decomposable_chars() -> list[str]:
    # unicodedata.decomposition would miss the Hangul syllables, which decompose by a formula.
    # Group C is most of the code points, and none of those decomposes.
    return [char for char in chars_in("LMNPSZ") if not unicodedata.is_normalized("NFKD", char)]


@functools.cache
def marks() -> list[tuple[str, int]]:
    return [(char, unicodedata.combining(char)) for char in chars_in("M") if unicodedata.combining(char)]


@functools.cache
def ways_to_write(char: str) -> list[str]:
    parts = unicodedata.normalize("NFD", char)
    # A single part is a character in its own right, so it isn't listed under this one.
    return [char, parts] if len(parts) > 1 else [char]


@functools.cache
def rewrites(form: Form) -> list[Rewrite]:
    label = form.name.upper()
    found = []
    for char in decomposable_chars():
        for written in ways_to_write(char):
            normal = unicodedata.normalize(label, written)
            if normal != written:
                found.append(Rewrite(char, written, normal))
    return found


@functools.cache
def possible_bases() -> dict[str, set[str]]:
    """For each later part of a composed character, all that it composes with, and perhaps more."""
    families = defaultdict(set)
    for char in decomposable_chars():
        if unicodedata.is_normalized("NFC", char):
            families[unicodedata.normalize("NFD", char)[0]].add(char)

    bases = defaultdict(set)
    for root, family in families.items():
        for char in family:
            parts = unicodedata.normalize("NFD", char)
            if len(parts) > 1 and unicodedata.combining(parts[-1]):
                # A mark can pass those that its base already has, as a dot below passes é's accent.
                bases[parts[-1]] |= {root, *family}
            elif len(parts) > 1:
                bases[parts[-1]].add(unicodedata.normalize("NFC", parts[:-1]))
    return dict(bases)


@functools.cache
def followers(form: Form) -> list[Follower]:
    label = form.name.upper()
    bases = possible_bases() if label.endswith("C") else {}
    beginnings = bases.keys() | dict(marks()).keys()
    found = []
    for char in sorted(beginnings.union(decomposable_chars())):
        beginning = unicodedata.normalize(label[:-1] + "D", char)[0]
        for written in ways_to_write(char) if beginning in beginnings else []:
            normal = unicodedata.normalize(label, written)
            joins = [
                (base, joined)
                for base in sorted(bases.get(beginning, []))
                if (joined := unicodedata.normalize(label, base + written)) != base + normal
                and unicodedata.is_normalized(label, base)
            ]
            found.append(Follower(Rewrite(char, written, normal), joins))
    return found


def normalize(form: Form, text: str) -> str:
    return unicodedata.normalize(form.name.upper(), text)


def name(char: str) -> str | None:
    return unicodedata.name(char, None)
