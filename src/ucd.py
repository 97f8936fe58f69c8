"""The Python side of ucd.stet."""
from __future__ import annotations

import functools
import itertools
import sys
import unicodedata

from stet import CategoryRun, Form, Range, Rewrite


def every_char():
    return map(chr, range(sys.maxunicode + 1))


def version() -> str:
    return unicodedata.unidata_version


@functools.cache
def category_runs() -> list[CategoryRun]:
    runs, first = [], 0
    for category, chars in itertools.groupby(every_char(), unicodedata.category):
        end = first + sum(1 for _ in chars)
        runs.append(CategoryRun(category, Range(first, end - 1)))
        first = end
    return runs


@functools.cache
def decomposable_chars() -> list[str]:
    # unicodedata.decomposition would miss the Hangul syllables, which decompose by a formula.
    return [char for char in every_char() if not unicodedata.is_normalized("NFKD", char)]


@functools.cache
def rewrites(form: Form) -> list[Rewrite]:
    found = []
    for char in decomposable_chars():
        parts = unicodedata.normalize("NFD", char)
        # A single part is a character in its own right, so it isn't listed under this one.
        for written in [char, parts] if len(parts) > 1 else [char]:
            normal = normalize(form, written)
            if normal != written:
                found.append(Rewrite(char, written, normal))
    return found


def normalize(form: Form, text: str) -> str:
    return unicodedata.normalize(form.name.upper(), text)


def name(char: str) -> str | None:
    return unicodedata.name(char, None)
