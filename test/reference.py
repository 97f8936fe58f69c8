#!/usr/bin/env python3
"""Checks the built program's reports against a plain model of the spec that shares no code with it.

Every table is compared code point by code point, and every printed example is scanned again.
"""
import json
import os
import random
import re
import subprocess
import unicodedata
from collections import Counter, defaultdict, namedtuple

BY_CATEGORY = {}
for code in range(0x110000):
    BY_CATEGORY.setdefault(unicodedata.category(chr(code)), set()).add(code)

ITEMS = """L Lu Ll Lm Mn Nd No Sm So Po Zs Cs a..z 0..9 α..ω U+0370..U+03FF U+2070..U+209F
    U+2200..U+22FF U+D000..U+E100 U+10FFF0..U+10FFFF _ · + = < λ μ é ∂""".split()
KEYWORDS = "if let final für λ μ µ OK".split()
OPERATORS = r'+ - = == < <- -> > <=> . ... · ≠ ∬ ∫ mod " \ U+0338'.split()
QUOTED = r'"(?:[^"\\]|\\.)*"'


def code_of(word):
    return int(word[2:], 16) if word.startswith("U+") else ord(word)


def codes_of(items):
    codes = set()
    for item in items:
        if re.fullmatch("[A-Z][a-z]?", item):
            codes.update(*(members for name, members in BY_CATEGORY.items() if name.startswith(item)))
        else:
            ends = item.split("..")
            codes.update(range(code_of(ends[0]), code_of(ends[-1]) + 1))
    return codes - BY_CATEGORY["Cs"]


def draw_class(rng):
    """Returns a class's lines, of which any may be repeated, and the two tables that they mean."""
    directives = ["start", "continue", "except"]
    directives += rng.choices(directives, k=rng.randint(0, 3))
    included, excluded, lines = defaultdict(list), defaultdict(list), []
    for directive in directives:
        items = [] if directive == "except" else rng.sample(ITEMS, 3)
        # Exclusions often name what another line includes, so that they have something to beat.
        pool = ITEMS + 3 * (included["start"] + included["continue"])
        banned = rng.sample(pool, 2 if directive == "except" else rng.randint(0, 2))
        included[directive] += items
        excluded[directive] += banned
        line = ([directive, *items] if items else []) + (["except", *banned] if banned else [])
        lines += [line] * rng.choice([1, 1, 2])
    rng.shuffle(lines)
    return lines, [
        codes_of(included[table]) - codes_of(excluded[table] + excluded["except"])
        for table in ["start", "continue"]
    ]


class Design:
    def __init__(self, rng):
        keywords, operators = rng.sample(KEYWORDS, 3), rng.sample(OPERATORS, 8)
        self.listed = {word: "keyword" for word in keywords}
        self.listed |= {chr(code_of(w)) if w.startswith("U+") else w: "operator" for w in operators}
        self.form = rng.choice(["NFC", "NFD", "NFKC", "NFKD"])
        lines = [["normalize", self.form], ["keywords", *keywords], ["operators", *operators]]
        self.classes = {}
        for name in "abc":
            body, self.classes[f"<{name}>"] = draw_class(rng)
            lines += [[rng.choice(["word", "operator"]), "class", name], *body]
        self.text = "\n".join(map(" ".join, lines))

    def kinds_of(self, text):
        kinds = [self.listed[text]] if text in self.listed else []
        for kind, (start, rest) in self.classes.items():
            if ord(text[0]) in start and all(ord(char) in rest for char in text[1:]):
                kinds.append(kind)
        return kinds

    def scan(self, text, favorite=None):
        tokens = []
        while text:
            size = next((n for n in range(len(text), 0, -1) if self.kinds_of(text[:n])), 1)
            kinds = self.kinds_of(text[:size])
            if kinds or text[0] != " ":
                tokens.append((favorite if favorite in kinds else [*kinds, "stray"][0], text[:size]))
            text = text[size:]
        return tokens


def run(design, *options):
    done = subprocess.run([os.environ["PROGRAM"], *options], input=design.text.encode(), capture_output=True)
    assert done.stderr == b"", done.stderr
    return done.returncode, done.stdout.decode()


def unquote(quoted):
    return re.sub(r"\\u\{(\w+)\}|\\(.)", lambda m: m[2] or chr(int(m[1], 16)), quoted[1:-1])


def parse_ranges(text):
    return [[int(word.split("..")[end], 16) for end in (0, -1)] for word in text.split()]


def expand(ranges):
    return {code for first, last in ranges for code in range(first, last + 1)}


def check_tables(design, report):
    code, output = run(design, "--tables")
    tables = json.loads(output)
    assert code == 0 and tables["unicode"] == unicodedata.unidata_version
    assert [f"<{table['name']}>" for table in tables["classes"]] == list(design.classes)
    for table in tables["classes"]:
        for part, expected in zip(["start", "continue"], design.classes[f"<{table['name']}>"]):
            ranges = table[part]
            assert expand(ranges) == expected
            assert all(before[1] + 1 < after[0] for before, after in zip(ranges, ranges[1:]))
            printed = re.search(rf"^<{table['name']}> {part}: .*\n((?:  .*\n)*)", report, re.M)
            assert parse_ranges(printed[1] if printed else "") == ranges


Reading = namedtuple("Reading", "label texts tokens")
Finding = namedtuple("Finding", "section title chars first second")


def parse_reading(label, texts, listing):
    tokens = [(kind, unquote(text)) for kind, text in re.findall(rf"(\S+) ({QUOTED})(?:, |$)", listing)]
    return Reading(label, [unquote(text) for text in re.findall(QUOTED, texts)], tokens)


def parse_findings(report):
    findings = []
    for paragraph in report.split("\n\n"):
        if paragraph.startswith("== "):
            section = paragraph.strip("= ")
        elif rows := re.findall(rf"^  (\S.*?)  +((?:{QUOTED}, )*{QUOTED})  +reads as  (.*)$", paragraph, re.M):
            listed = re.search(r"^  (\S+) characters?: (.*)$", paragraph, re.M)
            chars = set(map(chr, expand(parse_ranges(listed[2])))) if listed else set()
            assert not listed or listed[1] == f"{len(chars):,}"
            readings = [parse_reading(*row) for row in rows]
            findings.append(Finding(section, paragraph.split("\n")[0], chars, *readings))
    assert report.startswith(f"{len(findings):,} problem")
    return findings


def title_of(token):
    kind, text = token
    return kind if kind.startswith("<") else f"{kind} {text}"


def unquote_all(title):
    return re.sub(QUOTED, lambda quoted: unquote(quoted[0]), title)


def check_example(design, found):
    first, second = found.first, found.second
    for label, texts, tokens in first, second:
        favorite = label.split()[1] if label.startswith("if ") else None
        assert tokens == [token for text in texts for token in design.scan(text, favorite)], found

    assert first.tokens != second.tokens, found
    if found.section == "Overlaps":
        assert first.texts == second.texts, found
    elif found.section == "Fusions":
        texts = [text for _, text in first.tokens]
        spaced = " ".join(texts)
        assert first[:2] == (("apart", [spaced]) if design.scan(spaced) == first.tokens else ("each alone", texts))
        assert second.texts == ["".join(texts)], found
        titles = ["a keyword" if token[0] == "keyword" else title_of(token) for token in first.tokens]
        assert unquote_all(found.title) == " then ".join(titles) + " can fuse", found
    else:
        assert [unicodedata.normalize(design.form, text) for text in first.texts] == second.texts, found


def check_no_change_is_missed(design, report):
    """Every character that's a token, and is read differently once normalized, has to be listed."""
    lists = re.findall(r"^NF.* turns .*\n  \S+ characters?: (.*)$", report, re.M)
    reported = expand(parse_ranges(" ".join(lists)))
    for code in set().union(*(start for start, _ in design.classes.values())) - reported:
        normal = unicodedata.normalize(design.form, chr(code))
        if normal != chr(code):
            assert [kind for kind, _ in design.scan(normal)] == design.kinds_of(chr(code))[:1], hex(code)


labels = Counter()
for seed in range(16):
    design = Design(random.Random(seed))
    try:
        code, report = run(design, "--all")
        check_tables(design, report)
        check_no_change_is_missed(design, report)
        findings = parse_findings(report)
        for found in findings:
            check_example(design, found)
        assert code == (1 if findings else 0)
        labels.update(found.first.label for found in findings)
    except AssertionError:
        print(design.text)
        raise

assert labels.total() > 200 and labels["apart"] and labels["each alone"], labels
print(labels.total(), "examples checked")
