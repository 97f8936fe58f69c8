"""Draws designs, and says what they mean by a plain model that shares no code with the program."""
import random
import re
from collections import Counter, defaultdict, namedtuple
from functools import cached_property

from characters import BY_CATEGORY

CATEGORY = "[A-Z][a-z]?"

Words = namedtuple("Words", "items keywords operators")

BROAD = Words(
    """L Lu Ll Lm Mn Nd No Sm So Po Zs Cs a..z 0..9 α..ω U+0370..U+03FF U+2070..U+209F
    U+2200..U+22FF U+D000..U+E100 U+10FFF0..U+10FFFF _ · + = < λ μ é ∂""".split(),
    "if let final für λ μ µ OK".split(),
    r'+ - = == < <- -> > <=> . ... · ≠ ∬ ∫ mod " \ U+0338'.split(),
)

# Small sets, whose characters compose with, turn into or are sorted among each other.
TANGLED = Words(
    """a..z i ì â ấ é ẹ α..ω ἀ ｆ ｉ ﬁ 1 ⒈ ŀ · . ․ ‥ = ＝ ⩵ < ＜ ＞ ≠ ≮ U+0020 U+0300..U+0301 U+0316 U+0323
    U+0338 U+0340..U+0345 U+1100..U+11FF 가 각 カ ガ U+FF9E""".split(),
    "if fi ì ấ ẹ\u0301 q\u0323\u0301 각 ガ ｆi e\u0301".split(),
    "= == === < <= <=> ≠ ≠= =\u0338 ≮ . .. ... · 1. U+0316".split(),
)

# Fewer sets, so that classes often share a start that normalization changes.
CROWDED = TANGLED._replace(items="a..z i..ｉ é..ｆ ℓ..ｉ ℓ ﬁ ｉ l 1 U+0301 ŀ ·".split())


def code_of(word):
    return int(word[2:], 16) if word.startswith("U+") else ord(word)


def codes_of(items):
    codes = set()
    for item in items:
        if re.fullmatch(CATEGORY, item):
            codes.update(*(members for name, members in BY_CATEGORY.items() if name.startswith(item)))
        else:
            ends = item.split("..")
            codes.update(range(code_of(ends[0]), code_of(ends[-1]) + 1))
    return codes - BY_CATEGORY["Cs"]


def draw_class(rng, words):
    """Returns a class's lines, of which any may be repeated, and the two tables that they mean."""
    directives = ["start", "continue", "except"]
    directives += rng.choices(directives, k=rng.randint(0, 3))
    included, excluded, lines = defaultdict(list), defaultdict(list), []
    for directive in directives:
        items = [] if directive == "except" else rng.sample(words.items, 3)
        # Exclusions often name what another line includes, so that they have something to beat.
        pool = words.items + 3 * (included["start"] + included["continue"])
        banned = rng.sample(pool, 2 if directive == "except" else rng.randint(0, 2))
        included[directive] += items
        excluded[directive] += banned
        line = ([directive, *items] if items else []) + (["except", *banned] if banned else [])
        lines += [line] * rng.choice([1, 1, 2])
    rng.shuffle(lines)
    return lines, [
        codes_of(included[table]) - codes_of(excluded[table] + excluded["except"])
        for table in ["start", "continue"]
    ]


def understood(item):
    if re.fullmatch(CATEGORY, item):
        return "a category"
    return "..".join(f"U+{code_of(end):04X}" for end in item.split(".."))


def unused_exclusions(lines, first_number):
    """Each word that would leave the class's tables as they are, if it were the only exclusion."""
    included, exclusions = defaultdict(set), []
    for number, line in enumerate(lines, first_number):
        split = [*line, "except"].index("except")
        included[line[0]] |= codes_of(line[1:split])
        exclusions += [(number, line[0], item) for item in line[split + 1:]]
    return [
        (number, f"{item} ({understood(item)})")
        for number, directive, item in exclusions
        if all(codes.isdisjoint(codes_of([item])) for table, codes in included.items() if directive in (table, "except"))
    ]


class Design:
    def __init__(self, rng, words):
        keywords, operators = rng.sample(words.keywords, 3), rng.sample(words.operators, 8)
        self.listed = {word: "keyword" for word in keywords}
        self.listed |= {chr(code_of(w)) if w.startswith("U+") else w: "operator" for w in operators}
        self.form = rng.choice(["NFC", "NFD", "NFKC", "NFKD"])
        lines = [["normalize", self.form], ["keywords", *keywords], ["operators", *operators]]
        self.classes, self.roles = {}, {"keyword": "word", "operator": "operator"}
        self.unused_exclusions = []
        for name in "abc":
            body, self.classes[f"<{name}>"] = draw_class(rng, words)
            self.roles[f"<{name}>"] = role = rng.choice(["word", "operator"])
            self.unused_exclusions += unused_exclusions(body, len(lines) + 2)
            lines += [[role, "class", name], *body]
        self.text = "\n".join(map(" ".join, lines))
        self.tables = [table for tables in self.classes.values() for table in tables]
        self.special_chars = set(" " + "".join(self.listed))

    def traits_of(self, char):
        """All that the scanner can tell about a character."""
        return char if char in self.special_chars else tuple(ord(char) in table for table in self.tables)

    @cached_property
    def alike(self):
        """The characters that the design uses, in groups with the same traits, by the first of each."""
        groups = defaultdict(set)
        for char in self.special_chars.union(map(chr, set().union(*self.tables))):
            groups[self.traits_of(char)].add(char)
        return {min(group): group for group in groups.values()}

    @cached_property
    def stand_ins(self):
        """A table for `translate`, so that texts that are alike are scanned once. No design uses NUL."""
        return defaultdict(lambda: "\0", {ord(char): first for first, group in self.alike.items() for char in group})

    def kinds_of(self, text):
        kinds = [self.listed[text]] if text in self.listed else []
        for kind, (start, rest) in self.classes.items():
            if ord(text[0]) in start and all(ord(char) in rest for char in text[1:]):
                kinds.append(kind)
        return kinds

    def is_listed_operator(self, text):
        """Whether it counts as one under Fusions, as does a keyword that an operator class matches."""
        return text in self.listed and any(self.roles[kind] == "operator" for kind in self.kinds_of(text))

    def is_word(self, kind, text):
        return self.roles[kind] == "word" and not self.is_listed_operator(text)

    def scan(self, text, favorite=None):
        tokens = []
        while text:
            size = next((n for n in range(len(text), 0, -1) if self.kinds_of(text[:n])), 1)
            kinds = self.kinds_of(text[:size])
            if kinds or text[0] != " ":
                tokens.append((favorite if favorite in kinds else [*kinds, "stray"][0], text[:size]))
            text = text[size:]
        return tokens


def check_designs(check, *draws):
    """Runs a check on the designs of each (words, seeds), and prints the design if it fails.

    Returns what the check has counted, so that a script can tell that its designs tried enough.
    """
    counts = Counter()
    for words, seeds in draws:
        for seed in seeds:
            design = Design(random.Random(seed), words)
            try:
                check(design, counts)
            except Exception:
                print(design.text)
                raise
    return counts
