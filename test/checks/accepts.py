"""Adds drawn accept lines to a drawn design, and checks what's left against the report without them."""
import random
import re
from collections import namedtuple
from unicodedata import normalize

from characters import EVERY_CHAR
from checks.examples import check_example
from model import codes_of
from program import expand, parse_findings, parse_ranges, parse_unused, run

HEADINGS = ["Overlaps", "Normalization", "Spellings", "Fusions"]

# `given` is None if the line has no `for`. An `accept all` line's `title` is like "all Fusions".
Line = namedtuple("Line", "text title given held")


def draw_items(rng, chars):
    """Some of a finding's characters, often all but one, and sometimes others."""
    size = rng.choice([0, 1, len(chars) // 2, len(chars) - 1, len(chars) - 1, len(chars)])
    items = [f"U+{ord(char):X}" for char in rng.sample(sorted(chars), min(max(size, 0), len(chars)))]
    return items + rng.sample(["Lm", "Mn", "Sm", "a..z", "U+FF00..U+FFEF"], rng.randrange(4) == 0)


def draw_line(rng, found):
    title = found.title if rng.randrange(10) else found.title.rpartition(" ")[0]
    given = draw_items(rng, found.chars)
    held = rng.sample(draw_items(rng, found.chars) or ["x"], 1) if rng.randrange(3) == 0 else []
    words = ["accept", *title.split()]
    if rng.randrange(5) == 0 or not given + held:
        return Line(" ".join(words), title, None, set())
    words += ["for", *given, *(["except", *held] if held else [])]
    given_chars, held_chars = (set(map(chr, codes_of(each))) for each in (given, held))
    return Line(rng.choice([" ", "\t "]).join(words), title, given_chars if given else EVERY_CHAR, held_chars)


def held_back(title, lines):
    return set().union(*(line.held for line in lines if line.title == title))


def names(line, found):
    return line.title in (found.title, f"all {found.section}")


def left_of(found, lines):
    """The characters that are left over, or None if the finding is wholly accepted."""
    own = [line for line in lines if names(line, found)]
    if not found.chars:
        return None if any(line.given is None for line in own) else set()
    accepted = set().union(*(found.chars if line.given is None else found.chars & line.given for line in own))
    return found.chars - (accepted - held_back(found.title, own)) or None


def is_used(line, findings):
    named = [found for found in findings if names(line, found)]
    return any(line.given is None or found.chars & (line.given | line.held) for found in named)


def is_example_for(found, char):
    text, parts = found.first.texts[0], normalize("NFD", char)
    if found.section == "Overlaps":
        return text[0] == char
    if found.section == "Fusions":
        return found.first.tokens[1][1][0] == char
    if found.section == "Spellings":
        return char in text or (len(parts) > 1 and parts in text)
    written = parts if "written in parts" in found.title else char
    if "after the start" in found.title:
        return text[1:].startswith(written) or text[2:].startswith(written)
    return text.startswith(written) if "longer token" in found.title else text == written


def outcome(reading):
    kinds = [kind for kind, _ in reading.tokens]
    return "invalid" if "stray" in kinds else kinds if len(kinds) < 2 else "sequence"


def check_partly_accepted(design, found, was):
    check_example(design, found)
    assert any(is_example_for(found, char) for char in found.chars), found
    if found.section == "Spellings":
        assert found.second == was.second, found
        assert found.title.startswith("keyword") or outcome(found.first) != "invalid", found
    elif found.section != "Fusions":
        assert (outcome(found.first), outcome(found.second)) == (outcome(was.first), outcome(was.second)), found


def tables_in(report):
    return report[report.index("\n<a> start: "):]


def check_report(design, text, lines, numbers, plain, counts):
    """Returns the findings that are left. `text` has the accept lines, and `plain` is the report without them."""
    before = parse_findings(plain)
    expected = [(found, left) for found in before if (left := left_of(found, lines)) is not None]
    code, report = run(text, "--all")
    findings = parse_findings(report)
    assert code == bool(expected) and tables_in(report) == tables_in(plain)
    assert re.match(rf"\S+ problems? and {len(before) - len(expected):,} accepted, by ", report)
    for found, (was, left) in zip(findings, expected, strict=True):
        assert found[:3] == (was.section, was.title, left), found
        if left == was.chars:
            assert found == was, found
        else:
            check_partly_accepted(design, found, was)
            counts[found.section] += 1

    unused = [(number, line.title) for number, line in zip(numbers, lines) if not is_used(line, before)]
    assert parse_unused(report, "Unused accept lines") == unused
    lines_above = text[:text.index("normalize ")].count("\n")
    exclusions = [(lines_above + number, text) for number, text in design.unused_exclusions]
    assert parse_unused(report, "Unused exclusions") == exclusions
    headings = [*dict.fromkeys(found.section for found in findings)]
    headings += ["Unused exclusions"] * bool(exclusions) + ["Unused accept lines"] * bool(unused)
    assert re.findall(r"^== (.*) ==$", report, re.M) == headings
    counts["unused"] += len(unused)
    return findings


def read_proposal(text):
    title, _, items = text.removeprefix("accept ").partition(" for ")
    assert re.fullmatch(r"(U\+[0-9A-F]{4,}(\.\.| |$))*", items), text
    ranges = parse_ranges(items.replace("U+", ""))
    assert all(before[1] + 1 < after[0] for before, after in zip(ranges, ranges[1:])), text
    return Line(text, title, set(map(chr, expand(ranges))) or None, set())


def draw_lines(rng, plain):
    lines = [draw_line(rng, found) for found in parse_findings(plain) for _ in range(rng.choice([0, 1, 1, 1, 2]))]
    rng.shuffle(lines)
    return lines


def check_lines(design, lines, plain, counts):
    """Checks the report with these lines, and then with `--accept`'s too. Returns the first's findings."""
    # Half of the lines go above the design, and half below it.
    texts, half = [line.text for line in lines], len(lines) // 2
    text = "\n".join([*texts[:half], design.text, *texts[half:]])
    numbers = [number for number, line in enumerate(text.split("\n"), 1) if line.startswith("accept")]
    problems = check_report(design, text, lines, numbers, plain, counts)

    code, output = run(text, "--accept")
    first, *others = output.splitlines() or [""]
    added = [read_proposal(line) for line in others]
    wanted = {found.title: found.chars - held_back(found.title, lines) if found.chars else None for found in problems}
    assert (code, first) == (0, "") and bool(output) == bool(added)
    assert [(line.title, line.given) for line in added] == [each for each in wanted.items() if each[1] != set()]

    numbers += [text.count("\n") + 2 + at for at in range(len(added))]
    assert all(is_used(line, problems) for line in added)
    for found in check_report(design, text + output, lines + added, numbers, plain, counts):
        assert found.chars and found.chars <= held_back(found.title, lines), found
    return problems


def check_titles(design, counts):
    """Accepts findings by their titles."""
    plain = run(design.text, "--all")[1]
    check_lines(design, draw_lines(random.Random(design.text), plain), plain, counts)


def problems_with(design, lines):
    text = "\n".join([design.text, *(line.text for line in lines)])
    return parse_findings(run(text, "--all")[1])


def outside(headings, findings):
    return [found for found in findings if found.section not in headings]


def check_headings(design, counts):
    """Accepts whole headings, among lines that accept titles."""
    rng = random.Random(design.text)
    plain = run(design.text, "--all")[1]
    titled = draw_lines(rng, plain)
    before = problems_with(design, titled)

    # Each heading is accepted in one of the two rounds.
    shuffled, split = rng.sample(HEADINGS, 4), rng.randint(1, 3)
    for headings in shuffled[:split], shuffled[split:]:
        whole = [Line(f"accept all {heading}", f"all {heading}", None, set()) for heading in headings]
        lines = titled + whole * rng.randint(1, 2)
        rng.shuffle(lines)
        problems = check_lines(design, lines, plain, counts)
        assert outside(headings, problems) == outside(headings, before)
        assert problems_with(design, lines[::-1]) == problems
