"""Runs the built program, and reads its report."""
import os
import re
import subprocess
from collections import namedtuple

QUOTED = r'"(?:[^"\\]|\\.)*"'


def run(text, *options):
    """Returns the exit code and the output for a design's text."""
    done = subprocess.run([os.environ["PROGRAM"], *options], input=text.encode(), capture_output=True, timeout=120)
    assert done.stderr == b"", done.stderr
    return done.returncode, done.stdout.decode()


def unquote(quoted):
    return re.sub(r"\\u\{(\w+)\}|\\(.)", lambda m: m[2] or chr(int(m[1], 16)), quoted[1:-1])


def parse_ranges(text):
    return [[int(word.split("..")[end], 16) for end in (0, -1)] for word in text.split()]


def expand(ranges):
    return {code for first, last in ranges for code in range(first, last + 1)}


Reading = namedtuple("Reading", "label texts tokens")
Finding = namedtuple("Finding", "section title chars first second")


def parse_reading(label, texts, listing):
    tokens = [(kind, unquote(text)) for kind, text in re.findall(rf"(\S+) ({QUOTED})(?:, |$)", listing)]
    return Reading(label, [unquote(text) for text in re.findall(QUOTED, texts)], tokens)


def parse_findings(report):
    findings = []
    for paragraph in report.split("\n\n"):
        if paragraph.startswith("== "):
            section = paragraph.strip("= ")
        elif rows := re.findall(rf"^  (\S.*?)  +((?:{QUOTED}, )*{QUOTED})  +reads as  (.*)$", paragraph, re.M):
            listed = re.search(r"^  (\S+) characters?: (.*)$", paragraph, re.M)
            chars = set(map(chr, expand(parse_ranges(listed[2])))) if listed else set()
            assert not listed or listed[1] == f"{len(chars):,}"
            readings = [parse_reading(*row) for row in rows]
            findings.append(Finding(section, paragraph.split("\n")[0], chars, *readings))
    assert report.startswith(f"{len(findings):,} problem")
    return findings


def parse_unused(report, heading):
    """The number and the text of each line under one of the headings for what's unused."""
    section = report.partition(f"\n== {heading} ==\n\n")[2].partition("\n\n")[0]
    return [(int(number), text) for number, text in re.findall(r"^line (\d+): (.*)$", section, re.M)]


def unquote_all(title):
    return re.sub(QUOTED, lambda quoted: unquote(quoted[0]), title)
