#!/usr/bin/env python3
"""Prunes a list as long as a large tokenizer's on a terminal, and checks it against a model."""
import random
import re

from session import QUESTION, Session

MERGES = 200_000

visible = [*range(33, 127), *range(161, 173), *range(174, 256)]
alphabet = [chr(code) for code in visible + list(range(256, 256 + 256 - len(visible)))]

rng = random.Random(1)
parts, made, pairs = list(alphabet), set(), []
while len(pairs) < MERGES:
    left, right = rng.choice(parts), rng.choice(parts)
    if left + right not in made:
        made.add(left + right)
        pairs.append((left, right))
        if len(left + right) < 12:
            parts.append(left + right)

lines = [f"{left} {right} {MERGES - rank}\n".encode() for rank, (left, right) in enumerate(pairs)]
with open("merges.txt", "wb") as file:
    file.writelines(lines)


def review(script):
    """Edits merges.txt with a shell script, and returns the exit code."""
    return Session("merges.txt --out new --yes", script).finish()


def contents(name):
    with open(name, "rb") as file:
        return file.read()


assert review("") == 0
assert contents("new") == contents("merges.txt")
assert contents("paged").endswith(b" 200,000 kept in the same order.\n")

# Upside down, every merge that's built on another is refused.
assert review('if grep -q REFUSED "$1"; then cp "$1" reopened; else sort -rn -o "$1" "$1"; fi') == 1
built_on_others = sum(len(left + right) > 2 for left, right in pairs)
assert contents("reopened").count(b"REFUSED because it's above") == built_on_others

# Delete each merge whose rank ends in 77.
gone, expected = set(), []
for rank, (left, right) in enumerate(pairs):
    if rank % 100 == 77 or left in gone or right in gone:
        gone.add(left + right)
    else:
        expected.append(lines[rank])

assert review('grep -av "^ *[0-9]*77 " "$1" > next; cp next "$1"') == 0
assert contents("new") == b"".join(expected)
assert contents("paged").count(b"  built on ") == len(gone) - MERGES // 100 > 0

# Delete those again, or every merge, then go back and save the text as it came.
for pattern, survivors in [("^ *[0-9]*77 ", expected), ("^ *[0-9]", [])]:
    editor = f'cp "$1" opened; grep -av "{pattern}" opened > "$1"'
    run = Session("merges.txt --out new", editor)
    question = f"Write {len(survivors):,} merges to new? {QUESTION}"
    run.wait_for(question)
    printed, report = contents("opened"), contents("paged")
    run.type("e\r")
    run.wait_for(question)
    assert contents("opened") == re.sub(f"(?m)^(?={pattern})".encode(), b"#", printed)
    assert contents("paged") == report
    run.type("y\r")
    assert run.finish() == 0
    assert contents("new") == b"".join(survivors)
