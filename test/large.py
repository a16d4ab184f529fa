#!/usr/bin/env python3
"""Prunes a list as long as a large tokenizer's on a terminal, and checks it against a model."""
import random
import re

from session import QUESTION, Session

MERGES = 200_000

visible = [*range(33, 127), *range(161, 173), *range(174, 256)]
alphabet = [chr(code) for code in visible + list(range(256, 256 + 256 - len(visible)))]

rng = random.Random(1)
parts, made, pairs = list(alphabet), set(), []
while len(pairs) < MERGES:
    left, right = rng.choice(parts), rng.choice(parts)
    if left + right not in made:
        made.add(left + right)
        pairs.append((left, right))
        if len(left + right) < 12:
            parts.append(left + right)

lines = [f"{left} {right} {MERGES - rank}\n".encode() for rank, (left, right) in enumerate(pairs)]
with open("merges.txt", "wb") as file:
    file.writelines(lines)


def review(script):
    """Edits merges.txt with a shell script, and returns the exit code."""
    return Session("merges.txt --out new --yes", script).finish()


def contents(name):
    with open(name, "rb") as file:
        return file.read()


assert review("") == 0
assert contents("new") == contents("merges.txt")
assert contents("paged").endswith(b" 200,000 kept in the same order.\n")

# Upside down, every merge that's built on another is refused.
assert review('if grep -q REFUSED "$1"; then cp "$1" reopened; else sort -rn -o "$1" "$1"; fi') == 1
built_on_others = sum(len(left + right) > 2 for left, right in pairs)
assert contents("reopened").count(b"REFUSED because it's above") == built_on_others

# Delete each merge whose rank ends in 77.
gone, expected = set(), []
for rank, (left, right) in enumerate(pairs):
    if rank % 100 == 77 or left in gone or right in gone:
        gone.add(left + right)
    else:
        expected.append(lines[rank])

assert review('grep -av "^ *[0-9]*77 " "$1" > next; cp next "$1"') == 0
assert contents("new") == b"".join(expected)
assert contents("paged").count(b"  built on ") == len(gone) - MERGES // 100 > 0

# Delete those again, or every merge, then go back and save the text as it came.
for pattern, survivors in [("^ *[0-9]*77 ", expected), ("^ *[0-9]", [])]:
    editor = f'cp "$1" opened; grep -av "{pattern}" opened > "$1"'
    run = Session("merges.txt --out new", editor)
    question = f"new already exists. Replace it with {len(survivors):,} merges? {QUESTION}"
    run.wait_for(question)
    printed, report = contents("opened"), contents("paged")
    run.type("e\r")
    run.wait_for(question)
    assert contents("opened") == re.sub(f"(?m)^(?={pattern})".encode(), b"#", printed)
    assert contents("paged") == report
    run.type("y\r")
    assert run.finish() == 0
    assert contents("new") == b"".join(survivors)

# Show the merges that have either of two texts, of which one isn't UTF-8.
as_bytes = dict(zip(alphabet, visible + [byte for byte in range(256) if byte not in visible]))
tokens = [bytes(as_bytes[letter] for letter in left + right) for left, right in pairs]
shown = [rank for rank, token in enumerate(tokens) if b" " in token or b"\xff" in token]
ONLY = """--only ' ' --only "$(printf '\\377')" """

# Delete some of them. Then keep just those that join two bytes, upside down.
left_over = [rank for rank in shown if rank % 100 != 77]
simple = [rank for rank in reversed(left_over) if len(tokens[rank]) == 2]
for kept in (left_over, simple):
    seats = dict(enumerate(range(MERGES))) | dict.fromkeys(shown) | dict(zip(sorted(kept), kept))
    made, expected = set(alphabet), []
    for rank in seats.values():
        if rank is not None and made.issuperset(pairs[rank]):
            made.add("".join(pairs[rank]))
            expected.append(lines[rank])

    assert Session(f"merges.txt --print {ONLY} > printed", "").finish() == 0
    printed = contents("printed").splitlines(keepends=True)
    assert printed[0].endswith(f", and covers {len(shown)} of its merges.\n".encode())
    assert printed[1].decode() == "# Only merges with ␣ or \\xff are shown.\n"
    assert [int(row.split()[0]) for row in printed[9:]] == shown
    rows = dict(zip(shown, printed[9:]))
    with open("typed", "wb") as file:
        file.writelines(rows[rank] for rank in kept)
    assert Session(f"merges.txt --out new --yes {ONLY}", 'cp typed "$1"').finish() == 0
    assert contents("new") == b"".join(expected)

# A failing editor leaves a wrong comment about --only on every line. Its draft still opens.
run = Session(f"merges.txt {ONLY}", 'sed "s/$/ # Only merges with a are shown./" typed > "$1"; exit 1')
assert run.finish() == 1
draft = re.search(rb"--resume (.*)\r", run.unread)[1].decode()
assert Session(f"merges.txt --out resumed {ONLY} --resume '{draft}' --yes", "").finish() == 0
assert contents("resumed") == contents("new")
