#!/usr/bin/env python3
"""Tries samples of the largest sizes, and checks the output against a slow model."""
import os
import random
import re
import subprocess
import unicodedata
from collections import Counter
from fractions import Fraction
from pathlib import Path

visible = [*range(33, 127), *range(161, 173), *range(174, 256)]
hidden = [byte for byte in range(256) if byte not in visible]
alphabet = {byte: chr(byte) for byte in visible} | {b: chr(256 + i) for i, b in enumerate(hidden)}

# The last two stand for bytes that aren't UTF-8.
CHARACTERS = "aestlrvmdSé日1²Ⅷ''    \n\t\u00a0\u3000#-\x1c\udcff\udcc3"
L, N = ("".join(c for c in CHARACTERS if unicodedata.category(c)[0] == kind) for kind in "LN")
S = " \n\t\u00a0\u3000"
PATTERN = f"'s|'t|'re|'ve|'m|'ll|'d| ?[{L}]+| ?[{N}]+| ?[^{S}{L}{N}]+|[{S}]+(?![^{S}])|[{S}]+"


def spelled(token):
    short = {" ": "␣", "\n": r"\n", "\t": r"\t"}
    return "".join(
        short.get(c)
        or (c if c.isprintable() else "".join(f"\\x{b:02x}" for b in encoded(c)))
        for c in token.decode(errors="surrogateescape")
    )


def example(word):
    characters = word.decode(errors="surrogateescape")
    return spelled(encoded(characters[:40])) + "…" * (len(characters) > 40)


def encoded(text):
    return text.encode(errors="surrogateescape")


def tokenized(word, ranks):
    """Returns the word's tokens, and the pairs that were joined."""
    tokens, joined = [bytes([byte]) for byte in word], []
    while found := [(ranks[p], at) for at, p in enumerate(zip(tokens, tokens[1:])) if p in ranks]:
        at = min(found)[1]
        joined.append((tokens[at], tokens[at + 1]))
        tokens[at:at + 2] = [tokens[at] + tokens[at + 1]]
    return tokens, joined


def trial(words, pairs):
    """Returns each word's tokens, and each pair's uses by word."""
    ranks = {pair: rank for rank, pair in enumerate(pairs)}
    splits, uses = {}, {pair: Counter() for pair in pairs}
    for word, count in words.items():
        splits[word], joined = tokenized(word, ranks)
        for pair in joined:
            uses[pair][word] += count
    return splits, uses


def write_list(pairs):
    lines = (" ".join("".join(map(alphabet.get, part)) for part in pair) for pair in pairs)
    Path("merges.txt").write_text("".join(f"{line}\n" for line in lines), encoding="utf-8")


def run(arguments, piped=b""):
    command = [os.environ["PROGRAM"], *arguments.split()]
    settings = os.environ | {"VISUAL": "true", "TMPDIR": os.getcwd()}
    done = subprocess.run(command, input=piped, capture_output=True, env=settings, timeout=60)
    assert done.returncode == 0, done.stderr
    return done.stdout.decode().splitlines()


rng = random.Random(1)
phrases = ["".join(rng.choices(CHARACTERS, k=40)) for _ in range(10_000)]
text = "".join(rng.choices(phrases, k=400_000))
Path("sample").write_bytes(encoded(text))
assert os.path.getsize("sample") > 20_000_000
words = Counter(map(encoded, re.findall(PATTERN, text)))

# Each merge joins two tokens that are next to each other in some word.
ranks, distinct = {}, list(words)
while len(ranks) < 4000:
    tokens = tokenized(rng.choice(distinct), ranks)[0]
    if len(tokens) > 1:
        ranks[rng.choice(list(zip(tokens, tokens[1:])))] = len(ranks)
pairs = list(ranks)
write_list(pairs)

before, uses = trial(words, pairs)
rows = run("merges.txt --print")[8:]
printed = run("merges.txt --print --sample sample")[8:]
for pair, row, line in zip(pairs, rows, printed, strict=True):
    best = min(uses[pair], key=lambda word: (-uses[pair][word], word), default=None)
    comment = f"used {uses[pair].total():,}, as in {example(best)}" if best else "unused"
    assert line == f"{row}  # {comment}", (line, comment)

# Delete every 100th merge, and move the last 20 that join two bytes to the top.
moved = [rank for rank, (left, right) in enumerate(pairs) if len(left + right) == 2][-20:]
order = moved + [rank for rank in range(len(pairs)) if rank not in moved and rank % 100 != 77]
Path("draft").write_text("\n".join(printed[rank] for rank in order), encoding="utf-8")
kept, made = [], set()
for rank in order:
    if all(len(part) == 1 or part in made for part in pairs[rank]):
        kept.append(rank)
        made.add(b"".join(pairs[rank]))

after, uses_after = trial(words, [pairs[rank] for rank in kept])
old, new = (sum(len(splits[word]) * n for word, n in words.items()) for splits in (before, after))
tenths = int(Fraction(1000 * abs(new - old), old) + Fraction(1, 2))
percent = f"{'-' if new < old else '+'}{tenths // 10}.{tenths % 10}%"
idle = [rank for rank in sorted(kept) if uses[pairs[rank]] and not uses_after[pairs[rank]]]
changed = [word for word in words if before[word] != after[word]]
changed.sort(key=lambda word: (-abs(len(after[word]) - len(before[word])) * words[word], word))

plain = run("merges.txt --resume draft --report")
report = run("merges.txt --resume draft --report --sample sample")
assert report == [
    plain[0],
    f"Tokens in the sample: {old:,} before, {new:,} after ({percent}).",
    *plain[1:],
    "",
    "Kept, but no longer used:",
    "# rank  left              right                 fired",
    *(f"{rows[rank]}  was used {uses[pairs[rank]].total():,}" for rank in idle),
    "",
    f"Words that split differently (20 of {len(changed):,}):",
    *(
        f"{words[word]:9,}×  {' '.join(map(spelled, before[word]))}  ->  "
        + " ".join(map(spelled, after[word]))
        for word in changed[:20]
    ),
]

# The sample makes no difference to what's written, and that list's "before" is the "after".
assert run("merges.txt --resume draft --sample sample --out informed") == report
run("merges.txt --resume draft --out uninformed")
assert Path("informed").read_bytes() == Path("uninformed").read_bytes()
assert run("informed --sample sample --report")[1:] == [
    f"Tokens in the sample: {new:,} before, {new:,} after (+0.0%)."
]

# One word of a megabyte, from a pipe, which can only be read once.
word = b"a" * 2**20
write_list([(b"a" * 2**power, b"a" * 2**power) for power in range(4)])
printed = run("merges.txt --print --sample /dev/stdin", word)
assert printed[-1].endswith(f"  # used 65,536, as in {'a' * 40}…")
Path("draft").write_text("\n".join(printed[:-1]), encoding="utf-8")
report = run("merges.txt --resume draft --sample /dev/stdin --out halved", word)
assert report[1] == "Tokens in the sample: 65,536 before, 131,072 after (+100.0%)."
assert report[-1] == f"        1×  {' '.join(['a' * 16] * 2**16)}  ->  {' '.join(['a' * 8] * 2**17)}"
