#!/usr/bin/env python3
"""Tries the question on a real terminal, where Ctrl-C and Ctrl-D are keys."""
import signal
from pathlib import Path

from session import QUESTION, Session

ORIGINAL = "a b 9\nab c 8\nc d 7\n"
DELETE_FIRST = 'grep -v "^ *0 " "$1" > next; cp next "$1"'

# Like less, this carries on after Ctrl-C.
PAGER = 'trap "" INT; cat > paged; echo paging; read key < /dev/tty'

merges = Path("merges.txt")
merges.write_text(ORIGINAL)

# Ctrl-C in the pager and then quitting it used to replace the list.
for keys, code in [("n\r", 1), ("\x04", 1), ("y\x03", -signal.SIGINT)]:
    run = Session("merges.txt", DELETE_FIRST, PAGER)
    run.wait_for("paging")
    run.type("\x03")
    run.wait_for("^C")
    run.type("\r")
    run.wait_for(f"Write 1 merge to merges.txt? {QUESTION}")
    run.type(keys)
    assert run.finish() == code
    assert merges.read_text() == ORIGINAL
    [draft] = Path().glob("merge-review-*.txt")
    assert Path("next").read_text() == draft.read_text()
    assert (draft.name.encode() in run.unread) == (code == 1)
    draft.unlink()

# A file's name can't act on the terminal.
run = Session("merges.txt --out '\x1b[2Jnew'", DELETE_FIRST)
run.wait_for(f"Write 1 merge to \ufffd[2Jnew? {QUESTION}")
run.type("n\r")
assert run.finish() == 1

# There's no question unless standard input and standard error are both terminals.
for name, redirection in [("no-input", "< /dev/null"), ("no-error", "2> errors")]:
    assert Session(f"merges.txt --out {name} {redirection}", DELETE_FIRST).finish() == 0
    assert Path(name).read_text() == "c d 7\n"
