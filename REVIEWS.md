# Reviews

## 2027-01-07, at 8e2abfb
Two small bugs, both about drafts. I found none in the cascade, the refusals, the sample or the bytes that are written.

### What I tried
- 3,000 random lists and edits against a model written apart from the code. They had repeated tokens, odd bytes, CR LF,
  `--only` and a sample. The lines shown, the bytes written, the first line at fault and the sample's counts all agreed.
- vim and less on a terminal: `e`, `n`, `:cq`, Ctrl-Z, Ctrl-C, typing ahead and a lost terminal.
- Links, a missing folder, odd temporary folders, a list that changes meanwhile, an empty list, and drafts that were cut
  short, piped in or saved as UTF-16. One file as both list and draft, list and sample, or draft and `--out`.
- TEXTs such as `--`, `--out` and a space, and 2,000 of them at once.
- 200,000 merges, also reversed, in under 1 s. With samples of 20 MB they took 3 to 11 s. The slowest run of all was one
  word of 20 MB, at 17 s.

### Bugs
The examples use README.md's five merges, with vim as the editor.

**1. If the editor leaves an empty file and fails, the draft that's offered deletes every merge.**
- Input: run `merge-review merges.txt`, and type `:%d`, `:w` and `:cq`. Any editor that empties the file and then fails
  does the same.
- Right answer: no draft, or one that's still blank. NOTES.md says that a text with nothing at all cancels, and
  README.md that `--report` exits with 1 on a blank draft. With `:wq`, the run cancels and leaves no draft.
- What it did: it said "Your text was kept. To go on with it, add --resume …", and named a file that holds just the
  checksum comment. `--report` on that exits with 0, and says "5 merges: 5 deleted". Resuming it with `--yes`, and
  leaving vim by `:q!`, replaced merges.txt with a list of no merges.
- It also hides real work. Delete rank 3, save, answer `e`, and then empty the file and fail as above. The edit is still
  in `merge-review-*.txt`, but the run names only the file that deletes everything.

**2. If the `# Only merges with …` line was changed, the run's own draft can't be resumed with any options.**
- Input: run `merge-review merges.txt --only '<'`. Change the second line to `# Only merges with < or h are shown.`, as
  someone might who hopes to see more. Delete rank 3, save, and answer `n`. Add `--resume DRAFT`, as the run says to.
- Right answer: the draft opens. README.md says to give the same `--only` as it was made with, and NOTES.md that
  changing that line doesn't change what's shown.
- What it did: it exited with 2, saying that the draft "needs the same --only as it was made with", which it was given.
  It also exits with 2 under `--only '<' --only h`, and with no `--only`. The work is still in the file, but it has to
  be mended by hand, and the message doesn't say so.

### For the owner to decide
These look deliberate, but could hurt.
- **Should a text that has lost its `# Only merges with …` line be resumable without `--only`?** That line holds the
  TEXT, so the obvious way to prune deletes it too: `grep -v '>'`, or vim's `:g/>/d`. After
  `merge-review merges.txt --only '<' --only '>' --print | grep -v '>' > draft.txt`, `--resume draft.txt` without
  `--only` deletes 4 merges, 3 of which were never shown. The editor's file after a lost terminal does the same. The
  report lists them as "Deleted by you", and nothing stops a run that doesn't ask.
- **Should `--only` accept a draft of the whole list in which every other merge was deleted or commented out?** Delete
  ranks 0 to 2 from the whole text, and resume it with `--only '<'`. The report says "0 deleted", with no word that
  three deletions were dropped.
- **Should a `y` that was typed before the report count as the answer?** It does. With an editor that doesn't read the
  terminal, as one in its own window doesn't, I typed `y` and Enter while it was open. The report fitted on one screen,
  so the list was replaced as it appeared, with no chance to read it.
- **Should a draft that was cut short be noticed?** One that's cut at the end of a line, or within its comments, deletes
  every merge after the cut. The report lists them.

## 2027-01-07, a second review, at 09fbc52
One small bug, a close relative of bug 1 above. The code hasn't changed since that review, so its bugs are still open.

### What I tried
- 2,000 random sessions on a terminal, each of up to eight edits, with refusals, `e`, restored lines, `n` and `--resume`,
  all three line endings and often `--only`. A separate model agreed on the reopened text, the lines marked, the
  question's count, the percentage, the report's last two sections and the bytes written.
- Every Unicode character in a sample, against GPT-2's pattern in Python's `regex`, and as a token, saved unedited.
- ed, vi, vim in the C locale, an editor that doesn't wait, `more`, `less -K` and a missing pager. Ctrl-C, Ctrl-\ and
  SIGTERM while the editor was open, and Ctrl-C and SIGTERM in the pager.
- Options before the list, TEXTs such as `-h` and `-->` in runs that write, a list or a sample from a pipe, very long
  and non-UTF-8 file names, a hard link, the list's mode and attributes, and a full or closed standard output.
- `e` and a refusal on 200,000 lines, each in under 1 s. 5,000 sample files, a cascade 5,000 deep, and 20 MB of random
  bytes, each in under 3 s. A sample of 500 MB took 8 s and 1.8 GB.

### Bugs
The examples use README.md's five merges, with vim as the editor.

**1. Canceling a refused text, but leaving its top line, offers a draft that deletes every merge.** The editor doesn't
have to fail, and the file isn't empty, so mending bug 1 above may not mend this.
- Input: run `merge-review merges.txt`, and type `:$m0` and `:wq`. The text reopens, refused. Type `jdG` and `:wq`, which
  leaves just the line `# REFUSED because of line 2. …`.
- Right answer: no draft, or one that still cancels. The run itself takes this text as empty, and so does `--report`,
  which exits with 1 on it. NOTES.md says that a run removes its draft if there's no work in it.
- What it did: it said "the text is empty, so nothing was written", and then "Your text was kept. To go on with it, add
  --resume …". `--report` on that draft exits with 0, and says "5 merges: 5 deleted". Resuming it with `--yes`, and
  leaving vim by `:q!`, replaced merges.txt with a list of no merges. With `--only`, it deletes all that were shown.

### For the owner to decide
These look deliberate, but could hurt.
- **Should an unedited text replace an existing `--out` file without the question?** Prune into `--out pruned.txt`. Run
  the same command again, and leave vim by `:q!`. pruned.txt is replaced with the unpruned list, unasked, and the earlier
  work is gone, since its draft was removed when it was written. An editor that doesn't wait does the same. The ticket
  says not to ask if every merge stays in its old order, but that's only harmless when the list goes to its own file.
  If there is an edit, the question doesn't say that the file exists, so a second `--only` pass undoes the first.
- **Should canceling after `e` throw away the edit that was reported?** Save an edit, answer `e`, and delete all of the
  text. No draft is left, whereas `n` keeps one. The editor's help gives that as the way to cancel.
- **Should a note that's typed at the end of a refused line be kept?** `A  # keep, for HTML` puts it after the
  `# REFUSED` comment, and it's taken out with that comment, from the reopened text and from the draft.
- **Should a sample that isn't UTF-8 text get a warning?** README.md's a.txt, gzipped or as UTF-16, marks all five merges
  `# unused`, which invites deleting good ones.
- **Should the draft be checked before it's named?** If the temporary folder is cleared while the question waits, `n`
  says "Your text was kept", and names a file that isn't there.
