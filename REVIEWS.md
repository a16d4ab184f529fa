# Reviews

## 2027-01-07, at 8e2abfb
Two small bugs, both about drafts. I found none in the cascade, the refusals, the sample or the bytes that are written.

### What I tried
- 3,000 random lists and edits against a model written apart from the code. They had repeated tokens, odd bytes, CR LF,
  `--only` and a sample. The lines shown, the bytes written, the first line at fault and the sample's counts all agreed.
- vim and less on a terminal: `e`, `n`, `:cq`, Ctrl-Z, Ctrl-C, typing ahead and a lost terminal.
- Links, a missing folder, odd temporary folders, a list that changes meanwhile, an empty list, and drafts that were cut
  short, piped in or saved as UTF-16. One file as both list and draft, list and sample, or draft and `--out`.
- TEXTs such as `--`, `--out` and a space, and 2,000 of them at once.
- 200,000 merges, also reversed, in under 1 s. With samples of 20 MB they took 3 to 11 s. The slowest run of all was one
  word of 20 MB, at 17 s.

### Bugs
The examples use README.md's five merges, with vim as the editor.

**1. If the editor leaves an empty file and fails, the draft that's offered deletes every merge.**
- Input: run `merge-review merges.txt`, and type `:%d`, `:w` and `:cq`. Any editor that empties the file and then fails
  does the same.
- Right answer: no draft, or one that's still blank. NOTES.md says that a text with nothing at all cancels, and
  README.md that `--report` exits with 1 on a blank draft. With `:wq`, the run cancels and leaves no draft.
- What it did: it said "Your text was kept. To go on with it, add --resume …", and named a file that holds just the
  checksum comment. `--report` on that exits with 0, and says "5 merges: 5 deleted". Resuming it with `--yes`, and
  leaving vim by `:q!`, replaced merges.txt with a list of no merges.
- It also hides real work. Delete rank 3, save, answer `e`, and then empty the file and fail as above. The edit is still
  in `merge-review-*.txt`, but the run names only the file that deletes everything.

**2. If the `# Only merges with …` line was changed, the run's own draft can't be resumed with any options.**
- Input: run `merge-review merges.txt --only '<'`. Change the second line to `# Only merges with < or h are shown.`, as
  someone might who hopes to see more. Delete rank 3, save, and answer `n`. Add `--resume DRAFT`, as the run says to.
- Right answer: the draft opens. README.md says to give the same `--only` as it was made with, and NOTES.md that
  changing that line doesn't change what's shown.
- What it did: it exited with 2, saying that the draft "needs the same --only as it was made with", which it was given.
  It also exits with 2 under `--only '<' --only h`, and with no `--only`. The work is still in the file, but it has to
  be mended by hand, and the message doesn't say so.

### For the owner to decide
These look deliberate, but could hurt.
- **Should a text that has lost its `# Only merges with …` line be resumable without `--only`?** That line holds the
  TEXT, so the obvious way to prune deletes it too: `grep -v '>'`, or vim's `:g/>/d`. After
  `merge-review merges.txt --only '<' --only '>' --print | grep -v '>' > draft.txt`, `--resume draft.txt` without
  `--only` deletes 4 merges, 3 of which were never shown. The editor's file after a lost terminal does the same. The
  report lists them as "Deleted by you", and nothing stops a run that doesn't ask.
- **Should `--only` accept a draft of the whole list in which every other merge was deleted or commented out?** Delete
  ranks 0 to 2 from the whole text, and resume it with `--only '<'`. The report says "0 deleted", with no word that
  three deletions were dropped.
- **Should a `y` that was typed before the report count as the answer?** It does. With an editor that doesn't read the
  terminal, as one in its own window doesn't, I typed `y` and Enter while it was open. The report fitted on one screen,
  so the list was replaced as it appeared, with no chance to read it.
- **Should a draft that was cut short be noticed?** One that's cut at the end of a line, or within its comments, deletes
  every merge after the cut. The report lists them.
