# Notes

## Open questions
None.

## Rules that must always hold
1. Every merge in the list that I save has parts that are single bytes, or are made by a merge above it.
2. Deleting a merge removes the merges that depend on it, directly or through others, and no other merge.
3. If I move a merge above one of its parts, nothing is saved, and I get my text back with a comment on that line.
4. If I save the text unedited, I get the same list, byte for byte.
5. The merges that stay are in the order that I gave them, with their parts and counts unchanged.
6. I'm shown every merge that goes, and why, before the list is written.
7. Whatever fails, my file holds the old list or the new one. It's checked just before the write, after any answer of
   mine, and is left alone if somebody else has changed it by then. There's no lock against a change after that check.
8. When I'm asked, nothing is written unless I answer yes, and what's written is the list in the last report that I saw.
9. Going back loses none of my work: if I save the reopened text as it is, I get the same report.
10. The sample only informs me: the same edit writes the same bytes with it or without.
11. A word's tokens, joined, are exactly that word.
12. "After" is true of the list that's written: if I try that list on the same sample, it's the "before".
13. With `--only`, the list's text has a line for every merge that matches, and for no other.
14. Deleting the same lines writes the same bytes with `--only` or without.
15. At a terminal, without `--yes`, the bytes of my list or of an existing `--out` file change only after I answer yes.
16. A text that cancels never becomes a draft that deletes a merge.
17. A draft is resumed only with the `--only` that it was made with, as far as its comments can tell.
18. While the list is unchanged, a draft that a run names opens with that run's options, whatever I did to its comments.

## Other rules that a user would notice

### The files
- A list that already breaks rule 1 is refused with its line number, before the editor opens. So is a pipe or a device
  as the place for the new list, which can only go to a regular file or a link to one.
- In the list's file, blank lines are allowed only at the end. A lone CR doesn't end a line there, and a `#version` line
  that runs on past one is refused.
- Each surviving line keeps its spacing and its line ending. A last line with no ending gets one if it moves up.

### The edit
- A line is known by its rank, which counts from 0 and can't be repeated. Merges can't be added.
- A line may end with LF, CR LF or a lone CR. A `#` before it deletes its merge, and one after its count begins a
  comment. Comments aren't saved.
- A text that has only comments left deletes every merge that was shown, but one with just our `# REFUSED` comments
  cancels.
- If two merges make the same token, one that's built on it stays while a surviving merge above it still makes it. If
  the only other maker always came later, the merges in between that need the token are removed, so an edit that only
  deletes is never refused.
- Lines that can't be read are refused first, and the order is checked once they're mended. A merge above one of its
  parts is refused even if the cascade would have removed it.
- The run ends, and writes nothing, if a refused text is left as it is, or if the editor or the pager fails. `--yes`
  overrides no refusal.
- `--report` ignores `--out` and `--yes`. The line that it names is the first that the editor would mark, counted in the
  draft as it is, with any `# REFUSED` lines.

### The question
- It's asked on standard error. Whether it's needed is decided again after each `e`, by what `--out` held when the run
  began. An empty file counts as something other than the list, and so does the same list with other line endings.
- The answer is `y`, `yes`, `e`, `edit`, `n` or `no`, in either case. Any other line asks again, even one that only adds
  a space. The end of the input, or a terminal that fails, counts as no.
- `e` keeps the user's lines, with their spaces and endings, and takes out an earlier refusal's comments. A deleted
  merge comes back as `#` and then its line as `--print` would show it, with this run's sample. It gets no second
  comment if its whole line is there behind one `#`, with any spacing or comment after it.
- That comment goes directly below the line of the shown rank before it, which may be live or commented out. If there
  are several, the live one counts, or else the first. The lowest shown rank goes directly above the first merge's line,
  or at the end if there's none. Once restored, it's judged like any other line, so it may have to be moved.

### Drafts
- Each time the editor closes, its text is copied to the run's draft. If that can't be written, the review goes on
  without it. A run removes its own draft once the list is written, and never removes the one that `--resume` names.
- A run that stops keeps its draft if there's work in it, and otherwise removes it. A text that cancels is never work,
  even after `e`. Any other is work if it differs from the one that the run began with, or if the last answer was no, or
  was `e` to a text that changes the list. So a resumed text that's saved as it is can count.
- The file that a failing editor leaves is named in place of the run's draft, or is removed if its text cancels. If it
  can't be read, or needs its comments mended and can't be written, the run says where it is, but doesn't offer it for
  `--resume`.
- A run's draft gets its checksum line and its `# Only merges with …` line back, at the end, if they were deleted or
  changed. Changing them doesn't change what's shown. A comment that gives other TEXTs or another number of merges
  begins `# Ignored:`, and no longer counts. A text that's edited outside a run gets no such help.
- `--resume` goes by the checksum of the list's bytes, and takes the TEXTs in any order. Without `--only`, it refuses a
  checksum line that gives any number, even the whole list's. That number has no thousands commas.

### The sample
- Each `--sample` is read once, before the editor opens, even if a draft is printed. A file that's named twice counts
  twice. No word runs from one file into the next, and a byte order mark is punctuation like any other.
- A word starts as single bytes. The adjacent pair whose merge comes first is joined, leftmost on a tie, one join at a
  time. So of two merges with the same parts, only the upper one is ever used.
- A merge's example is the word with the most uses over all of its occurrences, and is cut once it's chosen. Characters
  are counted before spelling, with a byte that isn't UTF-8 as one.
- Words that split differently are ranked by the tokens gained or lost, times how often they occur. Words that tie go in
  byte order, there and as examples.
- All of the sample's numbers have thousands commas, even the percentage. That rounds halves away from zero, and has `-`
  exactly when there are fewer tokens, so it can be `-0.0%`.

### `--only`
- The argument after `--only` is its TEXT, even if it begins with a dash or isn't UTF-8. One TEXT that matches nothing
  is fine if another matches.
- A line for a merge that isn't shown is refused. Any other that's left takes part in sharing out the places, even if
  the cascade then removes its merge. A line whose new place is above a part is refused even if it only got there
  because another line was moved down.
