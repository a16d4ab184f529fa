# Notes

## Open questions
None.

## Rules that must always hold
1. Every merge in the list that I save has parts that are single bytes, or are made by a merge above it.
2. Deleting a merge removes the merges that depend on it, directly or through others, and no other merge.
3. If I move a merge above one of its parts, nothing is saved, and I get my text back with a comment on that line.
4. If I save the text unedited, I get the same list, byte for byte.
5. The merges that stay are in the order that I gave them, with their parts and counts unchanged.
6. I'm shown every merge that goes, and why, before the list is written.
7. Whatever fails, my file holds the old list or the new one. It's checked just before the write, after any answer of
   mine, and is left alone if somebody else has changed it by then. There's no lock against a change after that check.
8. When I'm asked, nothing is written unless I answer yes, and what's written is the list in the last report that I saw.
9. Going back loses none of my work: if I save the reopened text as it is, I get the same report.
10. The sample only informs me: the same edit writes the same bytes with it or without.
11. A word's tokens, joined, are exactly that word.
12. "After" is true of the list that's written: if I try that list on the same sample, it's the "before".
13. With `--only`, the list's text has a line for every merge that matches, and for no other.
14. Deleting the same lines writes the same bytes with `--only` or without.
15. At a terminal, without `--yes`, the bytes of my list or of an existing `--out` file change only after I answer yes.
16. A text that cancels never becomes a draft that deletes a merge.
17. A draft is resumed only with the `--only` that it was made with, as far as its comments can tell.
18. While the list is unchanged, a draft that a run names opens with that run's options, whatever I did to its comments.

## Other rules that a user would notice
- A list that already breaks rule 1 is refused with its line number, before the editor opens.
- The new list can only go to a regular file, or a link to one. A pipe or a device is refused before the editor opens.
- A list in which only some merges have counts is accepted.
- Ranks count from 0. A line is known by its rank, and can't be repeated. Merges can't be added.
- Commenting a line out with `#` deletes it. A comment may also follow a line's count. Comments aren't saved.
- A line of the edited text may end with LF, CR LF or a lone CR. In the list's file, a lone CR doesn't end a line, and
  a `#version` line that runs on past one is refused.
- A text that has only comments left deletes every merge that was shown. One with nothing at all cancels, and so does
  one with just our `# REFUSED` comments.
- Canceling leaves no draft, even after `e`. But if the editor fails too, its file is removed, and the run's draft of the
  last edit that was saved is named. A resumed text counts as such an edit once I've saved it and answered `e`.
- A merge above one of its parts is refused even if the cascade would have removed it.
- If two merges make the same token, one that's built on it stays while a surviving merge above it still makes it.
- An edit that only deletes is never refused. If a token's only other maker always came later, the merges in between
  that need the token are removed.
- Lines that can't be read are refused first, and the order is checked once they're mended.
- Leaving a refused text as it is ends the run, and writes nothing.
- If the editor or the pager fails, nothing is written.
- After the report, the question is asked on standard error if that and standard input are both terminals, unless
  `--yes` is given. `--yes` overrides no refusal.
- It's left out if every merge stays in its old order, even after `e`, unless `--out` held other bytes than the list's
  when the run began. An empty file counts as other bytes, and so does the same list with other line endings.
- The answer is `y`, `yes`, `e`, `edit`, `n` or `no`, in either case. Any other line asks again, even one that only adds
  a space. The end of the input, or a terminal that fails, counts as no.
- No exits with 1, and keeps and names the run's draft, even if that's the text that was resumed. Ctrl-C at the question
  leaves the draft, but doesn't name it.
- `e` reopens the last text, with each deleted merge as `#` and then its line as `--print` would show it, with this
  run's sample. That goes directly below the line of the shown rank before it. The lowest shown rank goes directly above
  the first merge's line, or at the end if there's none.
- Those lines may be live or commented out. If the rank before has several, its live one counts, or else its first.
- A merge gets no second comment if its whole line is there behind one `#`, with any spacing or comment after it.
- The reopened text keeps the user's lines, with their spaces and endings. An earlier refusal's comments are taken out.
- A restored line is judged like any other, so after a reordering it may have to be moved.
- Each time the editor closes, its text is copied to a draft in the temporary folder. A run removes its own draft once
  the list is written, or if there's no work in it. It never removes the one that `--resume` names.
- If the draft can't be written, the review goes on without it. If a failing editor's file can't be read, or needs its
  comments mended and can't be written, the run says where it is, but doesn't offer it for `--resume`.
- The text's first comment has a checksum of the list's file, and a draft gets that comment back if it was deleted.
  `--resume` refuses a draft whose checksum is of other bytes. A text with no checksum is taken to be for this list, so
  any merge that it doesn't mention counts as deleted.
- Each surviving line keeps its spacing and its line ending. A last line with no ending gets one if it moves up.
- Blank lines are allowed only at the end of the list's file.
- Each `--sample` is read once, before the editor opens, even if a draft is printed. A file that's named twice counts
  twice. No word runs from one file into the next, and a byte order mark is punctuation like any other.
- A word starts as single bytes. The adjacent pair whose merge comes first is joined, leftmost on a tie, one join at a
  time. So of two merges with the same parts, only the upper one is ever used.
- A merge's comment is about the original list. Its word is the one with the most uses over all of its occurrences.
- That word is cut once it's chosen. Characters are counted before spelling, with a byte that isn't UTF-8 as one.
- Words that tie go in byte order. All of the sample's numbers have thousands commas, even the percentage.
- The percentage rounds halves away from zero, and has `-` exactly when there are fewer tokens, so it can be `-0.0%`.
- Words that split differently are ranked by the tokens gained or lost, times how often they occur, and 20 are shown.
- `--report` ignores `--out` and `--yes`. The line that it names is the first that the editor would mark, counted in the
  draft as it is, with any `# REFUSED` lines.
- The argument after `--only` is its TEXT, even if it begins with a dash or isn't UTF-8. One TEXT that matches nothing
  is fine if another matches.
- A line that's left in the text takes part in sharing out the places, even if the cascade then removes its merge.
- A line for a merge that `--only` doesn't show is refused. So is a line whose new place is above a part that isn't
  shown, even if it only got there because another line was moved down.
- A draft gets its `# Only merges with …` line back if it was deleted. Changing that line doesn't change what's shown.
- In a run's draft, a comment that gives other TEXTs or another number of merges than the run's begins `# Ignored:`, and
  no longer counts. The true line is added at the end. A text that's edited outside a run gets no such help.
- `--resume` exits with 2 if the draft has such a line with other TEXTs than this run's, whose order doesn't matter. If
  it has no such line, it exits with 2 if it has a line for a merge that this run doesn't show.
- It also exits with 2 if the checksum line gives another number than this run's `--only` matches, or gives any number
  when there's no `--only`, even the whole list's. That number has no thousands commas.
