# Notes

## Open questions
- **What does a merge list look like on disk?** The spec gives no format. This reads the usual byte-level
  `merges.txt`, with the count as a third column. README.md describes it.
- **What if two merges make the same token,** as `ab c` and `a bc` do? A merge that's built on that token stays
  as long as a surviving merge above it still makes it. The other reading would remove merges that still work.
- **Does "prints the list" mean on the terminal too?** It's taken to mean the text that the editor opens, since
  thousands of lines would only scroll past. `--print` sends that text to standard output.
- **Should there be a way back after the report?** The new list replaces the input, unless `--out` names another file.
  The spec asks for no confirmation or backup, so there is none. Someone who sees that a cascade took half of the list
  can't stop it with Ctrl-C in `less`, and deleting every line but the comments empties the list. A question after the
  report, or a copy of the old list, would prevent that loss.
- **Is it enough to check for other writers just before the write?** Rule 7 can be broken by a program that writes to
  the list between that check and the rename. Only a lock that the other program also takes would prevent it.
- **Should a list in which only some merges have a count be refused?** It's accepted, so a file that was cut short in
  its last line can pass for a whole one.
- **Should tokens that look alike be told apart?** A Latin and a Cyrillic `a`, or the two ways to write `é`, are shown
  as they are, so the wrong one could be deleted. Escaping them would make other scripts hard to read.

## Rules that must always hold
1. Every merge in the list that I save has parts that are single bytes, or are made by a merge above it.
2. Deleting a merge removes the merges that depend on it, directly or through others, and no other merge.
3. If I move a merge above one of its parts, nothing is saved, and I get my text back with a comment on that line.
4. If I save the text unedited, I get the same list, byte for byte.
5. The merges that stay are in the order that I gave them, with their parts and counts unchanged.
6. I'm shown every merge that goes, and why, before the list is written.
7. Whatever fails, my file holds the old list or the new one, and nobody else's change to it is overwritten.

## Other rules that a user would notice
- A list that already breaks rule 1 is refused with its line number, before the editor opens.
- The new list can only go to a regular file, or a link to one. A pipe or a device is refused before the editor opens.
- Ranks count from 0. A line is known by its rank, and can't be repeated. Merges can't be added.
- Commenting a line out with `#` deletes it. A comment may also follow a line's count. Comments aren't saved.
- A line of the edited text may end with LF, CR LF or a lone CR. In the list's file, a lone CR doesn't end a line, and
  a `#version` line that runs on past one is refused.
- A text that has only comments left saves an empty list. One with nothing at all cancels.
- A merge above one of its parts is refused even if the cascade would have removed it.
- An edit that only deletes is never refused. If a token's only other maker always came later, the merges in between
  that need the token are removed.
- Lines that can't be read are refused first, and the order is checked once they're mended.
- Leaving a refused text as it is ends the run, and writes nothing.
- If the editor or the pager fails, nothing is written.
- Each time the editor closes, its text is copied to a draft in the temporary folder. A run removes its own draft once
  the list is written, or if there's no work in it. It never removes the one that `--resume` names.
- If the draft can't be written, the review goes on without it.
- The text's first comment has a checksum of the list's file, and a draft gets that comment back if it was deleted.
  `--resume` refuses a draft whose checksum is of other bytes. A text with no checksum is taken to be for this list, so
  any merge that it doesn't mention counts as deleted.
- Each surviving line keeps its spacing and its line ending. A last line with no ending gets one if it moves up.
- Blank lines are allowed only at the end of the list's file.
