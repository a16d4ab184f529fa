// Showing and editing some of the merges, with --only.
import server/scenarios { CommandResult, read_file, run_command, write_file }
import ../main { answer, start_on_terminal, times_asked, with_list, with_sample }
import ./texts {
  comments_for, eight, eight_in_order, eight_rows, five, five_rows, help, row_of_eight, saw_the_tag,
  tags_text,
}

// ## What's shown

test "--only shows the merges that match, and saving those unedited changes nothing"
    with scenarios {
  with_list(eight, () => {
    expect run_command("merges.txt --only '<' --print")
      == CommandResult { stdout: tags_text([1, 4, 5, 7]) }
    expect start_on_terminal("EDITOR=copy:opened merges.txt --only '<' -o new").exit_code() == 0
    expect read_file("opened") == tags_text([1, 4, 5, 7]) and read_file("new") == eight
  })
}

test "with --only, the first line gives the number of merges that match" with scenarios {
  with_list(five, () => {
    expect run_command("merges.txt --only '>' --print")
      == CommandResult { stdout: comments_for("f3087c9535c5d32f", ">", 1) + five_rows([4]) }
  })
}

test "--only may be repeated, and its lines have the sample's comments" with scenarios {
  with_sample(eight, saw_the_tag, () => {
    expect run_command("merges.txt --only '>' --only ' th' --sample a.txt --print")
      == CommandResult {
        stdout: comments_for("06d68a26e8f82399", "> or ␣th", 2)
          + "{row_of_eight[3]}  # used 3, as in ␣the\n{row_of_eight[5]}  # unused\n",
      }
  })
}

test "--only takes a text that looks like an option" with scenarios {
  with_list("a b\n- -\n", () => {
    printed = run_command("merges.txt --only -- --only -o --print").stdout
    expect printed.cut('\n').1
      == "# Only merges with -- or -o are shown.\n{help}     1  -                 -                         -\n"
  })
}

test "an empty --only, or one that matches nothing, can't start" with scenarios {
  (only, message) = each(
    ("--only HE", "no merge matches --only"),
    ("--only Ġ --only ␣", "no merge matches --only"),
    ("--only '<' --only ''", "can't be empty"),
  )

  options = each("--print", "--report", "", "--resume empty")
  with_list(eight, () => {
    ended = run_command("EDITOR=close merges.txt {only} {options}")
    expect (ended.exit_code, ended.stdout) == (2, "") and ended.stderr.contains(message)
    expect read_file("closed") is none
  })
}

// ## What an edit does

test "with --only, the other merges stay where they are, and the question counts them"
    with scenarios {
  (left, written) = each(
    ([4, 1, 5, 7][..], [0, 4, 2, 3, 1, 5, 6, 7][..]),
    ([4, 7, 1, 5][..], [0, 4, 2, 3, 7, 1, 6, 5][..]),
    ([7, 1, 5][..], [0, 2, 3, 1, 6, 5][..]),  // 7 takes the first place, and then goes with 4.
    ([1][1..], [0, 2, 3, 6][..]),
  )

  with_list(eight, () => {
    write_file("typed", tags_text(left))
    running = start_on_terminal("EDITOR=type:typed merges.txt --only '<'")
    expect running.terminal_output().starts_with("Write {written.size} merges to merges.txt? ")
    answer(running, "y")
    expect running.exit_code() == 0 and read_file("merges.txt") == eight_in_order(written)
  })
}

test "deleting the same lines writes the same bytes with --only or without" with scenarios {
  picks = each(0..16)
  deleted = [1, 4, 5, 7].filter(rank => (picks >> ([1, 4, 5, 7].find(rank) else 0)) & 1 == 1)
  with_list(eight, () => {
    write_file("some", tags_text([1, 4, 5, 7].filter(rank => not deleted.has(rank))))
    write_file("all", eight_rows([0, 1, 2, 3, 4, 5, 6, 7].filter(rank => not deleted.has(rank))))
    with_only = run_command("EDITOR=type:some merges.txt --only '<' -o with")
    without = run_command("EDITOR=type:all merges.txt -o without")
    expect (with_only.exit_code, without.exit_code) == (0, 0) and with_only.stdout == without.stdout
    expect read_file("with") == read_file("without")
  })
}

test "with --only, a line is refused if it's above a hidden part, or isn't shown" with scenarios {
  (typed, marked) = each(
    (
      [3, 1][..],
      "{row_of_eight[3]}  # REFUSED because it's above merge 2, which makes its part he",
    ),
    ([1, 2, 3][..], "{row_of_eight[2]}  # REFUSED because --only doesn't show merge 2"),
  )

  with_list(eight, () => {
    write_file("typed", eight_rows(typed))
    expect run_command("EDITOR=type:typed merges.txt --only p --only the").exit_code == 1
    reopened = read_file("reopened") else panic("the text wasn't refused")
    expect reopened.lines()[1..].filter(line => line.contains("REFUSED")) == [marked[..]]
    expect read_file("merges.txt") == eight
  })
}

test "with --only, `e` brings back just the lines that were deleted" with scenarios {
  (left, reopened) = each(
    ([4, 7, 1][..], eight_rows([4]) + "#" + eight_rows([5, 7, 1])),
    ([5, 4][..], "#" + eight_rows([1, 5]) + "#" + eight_rows([7, 4])),
    ([1][1..], [1, 4, 5, 7].map(rank => "#{row_of_eight[rank]}\n").join("")),
  )

  with_list(eight, () => {
    write_file("draft", tags_text(left))
    running = start_on_terminal("EDITOR=copy:opened merges.txt --only '<' --resume draft")
    first_report = read_file("paged") else panic("there was no report")
    answer(running, "e")
    expect read_file("opened") == tags_text([]) + reopened
    expect times_asked(running) == 2 and read_file("paged") == first_report
  })
}
