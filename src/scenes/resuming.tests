// Which drafts --resume opens, and which it refuses.
import server/scenarios { CommandResult, read_file, run_command, start_command, write_file }
import ../main { answer, named_draft, report_on, start_on_terminal, temp_files, with_list }
import ./texts {
  comments_for, eight, eight_in_order, eight_rows, five, five_printed, five_rows, five_stamp, help,
  plain_stamp, pruned_list, six, tags_text,
}

// The ways to be left with a text to resume. "type" loses the listing's comments, and "drop"
// doesn't.
type DraftSource = printed | editor_failed | editor_killed | pager_failed | pager_killed

fn leave_draft(source: DraftSource, step: Str, options: Str = "") -> Text {
  if source is :printed {
    lines = run_command("merges.txt --print {options}").stdout.lines().map(line => "{line}\n")
    ending = " {step.trim_prefix("drop:")}\n"
    write_file("temp/printed", lines.filter(line => not line.ends_with(ending)).join(""))
  } else {
    settings = match source {
      :editor_failed => "EDITOR={step},fail"
      :editor_killed => "EDITOR={step},think"
      :pager_failed => "EDITOR={step} PAGER=broken-pager"
      else => "EDITOR={step} PAGER=slow-pager"
    }

    running = start_command("{settings} merges.txt {options}", has_terminal: true)
    scenarios.wait(1s)
    if running.exit_code() is none { running.signal(:kill) }
    scenarios.wait(1m)
  }

  [name] = temp_files().filter(name => read_file("temp/{name}") != "") else panic("one draft")
  "temp/{name}"
}

// What `grep -v` leaves.
fn grep_out(printed: Str, text: Str) -> Text {
  printed.lines().filter(line => not line.contains(text)).map(line => "{line}\n").join("")
}

// Searches of `eight`, and the number of merges that each shows.
table Search | options: Str                            | count: Int {
  whole      | ""                                      | 8
  tags       | "--only '<'"                            | 4
  same_tags  | "--only '<' --only /"                   | 4
  slashes    | "--only /"                              | 2
  words      | "--only h"                              | 2
  closed     | "--only '>'"                            | 1
  everything | "--only '<' --only t --only e --only n" | 8
}

fn printed_for(search: Search) -> List<Text> {
  run_command("merges.txt --print {search.options}").stdout.lines().map(line => "{line}")
}

// ## A draft's list

test "--print shows a draft as it is, with or without a checksum" with scenarios {
  draft = each(five_stamp + five_rows([0]) + "#" + five_rows([1, 2, 4]), five_rows([1, 0]))
  with_list(five, () => {
    write_file("draft", draft)
    expect run_command("merges.txt --resume draft --print") == CommandResult { stdout: draft }
    expect run_command("merges.txt --yes --print") == CommandResult { stdout: five_printed }
  })
}

test "resuming a draft doesn't delete merges that the list has gained since" with scenarios {
  grown = six + "x y 1\n"
  with_list(six, () => {
    running = start_command("EDITOR=drop:60,think merges.txt")
    scenarios.wait(1s)
    write_file("merges.txt", grown)
    expect running.wait_for_exit(1m) == 1
    draft = named_draft(running.stderr())
    ended = run_command("EDITOR=quit merges.txt --resume {draft}")
    expect read_file("merges.txt") == grown
    expect ended.exit_code == 2 and ended.stderr.contains("the list has changed since")

    // As the message says, it can be used anyway without its stamp.
    write_file("anyway", (read_file(draft) else "").replace(plain_stamp(six), ""))
    expect run_command("EDITOR=quit merges.txt --resume anyway").exit_code == 0
  })
}

test "any draft is resumed on the list that it came from, and never on another" with scenarios {
  source = each(DraftSource.all)
  (step, expected) =
    each(("type:pruned", pruned_list), ("drop:60", "#version: 0.2\nĠ t 90\nh e 80\nĠt he 70\n"))

  // These two are never handed back to the program, so they rely on the listing's comments.
  if source is :printed | :editor_killed and step != "drop:60" { return }

  now = each(six, six + "x y 1\n", six.replace("< p 60", "< p 61"), pruned_list, "")
  with_list(six, () => {
    draft = leave_draft(source, step)
    write_file("merges.txt", now)
    ended = run_command("EDITOR=quit merges.txt --resume {draft}")
    expect read_file("merges.txt") == if now == six { expected } else { now }
    expect ended.exit_code == if now == six { 0 } else { 2 }
    expect read_file(draft) is not none
  })
}

// ## A draft's --only

test "a draft is resumed with the --only that it was made with, and with no other" with scenarios {
  source = each(DraftSource.all)
  step = each("drop:65", "type:typed")

  // These two are never handed back to the program, so they rely on the listing's comments.
  if source is :printed | :editor_killed and step != "drop:65" { return }

  (only, is_same) = each(
    ("--only '<' --only /", true),
    ("--only / --only '<' --only /", true),
    ("", false),
    ("--only /", false),
    ("--only '<' --only / --only n", false),
  )

  with_list(eight, () => {
    write_file("typed", eight_rows([1, 5, 7]))
    draft = leave_draft(source, step, "--only '<' --only /")
    ended = run_command("EDITOR=quit merges.txt --resume {draft} {only}")
    expect read_file("merges.txt")
      == if is_same { eight_in_order([0, 1, 2, 3, 5, 6]) } else { eight }
    expect ended.exit_code == if is_same { 0 } else { 2 }
    expect ended.stderr.contains("only shows the merges with < or /") == not is_same
  })
}

test "a draft of the whole list isn't resumed with --only, which would drop some of its edits"
    with scenarios {
  options = each("", "--print", "--report")
  with_list(eight, () => {
    write_file("draft", "{plain_stamp(eight)}\n" + eight_rows([0, 1, 2, 3, 4, 5, 7]))
    ended = run_command("EDITOR=close merges.txt --only '<' --resume draft {options}")
    expect (ended.exit_code, ended.stdout) == (2, "") and ended.stderr.contains("without --only")
    expect read_file("closed") is none
  })
}

test "a text that doesn't say what it shows is taken to be for this run's --only" with scenarios {
  with_list(eight, () => {
    write_file("draft", "# Only merges with tags are junk.\n#" + eight_rows([0, 1, 4, 7]))
    expect run_command("EDITOR=quit merges.txt --only '<' --resume draft").exit_code == 0
    expect read_file("merges.txt") == eight_in_order([0, 1, 2, 3, 4, 6, 7])
  })
}

test "a draft that was refused for a hidden merge's line can be resumed and mended" with scenarios {
  with_list(eight, () => {
    write_file("typed", eight_rows([0, 1, 4, 7]))
    ended = run_command("EDITOR=type:typed merges.txt --only '<'")
    draft = named_draft(ended.stderr)
    write_file("typed", eight_rows([1, 4, 7]))
    expect run_command("EDITOR=again:type:typed merges.txt --only '<' --resume {draft}").exit_code
      == 0
    expect read_file("merges.txt") == eight_in_order([0, 1, 2, 3, 4, 6, 7])
  })
}

test "a draft that lost its line about --only still needs an --only that matches as many"
    with scenarios {
  expected = """
    5 merges: 1 deleted, 0 removed by the cascade, 4 kept in the same order.

    Deleted by you:
    # rank  left              right                 fired
         4  <p                >                        50

    """

  with_list(five, () => {
    printed = run_command("merges.txt --only '<' --only '>' --print").stdout
    draft = grep_out(printed, ">")
    ended = report_on(draft, each("", "--only '<' --only h"))
    expect (ended.exit_code, ended.stdout) == (2, "") and ended.stderr.contains("--only")
    expect report_on(draft, "--only '<' --only '>'") == CommandResult { stdout: expected }
  })
}

test "a draft of the whole list isn't resumed with --only, even if it only has merges that match"
    with scenarios {
  with_list(five, () => {
    draft = five_stamp + help + five_rows([3, 4])
    ended = report_on(draft, "--only '<'")
    expect (ended.exit_code, ended.stdout) == (2, "") and ended.stderr.contains("--only")
  })
}

test "a text that has kept its first line only opens with a search that shows as many merges" (
  made_with: Search,
  resumed_with: Search,
  is_deleted: [Bool; 16],
) with scenarios {
  with_list(eight, () => {
    printed = run_command("merges.txt --print {made_with.options}").stdout
    var draft = ""
    for at, line in printed.lines() {
      if at == 0 or not is_deleted[at - 1] { draft.add("{line}\n") }
    }

    write_file("draft", draft)
    ended = run_command("merges.txt --resume draft --print {resumed_with.options}")
    is_alike =
      made_with.count == resumed_with.count and (made_with is :whole) == (resumed_with is :whole)
    if resumed_with == made_with {
      expect ended == CommandResult { stdout: draft }
    } else if not is_alike or draft.contains("# Only merges") {
      expect (ended.exit_code, ended.stdout) == (2, "") and ended.stderr.contains("--only")
    }
  })
}

test "a text that only has its first line left is still checked for its list and its merges"
    with scenarios {
  (checksum, rank, message) = each(
    ("f3087c9535c5d32f", 4, "is for another list"),
    ("06d68a26e8f82399", 1, "has merges that don't match --only"),
  )

  with_list(eight, () => {
    write_file("draft", comments_for(checksum, "<", 2).lines()[0] + "\n" + eight_rows([rank]))
    ended = run_command("merges.txt --only / --resume draft --report")
    expect (ended.exit_code, ended.stdout) == (2, "") and ended.stderr.contains(message)
  })
}

test "an older draft opens with its own --only, and its new draft has the count" with scenarios {
  older = comments_for("06d68a26e8f82399", "<") + eight_rows([4, 5, 7])
  with_list(eight, () => {
    write_file("draft", older)
    expect run_command("merges.txt --resume draft --report" + each("", " --only /")).exit_code == 2
    running = start_on_terminal("EDITOR=quit merges.txt --only '<' --resume draft")
    answer(running, "n")
    draft = named_draft(running.terminal_output())
    expect run_command("merges.txt --only '<' --resume {draft} --print").stdout
      == "{older}{tags_text([]).lines()[0]}\n"
  })
}

test "a hidden merge's line is noticed after a byte order mark, and between lone CRs"
    with scenarios {
  with_list(five, () => {
    ended = report_on("\u{feff}1 h e 80\r3 < p 60\r4 <p > 50\r", "--only '<'")
    expect (ended.exit_code, ended.stdout) == (2, "") and ended.stderr.contains("--only")
  })
}

// ## A draft whose comments were changed

test "a draft whose line about --only was changed opens with the run's own --only" with scenarios {
  with_list(five, () => {
    printed = run_command("merges.txt --only '<' --print").stdout
    write_file("typed", grep_out(printed, " 60").replace("with < are", "with < or h are"))
    running = start_on_terminal("EDITOR=type:typed merges.txt --only '<'")
    answer(running, "n")
    draft = named_draft(running.terminal_output())
    resumed = run_command("merges.txt --only '<' --resume {draft} --report")
    expect (resumed.exit_code, resumed.stderr) == (0, "")
    expect resumed.stdout.starts_with("5 merges: 1 deleted, 1 removed by the cascade, 3 kept")

    other = run_command("merges.txt --resume {draft} --report" + each("", " --only '<' --only h"))
    expect other.exit_code == 2 and other.stderr.contains("--only")
  })
}

test "a comment that's marked as ignored doesn't count against --only" with scenarios {
  draft = """
    # This text is for the list with checksum f3087c9535c5d32f, and covers 2 of its merges.
    # Ignored: Only merges with < or h are shown.
    3 < p 60
    # Only merges with < are shown.

    """

  expected = """
    5 merges: 1 deleted, 0 removed by the cascade, 4 kept in the same order.

    Deleted by you:
    # rank  left              right                 fired
         4  <p                >                        50

    """

  with_list(five, () => {
    expect report_on(draft, "--only '<'") == CommandResult { stdout: expected }
  })
}

// A comment that some run might have written, or the start of one, or a note of the user's.
type Comment = copied(Search, is_first: Bool) | cut(Search, u8) | other_list | note

fn Comment.written(self) -> Text {
  match self {
    :copied(search, is_first) => printed_for(search)[if is_first { 0 } else { 1 }]
    :cut(search, size) => printed_for(search)[..2].join(" ").first_bytes(1 + Int(size) % 128)
    :other_list => plain_stamp(five)
    :note => "# My note."
  }
}

// A comment goes on a line of its own, or after the one that's there.
data Remark { comment: Comment, line: u8, is_joined: Bool }

type Remarks = List<Remark> where it.size <= 5

// The ways for a run to end by naming a draft.
table Ending    | settings: Str {
  declined      | "EDITOR=type:typed"
  editor_failed | "EDITOR=type:typed,fail"
  pager_failed  | "EDITOR=type:typed PAGER=broken-pager"
  refused       | "EDITOR=type:typed"
}

test "a draft that a run names opens with its --only and no other, whatever its comments are" (
  search: Search,
  other: Search,
  is_deleted: [Bool; 2],
  remarks: Remarks,
  ending: Ending,
) with scenarios {
  with_list(eight, () => {
    printed = printed_for(search)
    var lines = copy printed[..printed.size - 1]  // This deletes the last merge.
    write_file("plain", lines.join("\n"))
    for at in reverse 0..2 {
      if is_deleted[at] { _ = lines.remove(at) }
    }

    for remark in remarks {
      at = Int(remark.line) % lines.size
      comment = remark.comment.written()
      if remark.is_joined { lines[at].add(" {comment}") } else { lines.insert(at, comment) }
    }

    typed = lines.join("\n") + if ending is :refused { "\njunk\n" } else { "\n" }
    write_file("typed", typed)
    running = start_on_terminal("{ending.settings} merges.txt {search.options}")
    if ending is :declined { answer(running, "n") }
    draft = named_draft(running.terminal_output())

    opened = run_command("merges.txt {search.options} --resume {draft} --print")
    expect (opened.exit_code, opened.stderr) == (0, "")
    expect opened.stdout.count("# My note.") == typed.count("# My note.")
    if ending is not :refused {
      expect run_command("merges.txt {search.options} --resume {draft} --report")
        == run_command("merges.txt {search.options} --resume plain --report")
    }

    expect run_command("merges.txt {other.options} --resume {draft} --print").exit_code
      == if other == search { 0 } else { 2 }
  })
}
