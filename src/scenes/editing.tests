// Printing the list, editing it and writing the new one.
import sim
import server/scenarios {
  CommandResult, check_all_or_nothing, read_file, run_command, start_command, write_file,
}
import ../main { named_draft, with_list }
import ./texts { as_draft, five_stamp, help, pruned, pruned_list, six }

// ## Starting

test "--print shows the text to edit" with scenarios {
  with_list(six, () => {
    printed = run_command("merges.txt --print")
    expect printed.exit_code == 0
    expect printed.stdout.ends_with("\n     5  ␣                 <p>                      40\n")
  })
}

test "--print changes nothing, even with --out" with scenarios {
  with_list(six, () => {
    expect run_command("EDITOR=type:pruned merges.txt --print -o " + each("new", "temp")).exit_code
      == 0
    expect read_file("merges.txt") == six and read_file("new") is none
  })
}

test "a list with only some counts, or with tokens that look alike, is shown as it is"
    with scenarios {
  (contents, checksum, rows) = each(
    (
      "h e 80\nt he\n",
      "b94d9b224e145faa",
      [
        "     0  h                 e                        80",
        "     1  t                 he                        -",
      ][..],
    ),
    (
      "a b 9\nÐ ° 8\nÐ° b 7\n",
      "ed6fce69e44b73f7",
      [
        "     0  a                 b                         9",
        `     1  \xd0              \xb0                      8`,
        "     2  \u{430}                 b                         7",
      ][..],
    ),
  )

  top = five_stamp.replace("f3087c9535c5d32f", checksum) + help
  with_list(contents, () => {
    expect run_command("merges.txt --print") == CommandResult { stdout: "{top}{rows.join("\n")}\n" }
  })
}

test "a list that's missing or invalid is refused" with scenarios {
  with_list(six, () => {
    expect run_command("absent")
      == CommandResult { exit_code: 2, stderr: "merge-review: absent: no such file or folder\n" }
    write_file("bad", "a b 2\nb ba 1\n")
    expect run_command("bad") == CommandResult {
      exit_code: 2,
      stderr: "merge-review: bad:2: no earlier merge makes the part ba\n",
    }
  })
}

// ## An edit

test "an edit is cascaded, reported and saved" with scenarios {
  with_list(six, () => {
    ended = run_command("EDITOR=type:pruned merges.txt")
    expect (ended.exit_code, ended.stderr) == (0, "Wrote 3 merges to merges.txt.\n")
    expect ended.stdout.starts_with(
      "6 merges: 1 deleted, 2 removed by the cascade, 3 kept in a new order.\n"
    )
    expect ended.stdout.ends_with("built on <p> from removed merge 4\n")
    expect read_file("merges.txt") == pruned_list
  })
}

test "an unedited text writes the same bytes" with scenarios {
  contents = each(six, "", "\u{feff}a\tb  01\r\nab c", "# # 1\n\n")
  with_list(six, () => {
    write_file("in", contents)
    expect run_command("EDITOR=quit in --out new").exit_code == 0
    expect read_file("new") == contents
  })
}

test "a refused text reopens with a comment, and can be mended" with scenarios {
  with_list(six, () => {
    expect run_command("EDITOR=type:misordered,again:type:pruned merges.txt").exit_code == 0
    expect (read_file("reopened") else "").contains(
      "\n2 ␣t he 70  # REFUSED because it's above merge 1, which makes its part he\n"
    )
    expect read_file("merges.txt") == pruned_list
  })
}

table Unfinished | editor: Str                             | exit_code: Int | message: Str {
  no_editor      | ""                                      | 2              | "set VISUAL or EDITOR"
  emptied        | "type:empty"                            | 1              | "the text is empty"
  failed         | "fail"                                  | 1              | "the editor failed"
  abandoned      | "type:pruned,fail"                      | 1              | "the editor failed"
  given_up       | "type:misordered"                       | 1              | "the text is still refused"
  repeated       | "type:misordered,again:type:misordered" | 1              | "the text is still refused"
}

test "an edit that isn't finished writes nothing" with scenarios {
  how = each(Unfinished.all)
  with_list(six, () => {
    ended = run_command("EDITOR={how.editor} merges.txt")
    expect ended.exit_code == how.exit_code and ended.stdout == ""
    expect ended.stderr.starts_with("merge-review: {how.message}")
    expect read_file("merges.txt") == six
  })
}

test "nothing is written if the report can't be shown" with scenarios {
  with_list(six, () => {
    ended = run_command("EDITOR=type:pruned PAGER=broken-pager merges.txt", has_terminal: true)
    expect ended.exit_code == 1
    expect ended.stderr.starts_with("merge-review: the report couldn't be shown")
    expect read_file("merges.txt") == six
    expect read_file(named_draft(ended.stderr)) == as_draft(pruned)
  })
}

// ## Writing the list

test "--out leaves the input alone, unless it names it" with scenarios {
  with_list(six, () => {
    expect run_command("EDITOR=type:pruned merges.txt -o new").exit_code == 0
    expect read_file("merges.txt") == six and read_file("new") == pruned_list
    expect run_command("EDITOR=type:pruned merges.txt -o merges.txt").exit_code == 0
    expect read_file("merges.txt") == pruned_list
  })
}

test "of two reviews at once, the later one doesn't overwrite the earlier" with scenarios {
  (options, target) = each(("", "merges.txt"), ("-o new", "new"))
  with_list(six, () => {
    slow = start_command("EDITOR=think merges.txt {options}")
    scenarios.wait(1s)
    expect run_command("EDITOR=type:pruned merges.txt {options}").exit_code == 0
    expect slow.wait_for_exit(1m) == 1
    expect slow.stderr().contains("couldn't write the new list")
    expect read_file(target) == pruned_list
  })
}

test "another program's change is kept, at any point before the editor closes" with scenarios {
  options = each("", "-o merges.txt")
  operation = each(1..=40)
  changed = six + "x y 1\n"
  with_list(six, () => {
    (_, was_changed) = sim.pause_at_file_operation(
      operation,
      1m,
      () => run_command("EDITOR=close merges.txt {options}"),
      _ => {
        is_in_time = read_file("closed") is none
        if is_in_time { write_file("merges.txt", changed) }
        is_in_time
      },
    )

    if operation == 1 { expect was_changed == true }
    if operation == 40 { expect was_changed != true }  // So no operation was left out.
    expect read_file("merges.txt") == if was_changed == true { changed } else { six }
  })
}

test "whatever fails, the list is the old one or the new one" with scenarios {
  with_list(six, () => check_all_or_nothing("EDITOR=type:pruned merges.txt -o new", reads: [
    "new --print",
  ]))
}

test "whatever fails, a list that's replaced in place is the old one or the new one"
    with scenarios {
  with_list(six, () => check_all_or_nothing("EDITOR=drop:60 merges.txt", reads: [
    "merges.txt --print",
  ]))
}
