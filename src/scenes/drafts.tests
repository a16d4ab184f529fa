// When a run keeps a draft and names it, and what the draft holds.
import server/scenarios { main_host, read_file, run_command, start_command, write_file }
import ../main {
  answer, go_back, named_draft, names_a_draft, start_going_back, start_on_terminal, temp_files,
  with_list,
}
import ./texts { as_draft, commenting, eight, five, pruned, pruned_list, six, tags_text }

// ## A run that doesn't finish

test "unfinished work is kept, and can be resumed" with scenarios {
  editor = each("type:pruned,fail", "type:misordered,again:type:pruned,again:fail")
  with_list(six, () => {
    ended = run_command("EDITOR={editor} merges.txt")
    draft = named_draft(ended.stderr)
    expect run_command("EDITOR=quit merges.txt --resume {draft}").exit_code == 0
    expect read_file("merges.txt") == pruned_list
  })
}

test "a refused text is kept with its comments when the user gives up" with scenarios {
  editor = each("type:misordered", "type:misordered,again:fail")
  with_list(six, () => {
    ended = run_command("EDITOR={editor} merges.txt")
    expect read_file(named_draft(ended.stderr)) == as_draft(read_file("reopened") else "")
  })
}

test "the text is kept when the list can't be written" with scenarios {
  with_list(six, () => {
    ended = run_command("EDITOR=type:pruned merges.txt -o absent/new")
    expect ended.exit_code == 1
    expect read_file(named_draft(ended.stderr)) == as_draft(pruned)
  })
}

test "no draft is left when there's no work to lose" with scenarios {
  editor = each("fail", "type:empty", "type:blank", "type:pruned")
  with_list(six, () => {
    expect not names_a_draft(run_command("EDITOR={editor} merges.txt").stderr)
    expect temp_files() == []
  })
}

test "an edit outlasts a run that's stopped while its report is open" with scenarios {
  with_list(six, () => {
    running = start_command("EDITOR=type:pruned PAGER=slow-pager merges.txt", has_terminal: true)
    scenarios.wait(1s)
    running.signal(each(:hup, :term, :kill))
    scenarios.wait(1m)
    expect read_file("merges.txt") == six
    expect temp_files().size == 1
    expect run_command("EDITOR=quit merges.txt --resume temp/{temp_files()[0]}").exit_code == 0
    expect read_file("merges.txt") == pruned_list
  })
}

test "a draft can be resumed even if the editor saved a comment that isn't UTF-8" with scenarios {
  with_list(six, () => {
    write_file("latin1", concat([pruned, "# caf", [0xe9], "\n"]))
    ended = run_command("EDITOR=type:latin1,fail merges.txt")
    draft = named_draft(ended.stderr)
    expect run_command("EDITOR=quit merges.txt --resume {draft}").exit_code == 0
    expect read_file("merges.txt") == pruned_list
  })
}

// ## After editing again

test "a no after going back keeps the latest text" with scenarios {
  with_list(five, () => {
    running = start_going_back()
    go_back(running, commenting([3]))
    answer(running, "n")
    expect running.exit_code() == 1 and read_file("merges.txt") == five
    expect read_file(named_draft(running.terminal_output())) == commenting([3])
  })
}

test "if the editor fails after going back, the draft has the reopened text" with scenarios {
  with_list(five, () => {
    running = start_going_back()
    scenarios.remove_file("next")
    answer(running, "e")
    expect running.exit_code() == 1 and read_file("merges.txt") == five
    expect read_file(named_draft(running.terminal_output())) == commenting([1, 3])
  })
}

// ## A full disk

test "a disk that's too full for the draft doesn't stop the review, and no draft is named"
    with scenarios {
  room = each(pruned_list.size, 0)
  with_list(six, () => {
    running = start_command("EDITOR=type:pruned,think merges.txt")
    scenarios.wait(1s)
    main_host().edit_disk(disk => { disk.max_file_size = room })
    expect running.wait_for_exit(1m) == if room == 0 { 1 } else { 0 }
    expect read_file("merges.txt") == if room == 0 { six } else { pruned_list }
    expect running.stderr().contains("Your text couldn't be kept") == (room == 0)
    expect not names_a_draft(running.stderr()) and temp_files() == []
  })
}

test "if a failing editor's file can't be stamped, it's only offered if it needs no stamp"
    with scenarios {
  named = each("<", "h")
  typed = tags_text([4, 5, 7]).replace("with < are", "with {named} are")
  with_list(eight, () => {
    write_file("typed", typed)
    running = start_command("EDITOR=type:typed,think,fail merges.txt --only '<'")
    scenarios.wait(1s)
    main_host().edit_disk(disk => { disk.max_file_size = 0 })
    expect running.wait_for_exit(1m) == 1
    [left] = temp_files() else panic("the editor's file is the only one")
    expect read_file("temp/{left}") == typed and running.stderr().contains(left)
    expect names_a_draft(running.stderr()) == (named == "<")
  })
}

// ## Canceling

const refusal_top = "# REFUSED because of line 2. Mend the text, or quit to give up.\n"

test "a text that cancels isn't offered as a draft" with scenarios {
  editor = each("type:empty,fail", "type:misordered,again:type:top")
  with_list(six, () => {
    write_file("top", refusal_top)
    ended = run_command("EDITOR={editor} merges.txt")
    expect ended.exit_code == 1 and not names_a_draft(ended.stderr) and temp_files() == []

    resumed = run_command("merges.txt --resume top --report")
    expect (resumed.exit_code, resumed.stdout) == (1, "")
  })
}

test "if the editor empties the text and fails after `e`, the draft has the edit" with scenarios {
  with_list(five, () => {
    write_file("next", commenting([3]))
    running = start_on_terminal("EDITOR=type:next,fail-if:failing merges.txt")
    write_file("failing", "")
    go_back(running, "")
    expect running.exit_code() == 1 and read_file("merges.txt") == five
    expect read_file(named_draft(running.terminal_output())) == commenting([3])
  })
}

// What a text that cancels can be made of.
table Scrap  | text: Str {
  spaces     | " \t"
  wide_space | "\u{3000}"
  lf         | "\n"
  cr         | "\r"
  refusal    | "# REFUSED because of line 2.\n"
  with_stamp | "# REFUSED because of line 2. # This text is for the list with checksum 0.\r\n"
}

// What has happened in the run by the time that it's canceled, and whether an edit was saved then.
table Earlier   | options: Str      | has_saved_edit: Bool {
  nothing       | ""                | false
  resumed       | "--resume edited" | false
  unedited      | "--out pruned"    | false
  refused       | ""                | true
  reported      | ""                | true
  resumed_saved | "--resume edited" | true
}

test "a canceled run only leaves a draft if the editor failed, and it's of an edit that was saved" (
  scraps: List<Scrap>,
  has_byte_order_mark: Bool,
  earlier: Earlier,
  has_only: Bool,
  editor_fails: Bool,
) with scenarios {
  mark = if has_byte_order_mark { "\u{feff}" } else { "" }
  canceling = mark + scraps.map(scrap => scrap.text).join("")
  only = if has_only { "--only '<'" } else { "" }
  with_list(five, () => {
    printed = run_command("merges.txt --print {only}").stdout
    edited = printed.replace("\n     3", "\n#     3")
    write_file("edited", edited)
    write_file("next", match earlier {
      :unedited => printed
      :refused => edited + "junk\n"
      else => edited
    })

    write_file("last", canceling)
    ending = if editor_fails { "fail" } else { "quit" }
    editor = match earlier {
      :nothing | :resumed => "type:last,{ending}"
      :refused => "type:next,again:type:last,again:{ending}"
      else => "type:next,fail-if:failing"
    }

    running = start_on_terminal("EDITOR={editor} merges.txt {only} {earlier.options}")
    if earlier is :unedited | :reported | :resumed_saved {
      if editor_fails { write_file("failing", "") }
      go_back(running, canceling)
    }

    expect running.exit_code() == 1 and read_file("merges.txt") == five
    is_named = names_a_draft(running.terminal_output())
    expect is_named == (editor_fails and earlier.has_saved_edit)
    expect temp_files().size == if is_named { 1 } else { 0 }
    if is_named {
      expect read_file(named_draft(running.terminal_output()))
        == if earlier is :refused { read_file("reopened") } else { edited }
    }
  })
}
