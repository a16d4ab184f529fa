// The question that follows the report on a terminal.
import server/scenarios { HostProcess, read_file, run_command, start_command, write_file }
import ../main {
  answer, go_back, named_draft, names_a_draft, start_going_back, start_on_terminal, temp_files,
  times_asked, with_list,
}
import ./texts {
  as_draft, asked_about_pruned, commenting, five, five_printed, misordered, pruned, pruned_list,
  six, three,
}

// ## Yes and no

test "on a terminal, the list is written after a yes and not before" with scenarios {
  (options, target) = each(("", "merges.txt"), ("-o new", "new"))
  with_list(six, () => {
    running = start_on_terminal("EDITOR=type:pruned merges.txt {options}")
    expect running.terminal_output() == asked_about_pruned.replace("merges.txt", target)
    expect (read_file("paged") else "").starts_with("6 merges: 1 deleted")
    expect read_file("merges.txt") == six and read_file("new") is none
    answer(running, each("y", "Y", "yes", "YES", "yEs"))
    expect running.exit_code() == 0 and read_file(target) == pruned_list
    expect temp_files() == []
  })
}

test "any other line asks again" with scenarios {
  line = each("", " ", "ye", "y ", "yes no", "yy", "edit again", "é", "y".repeat(3000))
  with_list(six, () => {
    running = start_on_terminal("EDITOR=type:pruned merges.txt")
    answer(running, line)
    expect running.terminal_output() == asked_about_pruned.repeat(2)
    expect read_file("merges.txt") == six
    answer(running, "y")
    expect running.exit_code() == 0 and read_file("merges.txt") == pruned_list
  })
}

test "no, or the end of the input, writes nothing and names the draft" with scenarios {
  line: Str? = each("n", "N", "no", "No", none)
  command = each("EDITOR=type:pruned merges.txt", "EDITOR=quit merges.txt --resume pruned -o new")
  with_list(six, () => {
    running = start_on_terminal(command)
    if line is some(typed) { answer(running, typed) } else { running.close_input() }
    expect running.wait_for_exit(1s) == 1
    expect read_file("merges.txt") == six and read_file("new") is none
    expect read_file(named_draft(running.terminal_output())) == as_draft(pruned)
  })
}

test "a run that's stopped at the question writes nothing, and its draft stays" with scenarios {
  with_list(six, () => {
    running = start_on_terminal("EDITOR=type:pruned merges.txt")
    running.signal(each(:int, :hup, :term, :kill))
    scenarios.wait(1m)
    expect running.exit_code() is some(code) and code != 0
    expect read_file("merges.txt") == six
    expect temp_files().map(name => read_file("temp/{name}") else "") == [as_draft(pruned)]
  })
}

test "a review that's saved while another waits for its answer isn't overwritten" with scenarios {
  (options, target) = each(("", "merges.txt"), ("-o new", "new"))
  with_list(six, () => {
    slow = start_on_terminal("EDITOR=drop:40 merges.txt {options}")
    quick = start_on_terminal("EDITOR=type:pruned merges.txt {options}")
    answer(quick, "y")
    answer(slow, "y")
    expect (quick.exit_code(), slow.exit_code()) == (0, 1)
    expect slow.terminal_output().contains("couldn't write the new list")
    expect read_file(target) == pruned_list
  })
}

// ## When it's asked

test "there's no question with --yes, or if every merge stays in its old order" with scenarios {
  (command, expected) = each(("EDITOR=type:pruned --yes", pruned_list), ("EDITOR=quit", six))
  with_list(six, () => {
    running = start_on_terminal("{command} merges.txt -o new")
    expect running.exit_code() == 0 and times_asked(running) == 0
    expect read_file("new") == expected and read_file("paged") is not none
  })
}

test "the question needs standard input to be a terminal, but not standard output" with scenarios {
  with_list(six, () => {
    command = "EDITOR=type:pruned PAGER=saving-pager merges.txt"
    piped_in = start_command("{command} -o new", piped_input: "n\n", has_terminal: true)
    expect piped_in.wait_for_exit(1s) == 0 and read_file("new") == pruned_list

    piped_out = start_command(command, has_piped_output: true, has_terminal: true)
    scenarios.wait(1s)
    expect piped_out.stdout().ends_with("built on <p> from removed merge 4\n")
    expect piped_out.terminal_output() == asked_about_pruned
  })
}

test "a reordering alone is asked about, and so is an empty list" with scenarios {
  (text, count) = each((pruned.replace("4 <p", "3 < p 60\n4 <p"), 6), ("# nothing\n", 0))
  with_list(six, () => {
    write_file("typed", text)
    running = start_on_terminal("EDITOR=type:typed merges.txt")
    expect running.terminal_output().starts_with("Write {count} merges to merges.txt? ")
  })
}

test "--yes overrides no refusal, and does nothing with --print" with scenarios {
  with_list(six, () => {
    expect run_command("merges.txt --yes --print") == run_command("merges.txt --print")
    expect start_on_terminal("EDITOR=type:misordered merges.txt --yes").exit_code() == 1
    expect read_file("merges.txt") == six

    write_file("bad", "t he 70\nh e 80\n")
    unbuilt = run_command("bad --yes")
    expect unbuilt.exit_code == 2 and unbuilt.stderr.contains("bad:1")

    write_file("draft", as_draft(pruned))
    write_file("merges.txt", six + "i n 40\n")
    stale = run_command("merges.txt --yes --resume draft")
    expect stale.exit_code == 2 and stale.stderr.contains("another")
  })
}

// ## An --out that already exists

fn asked_to_replace(count: Int) -> Text {
  "pruned.txt already exists. Replace it with {count} merges? [y]es, [e]dit again, [n]o: "
}

test "a pruned list isn't replaced by the unedited one until the user says yes" with scenarios {
  (line, exit_code, expected) = each(("y", 0, five), ("n", 1, three))
  with_list(five, () => {
    answer(start_on_terminal("EDITOR=drop:60 merges.txt --out pruned.txt"), "y")
    running = start_on_terminal("EDITOR=quit merges.txt --out pruned.txt")
    expect read_file("pruned.txt") == three
    answer(running, "e")
    expect running.terminal_output() == asked_to_replace(5).repeat(2)
    answer(running, line)
    expect running.exit_code() == exit_code and read_file("pruned.txt") == expected
    expect names_a_draft(running.terminal_output()) == (line == "n")
  })
}

test "the question says that --out exists exactly when it holds something else" with scenarios {
  held: Str? = each(none, five, three, "", five.replace("\n", "\r\n"))
  (editor, count, written) = each(("quit", 5, five), ("drop:60", 3, three))
  is_other = held is not none and held != five
  with_list(five, () => {
    if held is some(text) { write_file("pruned.txt", text) }
    running = start_on_terminal("EDITOR={editor} merges.txt --out pruned.txt")
    if is_other or count == 3 {
      expect running.terminal_output()
        == if is_other {
          asked_to_replace(count)
        } else {
          asked_about_pruned.replace("merges.txt", "pruned.txt")
        }

      expect read_file("pruned.txt") == held
      answer(running, "y")
    }

    expect running.exit_code() == 0 and read_file("pruned.txt") == written
  })
}

test "with --yes, or no terminal, an existing --out is replaced unasked" with scenarios {
  (options, has_terminal) = each(("--yes", true), ("", false))
  with_list(six, () => {
    write_file("pruned.txt", three)
    command = "EDITOR=quit PAGER=saving-pager merges.txt --out pruned.txt {options}"
    expect run_command(command, has_terminal: has_terminal).exit_code == 0
    expect read_file("pruned.txt") == six
  })
}

// ## Editing again

test "going back and saving the text as it came gives the same report and question" with scenarios {
  with_list(six, () => {
    running = start_on_terminal("EDITOR=copy:opened merges.txt --resume pruned")
    first_report = read_file("paged") else panic("there was no report")
    for round in 2..=3 {
      scenarios.remove_file("paged")
      answer(running, each("e", "E", "edit", "Edit"))
      expect read_file("opened")
        == pruned.replace("4 <p", "#     3  <                 p                        60\n4 <p")
      expect read_file("paged") == first_report and read_file("merges.txt") == six
      expect running.terminal_output() == asked_about_pruned.repeat(round)
    }

    answer(running, "y")
    expect running.exit_code() == 0 and read_file("merges.txt") == pruned_list
  })
}

test "taking out a # restores the merge, and what was lost only through it" with scenarios {
  with_list(five, () => {
    running = start_going_back()
    expect read_file("opened") == five_printed
    expect running.terminal_output().starts_with("Write 1 merge to merges.txt? ")

    go_back(running, commenting([3]))
    expect read_file("opened") == commenting([1, 3])
    expect (read_file("paged") else "").starts_with("5 merges: 1 deleted, 1 removed by the cascade")
    expect running.terminal_output().ends_with(asked_about_pruned)
    expect read_file("merges.txt") == five

    answer(running, "y")
    expect running.exit_code() == 0 and temp_files() == []
    expect read_file("merges.txt") == "#version: 0.2\nĠ t 90\nh e 80\nĠt he 70\n"
  })
}

test "restoring every merge needs no second question" with scenarios {
  with_list(five, () => {
    running = start_going_back()
    go_back(running, five_printed)
    expect running.exit_code() == 0 and times_asked(running) == 1
    expect read_file("merges.txt") == five
  })
}

test "a text that's refused or emptied after going back doesn't fall back on the earlier one"
    with scenarios {
  (saved, message) = each((misordered, "the text is still refused"), ("", "the text is empty"))
  with_list(five, () => {
    running = start_going_back()
    go_back(running, saved)
    expect running.exit_code() == 1 and running.terminal_output().contains(message)
    expect times_asked(running) == 1 and read_file("merges.txt") == five
  })
}
