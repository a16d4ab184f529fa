// These tests run the real main on a simulated machine.
import io
import sim
import tasks
import server/scenarios {
  CommandResult, HostProcess, check_all_or_nothing, main_host, read_file, run_command,
  start_command, write_file,
}

const six = "#version: 0.2\nĠ t 90\nh e 80\nĠt he 70\n< p 60\n<p > 50\nĠ <p> 40\n"

// What a user might save. `pruned` deletes `< p` and swaps the first two merges.
const pruned = "1 h e 80\n0 ␣ t 90\n2 ␣t he 70\n4 <p > 50\n5 ␣ <p> 40\n"
const misordered = "0 ␣ t 90\n2 ␣t he 70\n1 h e 80\n"
const pruned_list = "#version: 0.2\nh e 80\nĠ t 90\nĠt he 70\n"

// EDITOR lists what the user does each time that the editor opens, as in "think,type:pruned".
//
//   type:NAME     replaces the text with the file NAME, and fails if there's none
//   drop:COUNT    deletes the line of the merge that fired COUNT times
//   copy:NAME     copies the text that was opened to the file NAME
//   think         waits for 10 s, so that the test can act meanwhile
//   fail          exits with 1, and leaves whatever has been typed
//   fail-if:NAME  does the same, but only if the file NAME exists
//   close         creates the file "closed", to show that the editor got this far
//   quit          does nothing, so the text is saved as it is
//
// A text that was refused is copied to the file "reopened". It only gets the steps that begin with
// "again:", and any other text only gets those that don't.
fn fake_editor() -> u8 {
  path: Path = "{Env.get("APP_FILE") else panic("this is how the shell is given the file")}"
  opened = io.read_text(path)
  is_reopened = opened.contains("REFUSED")
  if is_reopened { io.save("reopened", opened) }

  for step in (Env.get("EDITOR") else panic("the test sets EDITOR")).split(',') {
    if step.starts_with("again:") != is_reopened { continue }
    match step.trim_prefix("again:").cut(':') {
      ("type", some(name)) => io.save(path, io.read("./{name}"))
      ("drop", some(count)) => {
        io.save(path, opened.lines().filter(line => not line.ends_with(" {count}")).join("\n"))
      }
      ("copy", some(name)) => io.save("./{name}", opened)
      ("think", _) => _ = tasks.sleep(10s)
      ("fail", _) => return 1
      ("fail-if", some(name)) => if io.exists("./{name}") { return 1 }
      ("close", _) => io.save("closed", "")
      ("quit", _) => {}
      else => panic("no such step")
    }
  }

  0
}

// The editor and the pager are both run by a shell. PAGER may be "broken-pager", which fails,
// "saving-pager", which copies the report to the file "paged", or "slow-pager", which takes 10 s.
fn fake_shell(_name: Str) -> u8 {
  if Env.args().any(arg => arg.contains("broken-pager")) { return 127 }
  if Env.args().any(arg => arg.contains("saving-pager")) {
    io.save("paged", io.read_stdin()) catch e { return io.report(1, "pager: {e}") }
    return 0
  }

  if Env.args().any(arg => arg.contains("slow-pager")) {
    _ = tasks.sleep(10s)
    return 0
  }

  fake_editor() catch e { io.report(1, "editor: {e}") }
}

// Plays the scene on a new machine, where merges.txt holds the list.
fn with_list(list: Str, scene: fn()) {
  files: [(Str, [u8]); 5] = [
    ("merges.txt", list),
    ("pruned", pruned),
    ("misordered", misordered),
    ("empty", ""),
    ("blank", " \n\n"),
  ]
  scenarios.run(
    main,
    autostart: false,
    settings: ["TMPDIR=temp"],
    files: files,
    other_programs: fake_shell,
    () => {
      write_file("temp/keep", "")
      scene()
    },
  )
}

test "--print shows the text to edit" with scenarios {
  with_list(six, () => {
    printed = run_command("merges.txt --print")
    expect printed.exit_code == 0
    expect printed.stdout.ends_with("\n     5  ␣                 <p>                      40\n")
  })
}

test "--print changes nothing, even with --out" with scenarios {
  with_list(six, () => {
    expect run_command("EDITOR=type:pruned merges.txt --print -o " + each("new", "temp")).exit_code
      == 0
    expect read_file("merges.txt") == six and read_file("new") is none
  })
}

test "a list that's missing or invalid is refused" with scenarios {
  with_list(six, () => {
    expect run_command("absent")
      == CommandResult { exit_code: 2, stderr: "merge-review: absent: no such file or folder\n" }
    write_file("bad", "a b 2\nb ba 1\n")
    expect run_command("bad") == CommandResult {
      exit_code: 2,
      stderr: "merge-review: bad:2: no earlier merge makes the part ba\n",
    }
  })
}

test "an edit is cascaded, reported and saved" with scenarios {
  with_list(six, () => {
    ended = run_command("EDITOR=type:pruned merges.txt")
    expect (ended.exit_code, ended.stderr) == (0, "Wrote 3 merges to merges.txt.\n")
    expect ended.stdout.starts_with(
      "6 merges: 1 deleted, 2 removed by the cascade, 3 kept in a new order.\n"
    )
    expect ended.stdout.ends_with("built on <p> from removed merge 4\n")
    expect read_file("merges.txt") == pruned_list
  })
}

test "an unedited text writes the same bytes" with scenarios {
  contents = each(six, "", "\u{feff}a\tb  01\r\nab c", "# # 1\n\n")
  with_list(six, () => {
    write_file("in", contents)
    expect run_command("EDITOR=quit in --out new").exit_code == 0
    expect read_file("new") == contents
  })
}

test "--out leaves the input alone, unless it names it" with scenarios {
  with_list(six, () => {
    expect run_command("EDITOR=type:pruned merges.txt -o new").exit_code == 0
    expect read_file("merges.txt") == six and read_file("new") == pruned_list
    expect run_command("EDITOR=type:pruned merges.txt -o merges.txt").exit_code == 0
    expect read_file("merges.txt") == pruned_list
  })
}

test "a refused text reopens with a comment, and can be mended" with scenarios {
  with_list(six, () => {
    expect run_command("EDITOR=type:misordered,again:type:pruned merges.txt").exit_code == 0
    expect (read_file("reopened") else "").contains(
      "\n2 ␣t he 70  # REFUSED because it's above merge 1, which makes its part he\n"
    )
    expect read_file("merges.txt") == pruned_list
  })
}

table Unfinished | editor: Str                             | exit_code: Int | message: Str {
  no_editor      | ""                                      | 2              | "set VISUAL or EDITOR"
  emptied        | "type:empty"                            | 1              | "the text is empty"
  failed         | "fail"                                  | 1              | "the editor failed"
  abandoned      | "type:pruned,fail"                      | 1              | "the editor failed"
  given_up       | "type:misordered"                       | 1              | "the text is still refused"
  repeated       | "type:misordered,again:type:misordered" | 1              | "the text is still refused"
}

test "an edit that isn't finished writes nothing" with scenarios {
  how = each(Unfinished.all)
  with_list(six, () => {
    ended = run_command("EDITOR={how.editor} merges.txt")
    expect ended.exit_code == how.exit_code and ended.stdout == ""
    expect ended.stderr.starts_with("merge-review: {how.message}")
    expect read_file("merges.txt") == six
  })
}

test "nothing is written if the report can't be shown" with scenarios {
  with_list(six, () => {
    ended = run_command("EDITOR=type:pruned PAGER=broken-pager merges.txt", has_terminal: true)
    expect ended.exit_code == 1
    expect ended.stderr.starts_with("merge-review: the report couldn't be shown")
    expect read_file("merges.txt") == six
    expect read_file(named_draft(ended.stderr)) == as_draft(pruned)
  })
}

test "of two reviews at once, the later one doesn't overwrite the earlier" with scenarios {
  (options, target) = each(("", "merges.txt"), ("-o new", "new"))
  with_list(six, () => {
    slow = start_command("EDITOR=think merges.txt {options}")
    scenarios.wait(1s)
    expect run_command("EDITOR=type:pruned merges.txt {options}").exit_code == 0
    expect slow.wait_for_exit(1m) == 1
    expect slow.stderr().contains("couldn't write the new list")
    expect read_file(target) == pruned_list
  })
}

test "another program's change is kept, at any point before the editor closes" with scenarios {
  options = each("", "-o merges.txt")
  operation = each(1..=40)
  changed = six + "x y 1\n"
  with_list(six, () => {
    (_, was_changed) = sim.pause_at_file_operation(
      operation,
      1m,
      () => run_command("EDITOR=close merges.txt {options}"),
      _ => {
        is_in_time = read_file("closed") is none
        if is_in_time { write_file("merges.txt", changed) }
        is_in_time
      },
    )

    if operation == 1 { expect was_changed == true }
    if operation == 40 { expect was_changed != true }  // So no operation was left out.
    expect read_file("merges.txt") == if was_changed == true { changed } else { six }
  })
}

test "whatever fails, the list is the old one or the new one" with scenarios {
  with_list(six, () => check_all_or_nothing("EDITOR=type:pruned merges.txt -o new", reads: [
    "new --print",
  ]))
}

test "whatever fails, a list that's replaced in place is the old one or the new one"
    with scenarios {
  with_list(six, () => check_all_or_nothing("EDITOR=drop:60 merges.txt", reads: [
    "merges.txt --print",
  ]))
}

fn plain_stamp(list: Str) -> Text { stamp.of(list, [], Selection {}).heading()[0] }

// The texts that these tests type have no comments, so a draft gets the list's stamp back.
fn as_draft(text: Str) -> Text { "{text}{plain_stamp(six)}\n" }

fn names_a_draft(output: Str) -> Bool { output.contains("--resume ") }

// The path of the draft that a run's last message names.
fn named_draft(output: Str) -> Text {
  (output.cut_text("--resume ").1 else panic("no draft was named")).trim()
}

test "unfinished work is kept, and can be resumed" with scenarios {
  editor = each("type:pruned,fail", "type:misordered,again:type:pruned,again:fail")
  with_list(six, () => {
    ended = run_command("EDITOR={editor} merges.txt")
    draft = named_draft(ended.stderr)
    expect run_command("EDITOR=quit merges.txt --resume {draft}").exit_code == 0
    expect read_file("merges.txt") == pruned_list
  })
}

test "a refused text is kept with its comments when the user gives up" with scenarios {
  editor = each("type:misordered", "type:misordered,again:fail")
  with_list(six, () => {
    ended = run_command("EDITOR={editor} merges.txt")
    expect read_file(named_draft(ended.stderr)) == as_draft(read_file("reopened") else "")
  })
}

test "the text is kept when the list can't be written" with scenarios {
  with_list(six, () => {
    ended = run_command("EDITOR=type:pruned merges.txt -o absent/new")
    expect ended.exit_code == 1
    expect read_file(named_draft(ended.stderr)) == as_draft(pruned)
  })
}

test "no draft is left when there's no work to lose" with scenarios {
  editor = each("fail", "type:empty", "type:blank", "type:pruned")
  with_list(six, () => {
    expect not names_a_draft(run_command("EDITOR={editor} merges.txt").stderr)
    expect temp_files() == []
  })
}

fn temp_files() -> List<Text> {
  main_host().run_function(() => io.list_names("temp")).filter(name => name != "keep")
}

test "an edit outlasts a run that's stopped while its report is open" with scenarios {
  with_list(six, () => {
    running = start_command("EDITOR=type:pruned PAGER=slow-pager merges.txt", has_terminal: true)
    scenarios.wait(1s)
    running.signal(each(:hup, :term, :kill))
    scenarios.wait(1m)
    expect read_file("merges.txt") == six
    expect temp_files().size == 1
    expect run_command("EDITOR=quit merges.txt --resume temp/{temp_files()[0]}").exit_code == 0
    expect read_file("merges.txt") == pruned_list
  })
}

test "a disk that's too full for the draft doesn't stop the review, and no draft is named"
    with scenarios {
  room = each(pruned_list.size, 0)
  with_list(six, () => {
    running = start_command("EDITOR=type:pruned,think merges.txt")
    scenarios.wait(1s)
    main_host().edit_disk(disk => { disk.max_file_size = room })
    expect running.wait_for_exit(1m) == if room == 0 { 1 } else { 0 }
    expect read_file("merges.txt") == if room == 0 { six } else { pruned_list }
    expect running.stderr().contains("Your text couldn't be kept") == (room == 0)
    expect not names_a_draft(running.stderr()) and temp_files() == []
  })
}

test "a draft can be resumed even if the editor saved a comment that isn't UTF-8" with scenarios {
  with_list(six, () => {
    write_file("latin1", concat([pruned, "# caf", [0xe9], "\n"]))
    ended = run_command("EDITOR=type:latin1,fail merges.txt")
    draft = named_draft(ended.stderr)
    expect run_command("EDITOR=quit merges.txt --resume {draft}").exit_code == 0
    expect read_file("merges.txt") == pruned_list
  })
}

test "resuming a draft doesn't delete merges that the list has gained since" with scenarios {
  grown = six + "x y 1\n"
  with_list(six, () => {
    running = start_command("EDITOR=drop:60,think merges.txt")
    scenarios.wait(1s)
    write_file("merges.txt", grown)
    expect running.wait_for_exit(1m) == 1
    draft = named_draft(running.stderr())
    ended = run_command("EDITOR=quit merges.txt --resume {draft}")
    expect read_file("merges.txt") == grown
    expect ended.exit_code == 2 and ended.stderr.contains("the list has changed since")

    // As the message says, it can be used anyway without its stamp.
    write_file("anyway", (read_file(draft) else "").replace(plain_stamp(six), ""))
    expect run_command("EDITOR=quit merges.txt --resume anyway").exit_code == 0
  })
}

// The ways to be left with a text to resume. "type" loses the listing's comments, and "drop"
// doesn't.
type DraftSource = printed | editor_failed | editor_killed | pager_failed | pager_killed

fn leave_draft(source: DraftSource, step: Str, options: Str = "") -> Text {
  if source is :printed {
    lines = run_command("merges.txt --print {options}").stdout.lines().map(line => "{line}\n")
    ending = " {step.trim_prefix("drop:")}\n"
    write_file("temp/printed", lines.filter(line => not line.ends_with(ending)).join(""))
  } else {
    settings = match source {
      :editor_failed => "EDITOR={step},fail"
      :editor_killed => "EDITOR={step},think"
      :pager_failed => "EDITOR={step} PAGER=broken-pager"
      else => "EDITOR={step} PAGER=slow-pager"
    }

    running = start_command("{settings} merges.txt {options}", has_terminal: true)
    scenarios.wait(1s)
    if running.exit_code() is none { running.signal(:kill) }
    scenarios.wait(1m)
  }

  [name] = temp_files().filter(name => read_file("temp/{name}") != "") else panic("one draft")
  "temp/{name}"
}

test "any draft is resumed on the list that it came from, and never on another" with scenarios {
  source = each(DraftSource.all)
  (step, expected) =
    each(("type:pruned", pruned_list), ("drop:60", "#version: 0.2\nĠ t 90\nh e 80\nĠt he 70\n"))

  // These two are never handed back to the program, so they rely on the listing's comments.
  if source is :printed | :editor_killed and step != "drop:60" { return }

  now = each(six, six + "x y 1\n", six.replace("< p 60", "< p 61"), pruned_list, "")
  with_list(six, () => {
    draft = leave_draft(source, step)
    write_file("merges.txt", now)
    ended = run_command("EDITOR=quit merges.txt --resume {draft}")
    expect read_file("merges.txt") == if now == six { expected } else { now }
    expect ended.exit_code == if now == six { 0 } else { 2 }
    expect read_file(draft) is not none
  })
}

// ## The question

const asked_about_pruned = "Write 3 merges to merges.txt? [y]es, [e]dit again, [n]o: "

// Returns once the run is waiting for an answer, or has ended. The last report is in "paged".
fn start_on_terminal(arguments: Str) -> HostProcess {
  running = start_command("PAGER=saving-pager {arguments}", has_terminal: true)
  scenarios.wait(1s)
  running
}

fn answer(running: HostProcess, line: Str) {
  running.type_text("{line}\r")
  scenarios.wait(1m)  // Each byte takes a simulated 2 ms to read.
}

fn times_asked(running: HostProcess) -> Int { running.terminal_output().count("[n]o: ") }

test "on a terminal, the list is written after a yes and not before" with scenarios {
  (options, target) = each(("", "merges.txt"), ("-o new", "new"))
  with_list(six, () => {
    running = start_on_terminal("EDITOR=type:pruned merges.txt {options}")
    expect running.terminal_output() == asked_about_pruned.replace("merges.txt", target)
    expect (read_file("paged") else "").starts_with("6 merges: 1 deleted")
    expect read_file("merges.txt") == six and read_file("new") is none
    answer(running, each("y", "Y", "yes", "YES", "yEs"))
    expect running.exit_code() == 0 and read_file(target) == pruned_list
    expect temp_files() == []
  })
}

test "any other line asks again" with scenarios {
  line = each("", " ", "ye", "y ", "yes no", "yy", "edit again", "é", "y".repeat(3000))
  with_list(six, () => {
    running = start_on_terminal("EDITOR=type:pruned merges.txt")
    answer(running, line)
    expect running.terminal_output() == asked_about_pruned.repeat(2)
    expect read_file("merges.txt") == six
    answer(running, "y")
    expect running.exit_code() == 0 and read_file("merges.txt") == pruned_list
  })
}

test "no, or the end of the input, writes nothing and names the draft" with scenarios {
  line: Str? = each("n", "N", "no", "No", none)
  command = each("EDITOR=type:pruned merges.txt", "EDITOR=quit merges.txt --resume pruned -o new")
  with_list(six, () => {
    running = start_on_terminal(command)
    if line is some(typed) { answer(running, typed) } else { running.close_input() }
    expect running.wait_for_exit(1s) == 1
    expect read_file("merges.txt") == six and read_file("new") is none
    expect read_file(named_draft(running.terminal_output())) == as_draft(pruned)
  })
}

test "a run that's stopped at the question writes nothing, and its draft stays" with scenarios {
  with_list(six, () => {
    running = start_on_terminal("EDITOR=type:pruned merges.txt")
    running.signal(each(:int, :hup, :term, :kill))
    scenarios.wait(1m)
    expect running.exit_code() is some(code) and code != 0
    expect read_file("merges.txt") == six
    expect temp_files().map(name => read_file("temp/{name}") else "") == [as_draft(pruned)]
  })
}

test "a review that's saved while another waits for its answer isn't overwritten" with scenarios {
  (options, target) = each(("", "merges.txt"), ("-o new", "new"))
  with_list(six, () => {
    slow = start_on_terminal("EDITOR=drop:40 merges.txt {options}")
    quick = start_on_terminal("EDITOR=type:pruned merges.txt {options}")
    answer(quick, "y")
    answer(slow, "y")
    expect (quick.exit_code(), slow.exit_code()) == (0, 1)
    expect slow.terminal_output().contains("couldn't write the new list")
    expect read_file(target) == pruned_list
  })
}

test "there's no question with --yes, or if every merge stays in its old order" with scenarios {
  (command, expected) = each(("EDITOR=type:pruned --yes", pruned_list), ("EDITOR=quit", six))
  with_list(six, () => {
    running = start_on_terminal("{command} merges.txt -o new")
    expect running.exit_code() == 0 and times_asked(running) == 0
    expect read_file("new") == expected and read_file("paged") is not none
  })
}

test "the question needs standard input to be a terminal, but not standard output" with scenarios {
  with_list(six, () => {
    command = "EDITOR=type:pruned PAGER=saving-pager merges.txt"
    piped_in = start_command("{command} -o new", piped_input: "n\n", has_terminal: true)
    expect piped_in.wait_for_exit(1s) == 0 and read_file("new") == pruned_list

    piped_out = start_command(command, has_piped_output: true, has_terminal: true)
    scenarios.wait(1s)
    expect piped_out.stdout().ends_with("built on <p> from removed merge 4\n")
    expect piped_out.terminal_output() == asked_about_pruned
  })
}

test "a reordering alone is asked about, and so is an empty list" with scenarios {
  (text, count) = each((pruned.replace("4 <p", "3 < p 60\n4 <p"), 6), ("# nothing\n", 0))
  with_list(six, () => {
    write_file("typed", text)
    running = start_on_terminal("EDITOR=type:typed merges.txt")
    expect running.terminal_output().starts_with("Write {count} merges to merges.txt? ")
  })
}

test "--yes overrides no refusal, and does nothing with --print" with scenarios {
  with_list(six, () => {
    expect run_command("merges.txt --yes --print") == run_command("merges.txt --print")
    expect start_on_terminal("EDITOR=type:misordered merges.txt --yes").exit_code() == 1
    expect read_file("merges.txt") == six

    write_file("bad", "t he 70\nh e 80\n")
    unbuilt = run_command("bad --yes")
    expect unbuilt.exit_code == 2 and unbuilt.stderr.contains("bad:1")

    write_file("draft", as_draft(pruned))
    write_file("merges.txt", six + "i n 40\n")
    stale = run_command("merges.txt --yes --resume draft")
    expect stale.exit_code == 2 and stale.stderr.contains("another")
  })
}

test "going back and saving the text as it came gives the same report and question" with scenarios {
  with_list(six, () => {
    running = start_on_terminal("EDITOR=copy:opened merges.txt --resume pruned")
    first_report = read_file("paged") else panic("there was no report")
    for round in 2..=3 {
      scenarios.remove_file("paged")
      answer(running, each("e", "E", "edit", "Edit"))
      expect read_file("opened")
        == pruned.replace("4 <p", "#     3  <                 p                        60\n4 <p")
      expect read_file("paged") == first_report and read_file("merges.txt") == six
      expect running.terminal_output() == asked_about_pruned.repeat(round)
    }

    answer(running, "y")
    expect running.exit_code() == 0 and read_file("merges.txt") == pruned_list
  })
}

// ## Editing again

const five = "#version: 0.2\nĠ t 90\nh e 80\nĠt he 70\n< p 60\n<p > 50\n"

const five_stamp = "# This text is for the list with checksum f3087c9535c5d32f.\n"

// The comments between a text's stamps and its rows.
const help = """
  # Delete a line to delete its merge. The merges that are built on it will go too.
  # Move a line to reorder it, but keep it below the merges that make its parts.
  # Leave each line's rank, parts and count as they are.
  # Save and quit when you're done. To cancel, delete everything, even these comments.
  # ␣ is a space, and \\xNN is a byte that can't be shown.
  #
  # rank  left              right                 fired

  """

fn five_rows(ranks: [Int]) -> Text {
  rows = [
    "     0  ␣                 t                        90",
    "     1  h                 e                        80",
    "     2  ␣t                he                       70",
    "     3  <                 p                        60",
    "     4  <p                >                        50",
  ]

  ranks.map(rank => "{rows[rank]}\n").join("")
}

const five_printed: Text = five_stamp + help + five_rows([0, 1, 2, 3, 4])

// The lines below the help.
fn rows_in(printed: Str) -> List<Str> {
  (printed.cut_text(help).1 else panic("there's no help")).lines()
}

// The line of each of these ranks is commented out.
fn commenting(ranks: [Int]) -> Text {
  var text: Text = five_printed
  for rank in ranks { text = text.replace("\n     {rank}  ", "\n#     {rank}  ") }
  text
}

// Deletes ranks 1 and 3 of `five`, and waits at the question. The editor always saves the file
// "next".
fn start_going_back() -> HostProcess {
  write_file(
    "next",
    commenting([1, 3]).lines().filter(line => not line.starts_with("#  ")).join("\n"),
  )
  start_on_terminal("EDITOR=copy:opened,type:next merges.txt")
}

fn go_back(running: HostProcess, saved: Str) {
  write_file("next", saved)
  answer(running, "e")
}

test "taking out a # restores the merge, and what was lost only through it" with scenarios {
  with_list(five, () => {
    running = start_going_back()
    expect read_file("opened") == five_printed
    expect running.terminal_output().starts_with("Write 1 merge to merges.txt? ")

    go_back(running, commenting([3]))
    expect read_file("opened") == commenting([1, 3])
    expect (read_file("paged") else "").starts_with("5 merges: 1 deleted, 1 removed by the cascade")
    expect running.terminal_output().ends_with(asked_about_pruned)
    expect read_file("merges.txt") == five

    answer(running, "y")
    expect running.exit_code() == 0 and temp_files() == []
    expect read_file("merges.txt") == "#version: 0.2\nĠ t 90\nh e 80\nĠt he 70\n"
  })
}

test "restoring every merge needs no second question" with scenarios {
  with_list(five, () => {
    running = start_going_back()
    go_back(running, five_printed)
    expect running.exit_code() == 0 and times_asked(running) == 1
    expect read_file("merges.txt") == five
  })
}

test "a no after going back keeps the latest text" with scenarios {
  with_list(five, () => {
    running = start_going_back()
    go_back(running, commenting([3]))
    answer(running, "n")
    expect running.exit_code() == 1 and read_file("merges.txt") == five
    expect read_file(named_draft(running.terminal_output())) == commenting([3])
  })
}

test "a text that's refused or emptied after going back doesn't fall back on the earlier one"
    with scenarios {
  (saved, message) = each((misordered, "the text is still refused"), ("", "the text is empty"))
  with_list(five, () => {
    running = start_going_back()
    go_back(running, saved)
    expect running.exit_code() == 1 and running.terminal_output().contains(message)
    expect times_asked(running) == 1 and read_file("merges.txt") == five
  })
}

test "if the editor fails after going back, the draft has the reopened text" with scenarios {
  with_list(five, () => {
    running = start_going_back()
    scenarios.remove_file("next")
    answer(running, "e")
    expect running.exit_code() == 1 and read_file("merges.txt") == five
    expect read_file(named_draft(running.terminal_output())) == commenting([1, 3])
  })
}

test "--print shows a draft as it is, with or without a checksum" with scenarios {
  draft = each(five_stamp + five_rows([0]) + "#" + five_rows([1, 2, 4]), five_rows([1, 0]))
  with_list(five, () => {
    write_file("draft", draft)
    expect run_command("merges.txt --resume draft --print") == CommandResult { stdout: draft }
    expect run_command("merges.txt --yes --print") == CommandResult { stdout: five_printed }
  })
}

test "a list with only some counts, or with tokens that look alike, is shown as it is"
    with scenarios {
  (contents, checksum, rows) = each(
    (
      "h e 80\nt he\n",
      "b94d9b224e145faa",
      [
        "     0  h                 e                        80",
        "     1  t                 he                        -",
      ][..],
    ),
    (
      "a b 9\nÐ ° 8\nÐ° b 7\n",
      "ed6fce69e44b73f7",
      [
        "     0  a                 b                         9",
        `     1  \xd0              \xb0                      8`,
        "     2  \u{430}                 b                         7",
      ][..],
    ),
  )

  top = five_stamp.replace("f3087c9535c5d32f", checksum) + help
  with_list(contents, () => {
    expect run_command("merges.txt --print") == CommandResult { stdout: "{top}{rows.join("\n")}\n" }
  })
}

// ## An --out that already exists

const three = "#version: 0.2\nĠ t 90\nh e 80\nĠt he 70\n"

fn asked_to_replace(count: Int) -> Text {
  "pruned.txt already exists. Replace it with {count} merges? [y]es, [e]dit again, [n]o: "
}

test "a pruned list isn't replaced by the unedited one until the user says yes" with scenarios {
  (line, exit_code, expected) = each(("y", 0, five), ("n", 1, three))
  with_list(five, () => {
    answer(start_on_terminal("EDITOR=drop:60 merges.txt --out pruned.txt"), "y")
    running = start_on_terminal("EDITOR=quit merges.txt --out pruned.txt")
    expect read_file("pruned.txt") == three
    answer(running, "e")
    expect running.terminal_output() == asked_to_replace(5).repeat(2)
    answer(running, line)
    expect running.exit_code() == exit_code and read_file("pruned.txt") == expected
    expect names_a_draft(running.terminal_output()) == (line == "n")
  })
}

test "the question says that --out exists exactly when it holds something else" with scenarios {
  held: Str? = each(none, five, three, "", five.replace("\n", "\r\n"))
  (editor, count, written) = each(("quit", 5, five), ("drop:60", 3, three))
  is_other = held is not none and held != five
  with_list(five, () => {
    if held is some(text) { write_file("pruned.txt", text) }
    running = start_on_terminal("EDITOR={editor} merges.txt --out pruned.txt")
    if is_other or count == 3 {
      expect running.terminal_output()
        == if is_other {
          asked_to_replace(count)
        } else {
          asked_about_pruned.replace("merges.txt", "pruned.txt")
        }

      expect read_file("pruned.txt") == held
      answer(running, "y")
    }

    expect running.exit_code() == 0 and read_file("pruned.txt") == written
  })
}

test "with --yes, or no terminal, an existing --out is replaced unasked" with scenarios {
  (options, has_terminal) = each(("--yes", true), ("", false))
  with_list(six, () => {
    write_file("pruned.txt", three)
    command = "EDITOR=quit PAGER=saving-pager merges.txt --out pruned.txt {options}"
    expect run_command(command, has_terminal: has_terminal).exit_code == 0
    expect read_file("pruned.txt") == six
  })
}

// ## Canceling

const refusal_top = "# REFUSED because of line 2. Mend the text, or quit to give up.\n"

test "a text that cancels isn't offered as a draft" with scenarios {
  editor = each("type:empty,fail", "type:misordered,again:type:top")
  with_list(six, () => {
    write_file("top", refusal_top)
    ended = run_command("EDITOR={editor} merges.txt")
    expect ended.exit_code == 1 and not names_a_draft(ended.stderr) and temp_files() == []

    resumed = run_command("merges.txt --resume top --report")
    expect (resumed.exit_code, resumed.stdout) == (1, "")
  })
}

test "if the editor empties the text and fails after `e`, the draft has the edit" with scenarios {
  with_list(five, () => {
    write_file("next", commenting([3]))
    running = start_on_terminal("EDITOR=type:next,fail-if:failing merges.txt")
    write_file("failing", "")
    go_back(running, "")
    expect running.exit_code() == 1 and read_file("merges.txt") == five
    expect read_file(named_draft(running.terminal_output())) == commenting([3])
  })
}

// What a text that cancels can be made of.
table Scrap  | text: Str {
  spaces     | " \t"
  wide_space | "\u{3000}"
  lf         | "\n"
  cr         | "\r"
  refusal    | "# REFUSED because of line 2.\n"
  with_stamp | "# REFUSED because of line 2. # This text is for the list with checksum 0.\r\n"
}

// What has happened in the run by the time that it's canceled, and whether an edit was saved then.
table Earlier   | options: Str      | has_saved_edit: Bool {
  nothing       | ""                | false
  resumed       | "--resume edited" | false
  unedited      | "--out pruned"    | false
  refused       | ""                | true
  reported      | ""                | true
  resumed_saved | "--resume edited" | true
}

test "a canceled run only leaves a draft if the editor failed, and it's of an edit that was saved" (
  scraps: List<Scrap>,
  has_byte_order_mark: Bool,
  earlier: Earlier,
  has_only: Bool,
  editor_fails: Bool,
) with scenarios {
  mark = if has_byte_order_mark { "\u{feff}" } else { "" }
  canceling = mark + scraps.map(scrap => scrap.text).join("")
  only = if has_only { "--only '<'" } else { "" }
  with_list(five, () => {
    printed = run_command("merges.txt --print {only}").stdout
    edited = printed.replace("\n     3", "\n#     3")
    write_file("edited", edited)
    write_file("next", match earlier {
      :unedited => printed
      :refused => edited + "junk\n"
      else => edited
    })

    write_file("last", canceling)
    ending = if editor_fails { "fail" } else { "quit" }
    editor = match earlier {
      :nothing | :resumed => "type:last,{ending}"
      :refused => "type:next,again:type:last,again:{ending}"
      else => "type:next,fail-if:failing"
    }

    running = start_on_terminal("EDITOR={editor} merges.txt {only} {earlier.options}")
    if earlier is :unedited | :reported | :resumed_saved {
      if editor_fails { write_file("failing", "") }
      go_back(running, canceling)
    }

    expect running.exit_code() == 1 and read_file("merges.txt") == five
    is_named = names_a_draft(running.terminal_output())
    expect is_named == (editor_fails and earlier.has_saved_edit)
    expect temp_files().size == if is_named { 1 } else { 0 }
    if is_named {
      expect read_file(named_draft(running.terminal_output()))
        == if earlier is :refused { read_file("reopened") } else { edited }
    }
  })
}

// ## The sample

const saw_the_tag = "he saw the <p> tag then the end\n"

// `five_printed`, or part of it, with the comments that `saw_the_tag` gives.
fn with_uses(text: Str) -> Text {
  text
    .replace(" 90\n", " 90  # used 4, as in ␣the\n")
    .replace(" 80\n", " 80  # used 4, as in ␣the\n")
    .replace(" 70\n", " 70  # used 3, as in ␣the\n")
    .replace(" 60\n", " 60  # unused\n")
    .replace(" 50\n", " 50  # unused\n")
}

// The same as `with_list`, with the sample in a.txt.
fn with_sample(list: Str, sample: Str, scene: fn()) {
  with_list(list, () => {
    write_file("a.txt", sample)
    scene()
  })
}

test "with a sample, each merge's line says how it's used" with scenarios {
  with_sample(five, saw_the_tag, () => {
    expect run_command("merges.txt --sample a.txt --print")
      == CommandResult { stdout: with_uses(five_printed) }
    expect run_command("EDITOR=copy:opened merges.txt --sample a.txt -o new").exit_code == 0
    expect read_file("opened") == with_uses(five_printed) and read_file("new") == five
  })
}

test "each file of the sample is split into words by itself" with scenarios {
  list = "' s\n' S\nĠ Ġ\nĊ Ċ\nĠ a\na 1\nÃ ©\nf Ã©\nÂ ²\n1 Â²\nx y\n- -\n-- -\n"
  with_list(list, () => {
    write_file("a.txt", "it's IT'S   a1 café\n\n\na 1² ----- x")
    write_file("b.txt", "y\n\n")
    printed = run_command("merges.txt --sample a.txt --sample b.txt --print")
    expect printed.exit_code == 0 and printed.stdout.starts_with("{plain_stamp(list)}\n{help}")
    expect rows_in(printed.stdout) == [
      "     0  '                 s                         -  # used 1, as in 's",
      "     1  '                 S                         -  # unused",
      "     2  ␣                 ␣                         -  # used 1, as in ␣␣",
      `     3  \n                \n                        -  # used 2, as in \n\n`,
      "     4  ␣                 a                         -  # used 1, as in ␣a",
      "     5  a                 1                         -  # unused",
      `     6  \xc3              \xa9                      -  # used 1, as in ␣café`,
      "     7  f                 é                         -  # used 1, as in ␣café",
      `     8  \xc2              \xb2                      -  # used 1, as in ␣1²`,
      "     9  1                 ²                         -  # used 1, as in ␣1²",
      "    10  x                 y                         -  # unused",
      "    11  -                 -                         -  # used 2, as in ␣-----",
      "    12  --                -                         -  # used 1, as in ␣-----",
    ]
  })
}

test "a comment's word is cut to 40 characters" with scenarios {
  list = "= = 9\nÃ © 8\n- - 7\n"
  with_list(list, () => {
    write_file("a.txt", "{"=".repeat(41)}\n{"é".repeat(40)}\nx {"-".repeat(60)}\n")
    printed = run_command("merges.txt --sample a.txt --print")
    expect printed.exit_code == 0 and printed.stdout.starts_with("{plain_stamp(list)}\n{help}")
    expect rows_in(printed.stdout) == [
      "     0  =                 =                         9  # used 20, as in {"=".repeat(40)}…",
      `     1  \xc3              \xa9                      8  # used 40, as in ` + "é".repeat(40),
      "     2  -                 -                         7  # used 30, as in ␣{"-".repeat(39)}…",
    ]
  })
}

test "a line that's joined onto a comment counts as deleted" with scenarios {
  with_sample(five, saw_the_tag, () => {
    write_file("joined", with_uses(five_printed).replace("unused\n     4", "unused 4"))
    expect run_command("EDITOR=type:joined merges.txt --sample a.txt").exit_code == 0
    expect read_file("merges.txt") == five.replace("<p > 50\n", "")
  })
}

test "an empty sample uses no merge, and a file that's named twice counts twice" with scenarios {
  with_sample(five, saw_the_tag, () => {
    expect run_command("merges.txt --sample empty --print").stdout.count("  # unused\n") == 5
    write_file("many", "he,".repeat(600))
    expect run_command("merges.txt --sample many --sample many --print").stdout
      .contains(" 80  # used 1,200, as in he\n")
  })
}

test "a sample that can't be read is refused before the editor opens" with scenarios {
  name = each("gone.txt", "temp")
  options = each("--print", "", "--resume pruned")
  with_sample(five, saw_the_tag, () => {
    ended = run_command("EDITOR=close merges.txt --sample a.txt --sample {name} {options}")
    expect (ended.exit_code, ended.stdout) == (2, "") and ended.stderr.contains(name)
    expect read_file("closed") is none
  })
}

test "a draft opens as it was saved, and `e` brings a line back with its comment" with scenarios {
  draft = five_stamp + help + five_rows([0, 2, 3, 4])
  with_sample(five, saw_the_tag, () => {
    write_file("draft", draft)
    running = start_on_terminal("EDITOR=copy:opened merges.txt --resume draft --sample a.txt")
    expect read_file("opened") == draft

    scenarios.remove_file("a.txt")  // It isn't read again.
    answer(running, "e")
    expect read_file("opened") == commenting([1]).replace(" 80\n", " 80  # used 4, as in ␣the\n")
  })
}

test "the same edit writes the same bytes with a sample or without" with scenarios {
  deleted = each(0..32)
  text = commenting([0, 1, 2, 3, 4].filter(rank => (deleted >> rank) & 1 == 1))
  with_sample(five, saw_the_tag, () => {
    write_file("plain", text)
    write_file("informed", with_uses(text))
    expect run_command("EDITOR=type:plain merges.txt -o without").exit_code == 0
    expect run_command("EDITOR=type:informed merges.txt --sample a.txt -o with").exit_code == 0
    expect read_file("with") == read_file("without")
  })
}

fn totals_in(report: Str?) -> Text { (report else panic("there was no report")).lines()[1] }

test "each report counts the sample's tokens afresh, and its after is the new list's before"
    with scenarios {
  with_sample(five, saw_the_tag, () => {
    write_file("next", commenting([1, 3]))
    running = start_on_terminal("EDITOR=type:next merges.txt --sample a.txt")
    expect totals_in(read_file("paged")) == "Tokens in the sample: 21 before, 28 after (+33.3%)."
    go_back(running, commenting([2]))
    expect totals_in(read_file("paged")) == "Tokens in the sample: 21 before, 24 after (+14.3%)."
    answer(running, "y")
    expect totals_in(run_command("EDITOR=quit merges.txt --sample a.txt").stdout)
      == "Tokens in the sample: 24 before, 24 after (+0.0%)."
    expect totals_in(run_command("EDITOR=quit merges.txt --sample empty").stdout)
      == "Tokens in the sample: 0 before, 0 after (+0.0%)."
  })
}

// ## Trying a draft

fn report_on(draft: Str, options: Str = "") -> CommandResult {
  write_file("draft.txt", draft)
  run_command("merges.txt --resume draft.txt --report {options}")
}

test "--report shows what a deletion does to the sample" with scenarios {
  draft = """
         0  ␣                 t                        90  # used 4, as in ␣the
         2  ␣t                he                       70  # used 3, as in ␣the
         4  <p                >                        50  # unused

    """

  expected = """
    5 merges: 2 deleted, 2 removed by the cascade, 1 kept in the same order.
    Tokens in the sample: 21 before, 28 after (+33.3%).

    Deleted by you:
    # rank  left              right                 fired
         1  h                 e                        80
         3  <                 p                        60

    Removed by the cascade:
    # rank  left              right                 fired
         2  ␣t                he                       70  built on he from deleted merge 1
         4  <p                >                        50  built on <p from deleted merge 3

    Words that split differently (3 of 3):
            2×  ␣the  ->  ␣t h e
            1×  ␣the n  ->  ␣t h e n
            1×  he  ->  h e

    """

  with_sample(five, saw_the_tag, () => {
    expect report_on("{plain_stamp(five)}\n{draft}", "--sample a.txt")
      == CommandResult { stdout: expected }
  })
}

test "--report shows what a reordering does to the sample" with scenarios {
  draft = """
         2  n                 g                        30
         0  i                 n                        90
         1  in                g                        70
         3  ␣                 s                        20

    """

  expected = """
    4 merges: 0 deleted, 0 removed by the cascade, 4 kept in a new order.
    Tokens in the sample: 18 before, 20 after (+11.1%).

    Kept, but no longer used:
    # rank  left              right                 fired
         1  in                g                        70  was used 2

    Words that split differently (1 of 1):
            2×  ␣s ing  ->  ␣s i ng

    """

  list = "i n 90\nin g 70\nn g 30\nĠ s 20\n"
  with_sample(list, "in a song we sing and sing\n", () => {
    expect report_on("{plain_stamp(list)}\n{draft}", "--sample a.txt")
      == CommandResult { stdout: expected }
  })
}

test "--report shows a reordering that saves tokens" with scenarios {
  draft = """
         1  a                 b                         8  # unused
         0  b                 c                         9  # used 4, as in ␣abc
         2  c                 d                         7  # unused
         3  ab                cd                        6  # unused
         4  a                 bc                        5  # used 3, as in ␣abc
         5  ab                c                         4  # unused

    """

  expected = """
    6 merges: 0 deleted, 0 removed by the cascade, 6 kept in a new order.
    Tokens in the sample: 11 before, 9 after (-18.2%).

    Kept, but no longer used:
    # rank  left              right                 fired
         4  a                 bc                        5  was used 3

    Words that split differently (2 of 2):
            1×  ␣ abc d  ->  ␣ abcd
            1×  abc d  ->  abcd

    """

  list = "b c 9\na b 8\nc d 7\nab cd 6\na bc 5\nab c 4\n"
  with_sample(list, "abcd abc abcd bcd\n", () => {
    expect report_on("{plain_stamp(list)}\n{draft}", "--sample a.txt")
      == CommandResult { stdout: expected }
  })
}

test "--report shows only the 20 words that gain or lose most" with scenarios {
  endings = "zyxwvutsrqponmlkjihgfedc".char_list().map(letter => "ab{letter}\n").join("")
  text = "ab\n".repeat(1200) + endings + "abab\nabz\n"
  expected = """
    1 merge: 1 deleted, 0 removed by the cascade, 0 kept in the same order.
    Tokens in the sample: 2,478 before, 3,705 after (+49.5%).

    Deleted by you:
    # rank  left              right                 fired
         0  a                 b                         9

    Words that split differently (20 of 26):
        1,200×  ab  ->  a b
            1×  ab ab  ->  a b a b
            2×  ab z  ->  a b z
            1×  ab c  ->  a b c
            1×  ab d  ->  a b d
            1×  ab e  ->  a b e
            1×  ab f  ->  a b f
            1×  ab g  ->  a b g
            1×  ab h  ->  a b h
            1×  ab i  ->  a b i
            1×  ab j  ->  a b j
            1×  ab k  ->  a b k
            1×  ab l  ->  a b l
            1×  ab m  ->  a b m
            1×  ab n  ->  a b n
            1×  ab o  ->  a b o
            1×  ab p  ->  a b p
            1×  ab q  ->  a b q
            1×  ab r  ->  a b r
            1×  ab s  ->  a b s

    """

  list = "a b 9\n"
  with_sample(list, text, () => {
    expect report_on("{plain_stamp(list)}\n", "--sample a.txt")
      == CommandResult { stdout: expected }
  })
}

test "--report prints what saving the text would page, and does nothing else" with scenarios {
  options = each("", "--resume pruned") + each("", " --sample misordered")
  target = each("", "-o new", "-o temp")
  with_list(six, () => {
    running = start_command(
      "EDITOR=close PAGER=saving-pager merges.txt --report {options} {target}",
      has_terminal: true,
    )

    expect running.wait_for_exit(1s) == 0 and times_asked(running) == 0
    expect ["closed", "paged", "new"].all(name => read_file(name) is none) and temp_files() == []
    expect read_file("merges.txt") == six and read_file("pruned") == pruned

    printed = run_command("merges.txt --report {options} {target}")
    expect start_on_terminal("EDITOR=quit merges.txt --yes {options}").exit_code() == 0
    expect printed.stdout == read_file("paged")
  })
}

test "--report names a refused draft's first line at fault, and fails on a blank one"
    with scenarios {
  swapped = five_stamp + five_rows([0, 2, 1, 3, 4])
  (draft, message) = each(
    (
      swapped,
      "draft.txt:3: the line is refused because it's above merge 1, which makes its part he",
    ),
    ("# REFUSED because of line 4.\n{swapped}", "draft.txt:4: "),
    (" \n\n", "draft.txt is empty"),
  )

  with_list(five, () => {
    ended = report_on(draft)
    expect (ended.exit_code, ended.stdout) == (1, "")
    expect ended.stderr.starts_with("merge-review: {message}") and temp_files() == []
  })
}

test "--report can't be used with --print, or on another list's draft" with scenarios {
  options = each("--print", "--resume stale")
  with_list(five, () => {
    write_file("stale", as_draft(pruned))
    ended = run_command("merges.txt --report {options}")
    expect (ended.exit_code, ended.stdout) == (2, "")
  })
}

// ## Showing only some merges

const eight = "#version: 0.2\nĠ t 90\n< p 85\nh e 80\nĠt he 70\n< / 65\n<p > 50\ni n 40\n</ p 30\n"

const row_of_eight: [Text; 8] = [
  "     0  ␣                 t                        90",
  "     1  <                 p                        85",
  "     2  h                 e                        80",
  "     3  ␣t                he                       70",
  "     4  <                 /                        65",
  "     5  <p                >                        50",
  "     6  i                 n                        40",
  "     7  </                p                        30",
]

// With no count, they're the comments of an older draft, whose first line didn't give one.
fn comments_for(checksum: Str, named: Str, count: Int? = none) -> Text {
  covered = count.map(n => ", and covers {n} of its merges") else ""
  "# This text is for the list with checksum {checksum}{covered}.\n"
    + "# Only merges with {named} are shown.\n"
    + help
}

fn eight_rows(ranks: [Int]) -> Text { ranks.map(rank => "{row_of_eight[rank]}\n").join("") }

// The text for `--only "<"`, with these lines left in it.
fn tags_text(ranks: [Int]) -> Text { comments_for("06d68a26e8f82399", "<", 4) + eight_rows(ranks) }

fn eight_in_order(ranks: [Int]) -> Text {
  "#version: 0.2\n" + ranks.map(rank => "{eight.lines()[rank + 1]}\n").join("")
}

test "--only shows the merges that match, and saving those unedited changes nothing"
    with scenarios {
  with_list(eight, () => {
    expect run_command("merges.txt --only '<' --print")
      == CommandResult { stdout: tags_text([1, 4, 5, 7]) }
    expect start_on_terminal("EDITOR=copy:opened merges.txt --only '<' -o new").exit_code() == 0
    expect read_file("opened") == tags_text([1, 4, 5, 7]) and read_file("new") == eight
  })
}

test "--only may be repeated, and its lines have the sample's comments" with scenarios {
  with_sample(eight, saw_the_tag, () => {
    expect run_command("merges.txt --only '>' --only ' th' --sample a.txt --print")
      == CommandResult {
        stdout: comments_for("06d68a26e8f82399", "> or ␣th", 2)
          + "{row_of_eight[3]}  # used 3, as in ␣the\n{row_of_eight[5]}  # unused\n",
      }
  })
}

test "--only takes a text that looks like an option" with scenarios {
  with_list("a b\n- -\n", () => {
    printed = run_command("merges.txt --only -- --only -o --print").stdout
    expect printed.cut('\n').1
      == "# Only merges with -- or -o are shown.\n{help}     1  -                 -                         -\n"
  })
}

test "an empty --only, or one that matches nothing, can't start" with scenarios {
  (only, message) = each(
    ("--only HE", "no merge matches --only"),
    ("--only Ġ --only ␣", "no merge matches --only"),
    ("--only '<' --only ''", "can't be empty"),
  )

  options = each("--print", "--report", "", "--resume empty")
  with_list(eight, () => {
    ended = run_command("EDITOR=close merges.txt {only} {options}")
    expect (ended.exit_code, ended.stdout) == (2, "") and ended.stderr.contains(message)
    expect read_file("closed") is none
  })
}

test "with --only, the other merges stay where they are, and the question counts them"
    with scenarios {
  (left, written) = each(
    ([4, 1, 5, 7][..], [0, 4, 2, 3, 1, 5, 6, 7][..]),
    ([4, 7, 1, 5][..], [0, 4, 2, 3, 7, 1, 6, 5][..]),
    ([7, 1, 5][..], [0, 2, 3, 1, 6, 5][..]),  // 7 takes the first place, and then goes with 4.
    ([1][1..], [0, 2, 3, 6][..]),
  )

  with_list(eight, () => {
    write_file("typed", tags_text(left))
    running = start_on_terminal("EDITOR=type:typed merges.txt --only '<'")
    expect running.terminal_output().starts_with("Write {written.size} merges to merges.txt? ")
    answer(running, "y")
    expect running.exit_code() == 0 and read_file("merges.txt") == eight_in_order(written)
  })
}

test "deleting the same lines writes the same bytes with --only or without" with scenarios {
  picks = each(0..16)
  deleted = [1, 4, 5, 7].filter(rank => (picks >> ([1, 4, 5, 7].find(rank) else 0)) & 1 == 1)
  with_list(eight, () => {
    write_file("some", tags_text([1, 4, 5, 7].filter(rank => not deleted.has(rank))))
    write_file("all", eight_rows([0, 1, 2, 3, 4, 5, 6, 7].filter(rank => not deleted.has(rank))))
    with_only = run_command("EDITOR=type:some merges.txt --only '<' -o with")
    without = run_command("EDITOR=type:all merges.txt -o without")
    expect (with_only.exit_code, without.exit_code) == (0, 0) and with_only.stdout == without.stdout
    expect read_file("with") == read_file("without")
  })
}

test "with --only, a line is refused if it's above a hidden part, or isn't shown" with scenarios {
  (typed, marked) = each(
    (
      [3, 1][..],
      "{row_of_eight[3]}  # REFUSED because it's above merge 2, which makes its part he",
    ),
    ([1, 2, 3][..], "{row_of_eight[2]}  # REFUSED because --only doesn't show merge 2"),
  )

  with_list(eight, () => {
    write_file("typed", eight_rows(typed))
    expect run_command("EDITOR=type:typed merges.txt --only p --only the").exit_code == 1
    reopened = read_file("reopened") else panic("the text wasn't refused")
    expect reopened.lines()[1..].filter(line => line.contains("REFUSED")) == [marked[..]]
    expect read_file("merges.txt") == eight
  })
}

test "with --only, `e` brings back just the lines that were deleted" with scenarios {
  (left, reopened) = each(
    ([4, 7, 1][..], eight_rows([4]) + "#" + eight_rows([5, 7, 1])),
    ([5, 4][..], "#" + eight_rows([1, 5]) + "#" + eight_rows([7, 4])),
    ([1][1..], [1, 4, 5, 7].map(rank => "#{row_of_eight[rank]}\n").join("")),
  )

  with_list(eight, () => {
    write_file("draft", tags_text(left))
    running = start_on_terminal("EDITOR=copy:opened merges.txt --only '<' --resume draft")
    first_report = read_file("paged") else panic("there was no report")
    answer(running, "e")
    expect read_file("opened") == tags_text([]) + reopened
    expect times_asked(running) == 2 and read_file("paged") == first_report
  })
}

test "with --only, the report counts the whole list" with scenarios {
  expected = """
    8 merges: 1 deleted, 1 removed by the cascade, 6 kept in the same order.

    Deleted by you:
    # rank  left              right                 fired
         1  <                 p                        85

    Removed by the cascade:
    # rank  left              right                 fired
         5  <p                >                        50  built on <p from deleted merge 1

    """

  with_list(eight, () => {
    expect report_on(tags_text([4, 5, 7]), "--only '<'") == CommandResult { stdout: expected }
    expect run_command("merges.txt --only '<' --report").stdout
      == "8 merges: 0 deleted, 0 removed by the cascade, 8 kept in the same order.\n"
  })
}

test "with --only, the sample is tried on the whole list in its new order" with scenarios {
  draft = comments_for("c19f8a54db4207db", "a")
    + "     2  c                 a                         7\n"
    + "     0  a                 b                         9\n"
  expected = """
    3 merges: 0 deleted, 0 removed by the cascade, 3 kept in a new order.
    Tokens in the sample: 6 before, 6 after (+0.0%).

    Kept, but no longer used:
    # rank  left              right                 fired
         0  a                 b                         9  was used 1

    Words that split differently (2 of 2):
            1×  ␣ bc a  ->  ␣ b ca
            1×  ab c  ->  a bc

    """

  with_sample("a b 9\nb c 8\nc a 7\n", "abc bca\n", () => {
    expect report_on(draft, "--only a --sample a.txt") == CommandResult { stdout: expected }
  })
}

test "with --only, a deleted line's place isn't shared out" with scenarios {
  draft = comments_for("53d3f3dc5c6cb8c7", "a")
    + "     3  c                 a                         6\n"
    + "     2  a                 b                         7\n"
  expected = """
    4 merges: 1 deleted, 0 removed by the cascade, 3 kept in a new order.
    Tokens in the sample: 9 before, 9 after (+0.0%).

    Deleted by you:
    # rank  left              right                 fired
         0  a                 x                         9

    Kept, but no longer used:
    # rank  left              right                 fired
         2  a                 b                         7  was used 1

    Words that split differently (1 of 1):
            1×  ␣ c ab  ->  ␣ ca b

    """

  with_sample("a x 9\nb c 8\na b 7\nc a 6\n", "abc bca cab\n", () => {
    expect report_on(draft, "--only a --sample a.txt") == CommandResult { stdout: expected }
  })
}

// ## Drafts and --only

test "a draft is resumed with the --only that it was made with, and with no other" with scenarios {
  source = each(DraftSource.all)
  step = each("drop:65", "type:typed")

  // These two are never handed back to the program, so they rely on the listing's comments.
  if source is :printed | :editor_killed and step != "drop:65" { return }

  (only, is_same) = each(
    ("--only '<' --only /", true),
    ("--only / --only '<' --only /", true),
    ("", false),
    ("--only /", false),
    ("--only '<' --only / --only n", false),
  )

  with_list(eight, () => {
    write_file("typed", eight_rows([1, 5, 7]))
    draft = leave_draft(source, step, "--only '<' --only /")
    ended = run_command("EDITOR=quit merges.txt --resume {draft} {only}")
    expect read_file("merges.txt")
      == if is_same { eight_in_order([0, 1, 2, 3, 5, 6]) } else { eight }
    expect ended.exit_code == if is_same { 0 } else { 2 }
    expect ended.stderr.contains("only shows the merges with < or /") == not is_same
  })
}

test "a draft of the whole list isn't resumed with --only, which would drop some of its edits"
    with scenarios {
  options = each("", "--print", "--report")
  with_list(eight, () => {
    write_file("draft", "{plain_stamp(eight)}\n" + eight_rows([0, 1, 2, 3, 4, 5, 7]))
    ended = run_command("EDITOR=close merges.txt --only '<' --resume draft {options}")
    expect (ended.exit_code, ended.stdout) == (2, "") and ended.stderr.contains("without --only")
    expect read_file("closed") is none
  })
}

test "a text that doesn't say what it shows is taken to be for this run's --only" with scenarios {
  with_list(eight, () => {
    write_file("draft", "# Only merges with tags are junk.\n#" + eight_rows([0, 1, 4, 7]))
    expect run_command("EDITOR=quit merges.txt --only '<' --resume draft").exit_code == 0
    expect read_file("merges.txt") == eight_in_order([0, 1, 2, 3, 4, 6, 7])
  })
}

test "a draft that was refused for a hidden merge's line can be resumed and mended" with scenarios {
  with_list(eight, () => {
    write_file("typed", eight_rows([0, 1, 4, 7]))
    ended = run_command("EDITOR=type:typed merges.txt --only '<'")
    draft = named_draft(ended.stderr)
    write_file("typed", eight_rows([1, 4, 7]))
    expect run_command("EDITOR=again:type:typed merges.txt --only '<' --resume {draft}").exit_code
      == 0
    expect read_file("merges.txt") == eight_in_order([0, 1, 2, 3, 4, 6, 7])
  })
}

// What `grep -v` leaves.
fn grep_out(printed: Str, text: Str) -> Text {
  printed.lines().filter(line => not line.contains(text)).map(line => "{line}\n").join("")
}

test "a draft that lost its line about --only still needs an --only that matches as many"
    with scenarios {
  expected = """
    5 merges: 1 deleted, 0 removed by the cascade, 4 kept in the same order.

    Deleted by you:
    # rank  left              right                 fired
         4  <p                >                        50

    """

  with_list(five, () => {
    printed = run_command("merges.txt --only '<' --only '>' --print").stdout
    draft = grep_out(printed, ">")
    ended = report_on(draft, each("", "--only '<' --only h"))
    expect (ended.exit_code, ended.stdout) == (2, "") and ended.stderr.contains("--only")
    expect report_on(draft, "--only '<' --only '>'") == CommandResult { stdout: expected }
  })
}

test "a draft of the whole list isn't resumed with --only, even if it only has merges that match"
    with scenarios {
  with_list(five, () => {
    draft = five_stamp + help + five_rows([3, 4])
    ended = report_on(draft, "--only '<'")
    expect (ended.exit_code, ended.stdout) == (2, "") and ended.stderr.contains("--only")
  })
}

// Searches of `eight`, and the number of merges that each shows.
table Search | options: Str                            | count: Int {
  whole      | ""                                      | 8
  tags       | "--only '<'"                            | 4
  same_tags  | "--only '<' --only /"                   | 4
  slashes    | "--only /"                              | 2
  words      | "--only h"                              | 2
  closed     | "--only '>'"                            | 1
  everything | "--only '<' --only t --only e --only n" | 8
}

test "a text that has kept its first line only opens with a search that shows as many merges" (
  made_with: Search,
  resumed_with: Search,
  is_deleted: [Bool; 16],
) with scenarios {
  with_list(eight, () => {
    printed = run_command("merges.txt --print {made_with.options}").stdout
    var draft = ""
    for at, line in printed.lines() {
      if at == 0 or not is_deleted[at - 1] { draft.add("{line}\n") }
    }

    write_file("draft", draft)
    ended = run_command("merges.txt --resume draft --print {resumed_with.options}")
    is_alike =
      made_with.count == resumed_with.count and (made_with is :whole) == (resumed_with is :whole)
    if resumed_with == made_with {
      expect ended == CommandResult { stdout: draft }
    } else if not is_alike or draft.contains("# Only merges") {
      expect (ended.exit_code, ended.stdout) == (2, "") and ended.stderr.contains("--only")
    }
  })
}

test "with --only, the first line gives the number of merges that match" with scenarios {
  with_list(five, () => {
    expect run_command("merges.txt --only '>' --print")
      == CommandResult { stdout: comments_for("f3087c9535c5d32f", ">", 1) + five_rows([4]) }
  })
}

test "a text that only has its first line left is still checked for its list and its merges"
    with scenarios {
  (checksum, rank, message) = each(
    ("f3087c9535c5d32f", 4, "is for another list"),
    ("06d68a26e8f82399", 1, "has merges that don't match --only"),
  )

  with_list(eight, () => {
    write_file("draft", comments_for(checksum, "<", 2).lines()[0] + "\n" + eight_rows([rank]))
    ended = run_command("merges.txt --only / --resume draft --report")
    expect (ended.exit_code, ended.stdout) == (2, "") and ended.stderr.contains(message)
  })
}

test "an older draft opens with its own --only, and its new draft has the count" with scenarios {
  older = comments_for("06d68a26e8f82399", "<") + eight_rows([4, 5, 7])
  with_list(eight, () => {
    write_file("draft", older)
    expect run_command("merges.txt --resume draft --report" + each("", " --only /")).exit_code == 2
    running = start_on_terminal("EDITOR=quit merges.txt --only '<' --resume draft")
    answer(running, "n")
    draft = named_draft(running.terminal_output())
    expect run_command("merges.txt --only '<' --resume {draft} --print").stdout
      == "{older}{tags_text([]).lines()[0]}\n"
  })
}

// ## Drafts whose comments were changed

test "a draft whose line about --only was changed opens with the run's own --only" with scenarios {
  with_list(five, () => {
    printed = run_command("merges.txt --only '<' --print").stdout
    write_file("typed", grep_out(printed, " 60").replace("with < are", "with < or h are"))
    running = start_on_terminal("EDITOR=type:typed merges.txt --only '<'")
    answer(running, "n")
    draft = named_draft(running.terminal_output())
    resumed = run_command("merges.txt --only '<' --resume {draft} --report")
    expect (resumed.exit_code, resumed.stderr) == (0, "")
    expect resumed.stdout.starts_with("5 merges: 1 deleted, 1 removed by the cascade, 3 kept")

    other = run_command("merges.txt --resume {draft} --report" + each("", " --only '<' --only h"))
    expect other.exit_code == 2 and other.stderr.contains("--only")
  })
}

// A comment that some run might have written, or the start of one, or a note of the user's.
type Comment = copied(Search, is_first: Bool) | cut(Search, u8) | other_list | note

fn Comment.written(self) -> Text {
  match self {
    :copied(search, is_first) => printed_for(search)[if is_first { 0 } else { 1 }]
    :cut(search, size) => printed_for(search)[..2].join(" ").first_bytes(1 + Int(size) % 128)
    :other_list => plain_stamp(five)
    :note => "# My note."
  }
}

fn printed_for(search: Search) -> List<Text> {
  run_command("merges.txt --print {search.options}").stdout.lines().map(line => "{line}")
}

// A comment goes on a line of its own, or after the one that's there.
data Remark { comment: Comment, line: u8, is_joined: Bool }
type Remarks = List<Remark> where it.size <= 5

// The ways for a run to end by naming a draft.
table Ending    | settings: Str {
  declined      | "EDITOR=type:typed"
  editor_failed | "EDITOR=type:typed,fail"
  pager_failed  | "EDITOR=type:typed PAGER=broken-pager"
  refused       | "EDITOR=type:typed"
}

test "a draft that a run names opens with its --only and no other, whatever its comments are" (
  search: Search,
  other: Search,
  is_deleted: [Bool; 2],
  remarks: Remarks,
  ending: Ending,
) with scenarios {
  with_list(eight, () => {
    printed = printed_for(search)
    var lines = copy printed[..printed.size - 1]  // This deletes the last merge.
    write_file("plain", lines.join("\n"))
    for at in reverse 0..2 {
      if is_deleted[at] { _ = lines.remove(at) }
    }

    for remark in remarks {
      at = Int(remark.line) % lines.size
      comment = remark.comment.written()
      if remark.is_joined { lines[at].add(" {comment}") } else { lines.insert(at, comment) }
    }

    typed = lines.join("\n") + if ending is :refused { "\njunk\n" } else { "\n" }
    write_file("typed", typed)
    running = start_on_terminal("{ending.settings} merges.txt {search.options}")
    if ending is :declined { answer(running, "n") }
    draft = named_draft(running.terminal_output())

    opened = run_command("merges.txt {search.options} --resume {draft} --print")
    expect (opened.exit_code, opened.stderr) == (0, "")
    expect opened.stdout.count("# My note.") == typed.count("# My note.")
    if ending is not :refused {
      expect run_command("merges.txt {search.options} --resume {draft} --report")
        == run_command("merges.txt {search.options} --resume plain --report")
    }

    expect run_command("merges.txt {other.options} --resume {draft} --print").exit_code
      == if other == search { 0 } else { 2 }
  })
}

test "if a failing editor's file can't be stamped, it's only offered if it needs no stamp"
    with scenarios {
  named = each("<", "h")
  typed = tags_text([4, 5, 7]).replace("with < are", "with {named} are")
  with_list(eight, () => {
    write_file("typed", typed)
    running = start_command("EDITOR=type:typed,think,fail merges.txt --only '<'")
    scenarios.wait(1s)
    main_host().edit_disk(disk => { disk.max_file_size = 0 })
    expect running.wait_for_exit(1m) == 1
    [left] = temp_files() else panic("the editor's file is the only one")
    expect read_file("temp/{left}") == typed and running.stderr().contains(left)
    expect names_a_draft(running.stderr()) == (named == "<")
  })
}

// ## Drafts that were written by hand

test "--report says when another merge still makes a deleted one's token" with scenarios {
  expected = """
    5 merges: 1 deleted, 0 removed by the cascade, 4 kept in the same order.

    Deleted by you:
    # rank  left              right                 fired
         2  ab                c                         7  merge 3 still makes abc

    """

  list = "a b 9\nb c 8\nab c 7\na bc 6\nabc d 5\n"
  with_list(list, () => {
    expect report_on("0 a b 9\n1 b c 8\n3 a bc 6\n4 abc d 5\n")
      == CommandResult { stdout: expected }
  })
}

test "--report names each part that a removed merge lost" with scenarios {
  expected = """
    5 merges: 2 deleted, 2 removed by the cascade, 1 kept in the same order.

    Deleted by you:
    # rank  left              right                 fired
         0  a                 b                         9
         1  c                 d                         8

    Removed by the cascade:
    # rank  left              right                 fired
         2  ab                e                         7  built on ab from deleted merge 0
         3  abe               cd                        6  built on abe from removed merge 2 and cd from deleted merge 1

    """

  list = "a b 9\nc d 8\nab e 7\nabe cd 6\ne f 5\n"
  with_list(list, () => {
    expect report_on("4 e f 5\n2 ab e 7\n3 abe cd 6\n") == CommandResult { stdout: expected }
  })
}

test "a draft may have a byte order mark, mixed line endings and an old refusal" with scenarios {
  draft = "\u{feff}1 h e 80\r# mine\r0 ␣ t 90\r\n# REFUSED because of line 4.\n"
    + "2 ␣t he 70  # REFUSED because it's above merge 1\r#3 < p 60\r4 <p > 50"
  expected = """
    5 merges: 1 deleted, 1 removed by the cascade, 3 kept in a new order.

    Deleted by you:
    # rank  left              right                 fired
         3  <                 p                        60

    Removed by the cascade:
    # rank  left              right                 fired
         4  <p                >                        50  built on <p from deleted merge 3

    """

  with_list(five, () => {
    expect report_on(draft) == CommandResult { stdout: expected }
  })
}

test "--report names a changed line before a misplaced one" with scenarios {
  draft = "# REFUSED because of line 2.\n2 ␣t he 70\n0 ␣ t 90\n1 h e 81\n"
  with_list(five, () => {
    ended = report_on(draft)
    expect (ended.exit_code, ended.stdout) == (1, "") and ended.stderr.contains("draft.txt:4")
  })
}

test "with --only, --report names a line that's above a hidden part" with scenarios {
  draft = "# Only merges with the or p are shown.\n3 ␣t he 70\n1 < p 85\n"
  with_list("Ġ t 90\n< p 85\nh e 80\nĠt he 70\n", () => {
    ended = report_on(draft, "--only p --only the")
    expect (ended.exit_code, ended.stdout) == (1, "") and ended.stderr.contains("draft.txt:2")
  })
}

test "a comment that's marked as ignored doesn't count against --only" with scenarios {
  draft = """
    # This text is for the list with checksum f3087c9535c5d32f, and covers 2 of its merges.
    # Ignored: Only merges with < or h are shown.
    3 < p 60
    # Only merges with < are shown.

    """

  expected = """
    5 merges: 1 deleted, 0 removed by the cascade, 4 kept in the same order.

    Deleted by you:
    # rank  left              right                 fired
         4  <p                >                        50

    """

  with_list(five, () => {
    expect report_on(draft, "--only '<'") == CommandResult { stdout: expected }
  })
}

test "a hidden merge's line is noticed after a byte order mark, and between lone CRs"
    with scenarios {
  with_list(five, () => {
    ended = report_on("\u{feff}1 h e 80\r3 < p 60\r4 <p > 50\r", "--only '<'")
    expect (ended.exit_code, ended.stdout) == (2, "") and ended.stderr.contains("--only")
  })
}

test "with --only, a text of just comments deletes the merges that match" with scenarios {
  expected = """
    5 merges: 2 deleted, 0 removed by the cascade, 3 kept in the same order.

    Deleted by you:
    # rank  left              right                 fired
         1  h                 e                        80
         2  ␣t                he                       70

    """

  with_list(five, () => {
    expect report_on("# None of these are wanted.\n", "--only h")
      == CommandResult { stdout: expected }
  })
}
