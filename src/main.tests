// The simulated machine on which the tests in scenes/ run the real main, and the ways to use it.
import io
import tasks
import server/scenarios {
  CommandResult, HostProcess, main_host, run_command, start_command, write_file,
}
import ./scenes/texts { commenting, misordered, pruned }

// ## The machine

// Plays the scene on a new machine, where merges.txt holds the list. The other files are texts for
// the editor to type.
pub fn with_list(list: Str, scene: fn()) {
  files: [(Str, [u8]); 5] = [
    ("merges.txt", list),
    ("pruned", pruned),
    ("misordered", misordered),
    ("empty", ""),
    ("blank", " \n\n"),
  ]
  scenarios.run(
    main,
    autostart: false,
    settings: ["TMPDIR=temp"],
    files: files,
    other_programs: fake_shell,
    () => {
      write_file("temp/keep", "")
      scene()
    },
  )
}

// The same as `with_list`, with the sample in a.txt.
pub fn with_sample(list: Str, sample: Str, scene: fn()) {
  with_list(list, () => {
    write_file("a.txt", sample)
    scene()
  })
}

// The editor and the pager are both run by a shell. PAGER may be "broken-pager", which fails,
// "saving-pager", which copies the report to the file "paged", or "slow-pager", which takes 10 s.
fn fake_shell(_name: Str) -> u8 {
  if Env.args().any(arg => arg.contains("broken-pager")) { return 127 }
  if Env.args().any(arg => arg.contains("saving-pager")) {
    io.save("paged", io.read_stdin()) catch e { return io.report(1, "pager: {e}") }
    return 0
  }

  if Env.args().any(arg => arg.contains("slow-pager")) {
    _ = tasks.sleep(10s)
    return 0
  }

  fake_editor() catch e { io.report(1, "editor: {e}") }
}

// EDITOR lists what the user does each time that the editor opens, as in "think,type:pruned".
//
//   type:NAME     replaces the text with the file NAME, and fails if there's none
//   drop:COUNT    deletes the line of the merge that fired COUNT times
//   copy:NAME     copies the text that was opened to the file NAME
//   think         waits for 10 s, so that the test can act meanwhile
//   fail          exits with 1, and leaves whatever has been typed
//   fail-if:NAME  does the same, but only if the file NAME exists
//   close         creates the file "closed", to show that the editor got this far
//   quit          does nothing, so the text is saved as it is
//
// A text that was refused is copied to the file "reopened". It only gets the steps that begin with
// "again:", and any other text only gets those that don't.
fn fake_editor() -> u8 {
  path: Path = "{Env.get("APP_FILE") else panic("this is how the shell is given the file")}"
  opened = io.read_text(path)
  is_reopened = opened.contains("REFUSED")
  if is_reopened { io.save("reopened", opened) }

  for step in (Env.get("EDITOR") else panic("the test sets EDITOR")).split(',') {
    if step.starts_with("again:") != is_reopened { continue }
    match step.trim_prefix("again:").cut(':') {
      ("type", some(name)) => io.save(path, io.read("./{name}"))
      ("drop", some(count)) => {
        io.save(path, opened.lines().filter(line => not line.ends_with(" {count}")).join("\n"))
      }
      ("copy", some(name)) => io.save("./{name}", opened)
      ("think", _) => _ = tasks.sleep(10s)
      ("fail", _) => return 1
      ("fail-if", some(name)) => if io.exists("./{name}") { return 1 }
      ("close", _) => io.save("closed", "")
      ("quit", _) => {}
      else => panic("no such step")
    }
  }

  0
}

// ## A run on a terminal

// Returns once the run is waiting for an answer, or has ended. The last report is in "paged".
pub fn start_on_terminal(arguments: Str) -> HostProcess {
  running = start_command("PAGER=saving-pager {arguments}", has_terminal: true)
  scenarios.wait(1s)
  running
}

pub fn answer(running: HostProcess, line: Str) {
  running.type_text("{line}\r")
  scenarios.wait(1m)  // Each byte takes a simulated 2 ms to read.
}

// Deletes ranks 1 and 3 of `five`, and waits at the question. The editor always saves the file
// "next".
pub fn start_going_back() -> HostProcess {
  write_file(
    "next",
    commenting([1, 3]).lines().filter(line => not line.starts_with("#  ")).join("\n"),
  )
  start_on_terminal("EDITOR=copy:opened,type:next merges.txt")
}

// Answers `e`, and has an editor that types the file "next" save this text.
pub fn go_back(running: HostProcess, saved: Str) {
  write_file("next", saved)
  answer(running, "e")
}

pub fn times_asked(running: HostProcess) -> Int { running.terminal_output().count("[n]o: ") }

// ## Drafts

pub fn temp_files() -> List<Text> {
  main_host().run_function(() => io.list_names("temp")).filter(name => name != "keep")
}

pub fn names_a_draft(output: Str) -> Bool { output.contains("--resume ") }

// The path of the draft that a run's last message names.
pub fn named_draft(output: Str) -> Text {
  (output.cut_text("--resume ").1 else panic("no draft was named")).trim()
}

// Runs --report on the draft.
pub fn report_on(draft: Str, options: Str = "") -> CommandResult {
  write_file("draft.txt", draft)
  run_command("merges.txt --resume draft.txt --report {options}")
}
