import cli
import exec
import file_changes { Snapshot }
import io
import system
import user
import ./cascade { Outcome }
import ./listing
import ./merge_file { MergeFile }
import ./merges { MergeList }
import ./report
import ./verdict

// Opens a tokenizer's merge list in your editor, to prune and reorder it. Merges that were built on
// a deleted one are removed too.
data Options {
  list: cli.File,
  out: cli.File?,  // write the new list to FILE, and leave LIST as it is
  print: Bool,     // print the text to edit, and change nothing
}

Options is cli.Cli { list as "LIST", out as "-o --out FILE" }

// Why a run ended without doing its job.
data Stop { exit_code: u8, message: Text }

fn cannot_start(message: Str) -> Stop { Stop { exit_code: 2, message } }

fn not_saved(message: Str) -> Stop { Stop { exit_code: 1, message } }

fn parse_list(path: Path, contents: [u8]) -> MergeFile {
  merge_file.parse(contents) catch e {
    fail cannot_start("{path.display()}:{e.line_number}: {e.message}")
  }
}

fn editor_failure(status: exec.ExitStatus) -> Text {
  match status {
    :exited(code) => "the editor failed with exit code {code}"
    :killed(signal) => "the editor was killed by signal {signal}"
    else => "the editor couldn't be run ({status})"
  }
}

fn open_editor(text: Str) -> Text {
  edited = user.any_editor(text, io.temp_folder(), ".txt") catch e {
    fail not_saved("couldn't pass the text to or from the editor: {e.unquoted()}")
  }

  match edited {
    :saved(saved) => saved
    :no_editor => fail cannot_start("set VISUAL or EDITOR to your editor's command, such as nano")
    :failed(status) => fail not_saved("{editor_failure(status)}, so nothing was written")
    :draft_left(draft, status) => fail not_saved(
      "{editor_failure(status)}, so nothing was written. Your text is in {draft.display()}"
    )
  }
}

fn edit_until_accepted(list: MergeList) -> Outcome {
  var text = listing.render(list.merges)
  loop {
    match verdict.judge(open_editor(text), list) {
      :accepted(outcome) => return outcome
      :canceled => fail not_saved("the text is empty, so nothing was written")
      :refused(marked) => {
        // Without this, an editor that returns at once would be opened forever.
        if marked == text {
          fail not_saved("the text is still refused, so nothing was written")
        }

        text = marked
      }
    }
  }
}

fn show_report(list: MergeList, outcome: Outcome) {
  user.any_pager(add => add(report.render(list.merges, outcome))) catch e {
    fail not_saved("the report couldn't be shown ({e}), so nothing was written")
  }
}

// An edit can take an hour, so this won't replace what somebody else has written meanwhile.
fn save_list(path: Path, seen: Snapshot, file: MergeFile) {
  seen.replace_if_unchanged(path, file.bytes()) catch e {
    fail not_saved("couldn't write the new list: {e.unquoted()}")
  }
}

fn run(options: Options) {
  path = options.list.path()
  contents = io.read(path) catch e { fail cannot_start(e.unquoted()) }
  file = parse_list(path, contents)
  if options.print {
    io.with_stdout(add => add(listing.render(file.list.merges))) catch e {
      fail Stop { exit_code: 1, message: "the output is incomplete: {e}" }
    }

    return
  }

  target = options.out?.path() else path
  seen = if options.out is none {
    Snapshot { bytes: contents }
  } else {
    file_changes.snapshot(target) catch e { fail cannot_start(e.unquoted()) }
  }

  outcome = edit_until_accepted(file.list)
  show_report(file.list, outcome)
  save_list(target, seen, MergeFile { ..file, list: outcome.survivors })
  io.print_error(
    "Wrote {outcome.survivors.merges.size.with_noun("merge", "merges")} to {target.display()}."
  )
}

fn main() -> u8 {
  options = cli.read<Options>("merge-review") catch e { return cli.report(e) }
  run(options) catch stop {
    return io.report(stop.exit_code, "merge-review: {system.unquoted_line(stop.message)}")
  }

  0
}
