import cli
import io
import system
import ./listing
import ./merge_file { MergeFile }

// Shows a tokenizer's merge list as text.
data Options {
  list: cli.File,
  print: Bool,  // print the text to edit, and change nothing
}

Options is cli.Cli { list as "LIST" }

// Why a run ended without doing its job.
data Stop { exit_code: u8, message: Text }

fn bad_input(message: Str) -> Stop { Stop { exit_code: 2, message } }

fn parse_list(path: Path, contents: [u8]) -> MergeFile {
  merge_file.parse(contents) catch e {
    fail bad_input("{path.display()}:{e.line_number}: {e.message}")
  }
}

fn run(options: Options) {
  path = options.list.path()
  contents = io.read(path) catch e { fail bad_input(e.unquoted()) }
  file = parse_list(path, contents)
  if options.print {
    io.with_stdout(add => add(listing.render(file.list.merges))) catch e {
      fail Stop { exit_code: 1, message: "the output is incomplete: {e}" }
    }
  }
}

fn main() -> u8 {
  options = cli.read<Options>("merge-review") catch e { return cli.report(e) }
  run(options) catch stop {
    return io.report(stop.exit_code, "merge-review: {system.unquoted_line(stop.message)}")
  }

  0
}
