// Where the new list is written.
part of main

// The file that the new list goes to.
data Target {
  path: Path,
  seen: Snapshot,     // What it held when the run began.
  holds_other: Bool,  // Whether that was something other than the list that was read.
}

// `seen_out` is what --out held, or none if the list goes back to its own file.
fn Target.new(path: Path, take seen_out: Snapshot?, contents: [u8]) -> Target {
  seen = seen_out else Snapshot { bytes: contents }
  holds_other = seen.bytes is some(held) and held != contents
  Target { path, seen, holds_other }
}

fn check_target(target: Path) {
  found = io.stat(target) catch e { fail cannot_start(e.unquoted()) }
  if found is some(stat) and stat.kind != :file {
    fail cannot_start("{target.display()} isn't a regular file, so the new list can't go there")
  }
}

// An edit can take an hour, so this won't replace what somebody else has written meanwhile.
fn save_list(target: Target, file: MergeFile) {
  claim if fails Stop { left_file, .. } { left_file is none }

  target.seen.replace_if_unchanged(target.path, file.bytes(), mode: 0o666) catch e {
    fail not_saved("couldn't write the new list: {e.unquoted()}")
  }
}
