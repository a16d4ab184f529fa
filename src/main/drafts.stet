// The files that keep the user's text until the list is written.
part of main

// The user's latest text, which is copied to a draft whenever it changes.
data Work {
  text: Text,
  first_text: Str,  // The text that the run began with.
  stamps: Stamps,
  draft: Path,
  draft_error: io.Error? = none,  // Why the draft doesn't have this text.
  // The user went back to an edit, which may be one that was resumed.
  is_reopened_edit: Bool = false,
}

fn Work.new(first_text: Str, take stamps: Stamps) -> Work {
  Work { text: first_text, first_text, stamps, draft: new_draft_path() }
}

// A run that's killed can't say where its draft is, so the name has to be easy to find.
fn new_draft_path() -> Path {
  "{io.temp_folder()}/merge-review-{codec.hex(Random.bytes(8))}.txt"
}

// An editor may have written it, so its bytes are taken as those of a saved text are.
fn read_draft(draft: Path) -> Text { io.read(draft).utf8_lossy() }

fn save_draft(draft: Path, text: Str, stamps: Stamps) {
  // A text that cancels never becomes one that deletes a merge, even for an instant.
  claim before io.save_private(_, written) {
    if is_canceling(text) { written == text.bytes }
  }

  claim never uses files except [io.save_private]

  io.save_private(draft, if verdict.cancels(text) { text } else { stamps.added(text) })
}

// A draft that can't be removed does no harm.
fn remove_draft(draft: Path) {
  io.remove(draft, durable: false) catch _ {}
}

// The review goes on without a draft, since the list itself may still be saved.
fn Work.keep(edit self, take text: Text) {
  @text = text
  @draft_error = none
  save_draft(@draft, @text, @stamps) catch e { @draft_error = e }
}

fn with_draft(stop: Stop, work: Work) -> Stop {
  e = work.draft_error else return Stop { ..stop, draft: work.draft }
  Stop { ..stop, message: "{stop.message}. Your text couldn't be kept: {e.unquoted()}" }
}

// Makes a draft of the file that a failing editor left, unless its text cancels.
fn with_left_file(stop: Stop, left: Path, stamps: Stamps) -> Stop {
  text = read_draft(left) catch e { return with_unstamped_file(stop, left, e) }
  if verdict.cancels(text) {
    remove_draft(left)
    return stop
  }

  save_draft(left, text, stamps) catch e {
    if stamps.added(text) != text { return with_unstamped_file(stop, left, e) }
  }

  Stop { ..stop, draft: left }
}

// The file may be the only copy of the user's work, but --resume could refuse it or mistake it.
fn with_unstamped_file(stop: Stop, left: Path, e: io.Error) -> Stop {
  problem = "The editor left {left.display()}, but it couldn't be made into a draft: {e.unquoted()}"
  Stop { ..stop, message: "{stop.message}. {problem}" }
}
