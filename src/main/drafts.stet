// The files that keep the user's text until the list is written.
//
// A run copies the text to its own draft whenever it changes, and removes that once the list is
// written. If the run stops before then, `Work.settle_drafts` decides what's kept and named.
part of main

// The user's latest text, and how it came about.
data Work {
  text: Text,
  first_text: Str,  // The text that the run began with.
  last_answer: LastAnswer = :not_asked,
  stamps: Stamps,
  draft: Path,
  draft_error: io.Error? = none,  // Why the draft doesn't have this text.
}

// `is_edit` says whether the text that the user was asked about would have changed the list.
type LastAnswer = not_asked | declined | went_back(is_edit: Bool)

fn Work.new(first_text: Str, take stamps: Stamps) -> Work {
  Work { text: first_text, first_text, stamps, draft: new_draft_path() }
}

// The review goes on without a draft, since the list itself may still be saved.
fn Work.keep(edit self, take text: Text) {
  @text = text
  @draft_error = none
  save_draft(@draft, @text, @stamps) catch e { @draft_error = e }
}

// ## When a draft is kept and named

// Removes the files that hold no work, and returns the stop with the draft to name. That's the file
// that a failing editor left, since its text is the newest, or else the run's own draft.
fn Work.settle_drafts(self, stop: Stop) -> Stop {
  var message = copy stop.message, named: Path? = none
  if stop.left_file is some(left) {
    named = stamp_or_remove(left, @stamps) catch e {
      // It may be the only copy of the user's work, but --resume could refuse it or mistake it.
      message.add(". The editor left {left.display()}, but it couldn't be made into a draft: ")
      message.add(e.unquoted())
      none
    }
  }

  if not @is_worth_keeping() {
    remove_draft(@draft)
  } else if named is none {
    match @draft_error {
      none => named = @draft
      some(e) => message.add(". Your text couldn't be kept: {e.unquoted()}")
    }
  }

  Stop { exit_code: stop.exit_code, message, draft: named }
}

// The text that the run began with can be had again, so it only counts as work once the user has
// answered for it. That's how a resumed edit that was saved as it is gets a draft.
fn Work.is_worth_keeping(self) -> Bool {
  is_answered_for = match @last_answer {
    :not_asked => false
    :declined => true
    :went_back(is_edit) => is_edit
  }

  (is_answered_for or @text != @first_text) and not saved_text.cancels(@text)
}

// Rewrites the file that a failing editor left as a draft, and returns its path. If its text
// cancels, this removes it and returns none.
fn stamp_or_remove(left: Path, stamps: Stamps) -> Path? {
  text = read_draft(left)
  if saved_text.cancels(text) {
    remove_draft(left)
    return none
  }

  // A failed write doesn't matter if it would have changed nothing.
  save_draft(left, text, stamps) catch e {
    if stamps.applied_to(text) != text { fail e }
  }

  left
}

// ## A draft's file

// A run that's killed can't say where its draft is, so the name has to be easy to find.
fn new_draft_path() -> Path {
  "{io.temp_folder()}/merge-review-{codec.hex(Random.bytes(8))}.txt"
}

// An editor may have written it, so its bytes are taken as those of a saved text are.
fn read_draft(draft: Path) -> Text { io.read(draft).utf8_lossy() }

fn save_draft(draft: Path, text: Str, stamps: Stamps) {
  // A text that cancels never becomes one that deletes a merge, even for an instant.
  claim before io.save_private(_, written) {
    if is_canceling(text) { written == text.bytes }
  }

  claim never uses files except [io.save_private]

  io.save_private(draft, if saved_text.cancels(text) { text } else { stamps.applied_to(text) })
}

// A draft that can't be removed does no harm.
fn remove_draft(draft: Path) {
  io.remove(draft, durable: false) catch _ {}
}
