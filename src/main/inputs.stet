// What a run reads before the editor opens.
part of main

fn parse_list(path: Path, contents: [u8]) -> MergeFile {
  merge_file.parse(contents) catch e {
    fail cannot_start("{path.display()}:{e.line_number}: {e.message}")
  }
}

fn select(texts: [cli.AnyText], list: MergeList) -> Selection {
  claim if succeeds {
    result.texts == texts.map(text => system.raw_name_bytes(text.text()))
  }

  if texts.any(text => text.text().is_empty()) { fail cannot_start("--only can't be empty") }

  only = Selection { texts: texts.map(text => system.raw_name_bytes(text.text())) }
  if not texts.is_empty() and not list.merges.any(merge => only.shows(merge)) {
    fail cannot_start("no merge matches --only")
  }

  only
}

fn read_sample(files: [cli.File]) -> Sample {
  var words = Sample {}
  for file in files {
    words.add(io.read(file.path()) catch e { fail cannot_start(e.unquoted()) })
  }

  words
}

fn resumed_text(draft: Path, view: View, stamps: Stamps) -> Text {
  text = read_draft(draft) catch e { fail cannot_start(e.unquoted()) }
  if stamps.mismatch(text) is some(mismatch) {
    fail cannot_start("{draft.display()} {explained(mismatch)}")
  }

  // A draft of the whole list may have edits to the merges that --only would leave where they were.
  is_unmarked = stamp.selections_in(text).is_empty() and not view.only.texts.is_empty()
  if is_unmarked and listing.has_hidden_line(text, view.list.merges, view.only) {
    fail cannot_start(
      "{draft.display()} has merges that don't match --only. If it's a draft of the whole list, "
        + "resume it without --only"
    )
  }

  text
}

fn explained(mismatch: stamp.Mismatch) -> Text {
  advice = "so it needs the same --only as it was made with"
  match mismatch {
    :other_list => "is for another list, or the list has changed since. To use it anyway, and "
      + "delete every merge that it doesn't have, take out its line \"{stamp.opening}…\""
    :other_texts(named) => "says that it only shows the merges with {named}, {advice}"
    :other_count(count) => "says that it covers {count} of the list's merges, {advice}"
    :whole_list => "says that it's for the whole list, so it can only be resumed without --only"
  }
}
