// What a run reads before the editor opens.
part of main

fn parse_list(path: Path, contents: [u8]) -> MergeFile {
  merge_file.parse(contents) catch e {
    fail cannot_start("{path.display()}:{e.line_number}: {e.message}")
  }
}

fn select(texts: [cli.AnyText], list: MergeList) -> Selection {
  claim if succeeds {
    result.texts == texts.map(text => system.raw_name_bytes(text.text()))
  }

  if texts.any(text => text.text().is_empty()) { fail cannot_start("--only can't be empty") }

  only = Selection { texts: texts.map(text => system.raw_name_bytes(text.text())) }
  if not texts.is_empty() and not list.merges.any(merge => only.shows(merge)) {
    fail cannot_start("no merge matches --only")
  }

  only
}

fn read_sample(files: [cli.File]) -> Sample {
  var words = Sample {}
  for file in files {
    words.add(io.read(file.path()) catch e { fail cannot_start(e.unquoted()) })
  }

  words
}

fn resumed_text(draft: Path, view: View, stamps: Stamps) -> Text {
  text = read_draft(draft) catch e { fail cannot_start(e.unquoted()) }
  if stamps.mismatch(text, view.list.merges) is some(mismatch) {
    fail cannot_start("{draft.display()} {mismatch.explained()}")
  }

  text
}
