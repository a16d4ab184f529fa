// What a run reads before the editor opens.
part of main

fn parse_list(path: Path, contents: [u8]) -> MergeFile {
  merge_file.parse(contents) catch e {
    fail cannot_start("{path.display()}:{e.line_number}: {e.message}")
  }
}

fn select(terms: [cli.AnyText], list: MergeList) -> Selection {
  claim if succeeds {
    result.terms == terms.map(term => system.raw_name_bytes(term.text()))
  }

  if terms.any(term => term.text().is_empty()) { fail cannot_start("--only can't be empty") }

  only = Selection { terms: terms.map(term => system.raw_name_bytes(term.text())) }
  if not terms.is_empty() and not list.merges.any(merge => only.shows(merge)) {
    fail cannot_start("no merge matches --only")
  }

  only
}

fn read_sample(files: [cli.File]) -> Sample {
  var words = Sample {}
  for file in files {
    words.add(io.read(file.path()) catch e { fail cannot_start(e.unquoted()) })
  }

  words
}

fn resumed_text(draft: Path, view: View, stamps: Stamps) -> Text {
  text = read_draft(draft) catch e { fail cannot_start(e.unquoted()) }
  if stamps.mismatch(text, view.list.merges) is some(mismatch) {
    fail cannot_start("{draft.display()} {mismatch.explained()}")
  }

  text
}
