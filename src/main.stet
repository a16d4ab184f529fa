import cli
import codec
import exec
import file_changes { Snapshot }
import io
import system
import user
import ./cascade { Outcome }
import ./listing { is_listing_of }
import ./merge_file { MergeFile, is_file_of }
import ./merges { Merge, MergeList }
import ./question
import ./reopening
import ./report { is_report_of }
import ./review { has_causes }
import ./selection { Selection }
import ./stamp { Stamps }
import ./trial { Sample, Trial }
import ./verdict { is_canceling, is_outcome_of, is_refusal_of }
import ./view { View }

// Opens a tokenizer's merge list in your editor, to prune and reorder it. Merges that were built on
// a deleted one are removed too.
data Options {
  list: cli.File,
  out: cli.File?,           // write the new list to FILE, and leave LIST as it is
  resume: cli.File?,        // start from the text in FILE, which an unfinished run left
  samples: List<cli.File>,  // try the list on the text in FILE, and show what the edit does to it
  only: List<cli.AnyText>,  // show only the merges whose token contains TEXT
  print: Bool,              // print the text to edit, and change nothing
  report: Bool,             // print the report that the text would get as it is, and change nothing
  yes: Bool,                // write the new list after the report, without asking
} where not (print and report), "--print and --report can't be used together"

Options is cli.Cli {
  list as "LIST",
  out as "-o --out FILE",
  resume as "--resume FILE",
  samples as "--sample FILE",
  only as "--only TEXT"
}

// A list is saved only if it's the one that a report has described.
claim before save_list(_, file) {
  any show_report(_, outcome) returned _ { outcome.survivors == file.list }
}

// The bytes that are written spell what's left of the list that was read, after the edit in the
// last text that the user saved. The last thing paged was a true report of that.
claim before Snapshot.replace_if_unchanged(_, _, written) {
  any parse_list(_, contents) returned file {
    any show_report(_, outcome) returned _ {
      is_file_of(contents, file.list.merges)
        and last select returned only
        and is_file_of(written, outcome.survivors.merges)
        and (last user.any_editor returned :saved(saved)
          and is_outcome_of(saved, file.list.merges, only, outcome))
        and (last page(shown) returned _
          and last report.render(original, reported, on_sample) returned _
          and original == file.list.merges
          and reported.survivors.merges == outcome.survivors.merges
          and is_report_of(shown, file.list.merges, outcome.fates, on_sample))
    }
  }
}

// If that text is the one that the list was printed as, they're the bytes that were read.
claim before Snapshot.replace_if_unchanged(_, _, written) {
  any parse_list(_, contents) returned file {
    last user.any_editor returned :saved(saved)
      and last select returned only
      and if is_listing_of(saved.line_list(), file.list.merges, only) { written == contents }
  }
}

// What's written is the list in the last report. Unless there was no need to ask, the user has said
// yes since that report closed.
claim before Snapshot.replace_if_unchanged(_, _, written) {
  last show_report(_, outcome) returned _
    and is_file_of(written, outcome.survivors.merges)
    and (is_unattended()
      or (any parse_list(_, _) returned file { outcome.survivors.merges == file.list.merges })
      or after show_report(_, _) returned _ { last question.ask returned :yes })
}

// A file that exists is only given other bytes after a yes, if there's anyone to ask.
claim before Snapshot.replace_if_unchanged(seen, _, written) {
  seen.bytes is none
    or seen.bytes == written
    or is_unattended()
    or after show_report(_, _) returned _ { last question.ask returned :yes }
}

spec fn is_unattended() -> Bool {
  (any cli.read<Options>(_, _, _, _, _) returned options { options.yes })
    or question.can_ask returned false
}

spec fn is_report_only() -> Bool {
  any cli.read<Options>(_, _, _, _, _) returned options { options.report }
}

// --report opens no editor or pager, asks nothing and writes no file.
claim before user.any_editor(_, _, _) { not is_report_only() }
claim before user.any_pager(_) { not is_report_only() }
claim before question.ask(_, _, _) { not is_report_only() }
claim before Snapshot.replace_if_unchanged(_, _, _) { not is_report_only() }
claim before save_draft(_, _, _) { not is_report_only() }
claim before remove_draft(_) { not is_report_only() }

// A report is about the sample exactly when there is one. Its "before" then comes from trying the
// original list, and its "after" from trying the survivors on the same words.
claim before report.render(original, outcome, on_sample) {
  (any cli.read<Options>(_, _, _, _, _) returned options {
    (on_sample is none) == options.samples.is_empty()
  })
    and if on_sample is some(found) {
      is_token_count(found.tokens_before, original)
        and is_token_count(found.tokens_after, outcome.survivors.merges)
    }
}

spec fn is_token_count(count: Int, list: [Merge]) -> Bool {
  any read_sample(_) returned words {
    any trial.run(sample, merges) returned tried {
      identical(sample, words) and merges == list and tried.token_count == count
    }
  }
}

// What's shown is chosen once, by the bytes that were typed after each --only.
claim before select(_, _) { not select called }
claim before verdict.judge(_, _, only) { is_asked_for(only) }
claim before listing.render(_, _, only, _) { is_asked_for(only) }

spec fn is_asked_for(only: Selection) -> Bool {
  last select(texts, _) returned chosen
    and chosen == only
    and any cli.read<Options>(_, _, _, _, _) returned options { options.only == texts }
}

// The sample is read once, before the editor opens.
claim before read_sample(_) { not read_sample called and not user.any_editor called }

// The question gives the size of that list, and names the file that it would go to.
claim before question.ask(count, _, _) {
  last show_report(_, outcome) returned _ and count == outcome.survivors.merges.size
}

claim before Snapshot.replace_if_unchanged(_, target, _) {
  every question.ask(_, named, _) returned answer { named == target and answer != :no }
}

// The editor first gets the list's text or a draft, and after that only the text that it last
// saved, with comments on the lines that are refused, or with the deleted merges brought back.
claim before user.any_editor(opened, _, _) {
  any parse_list(_, _) returned file {
    last select returned only
      and if user.any_editor called {
        last user.any_editor returned :saved(saved)
          and (is_refusal_of(saved, file.list.merges, only, opened)
            or is_reopening(saved, file.list, only, opened))
      } else {
        is_listing_of(opened.line_list(), file.list.merges, only)
          or any read_draft(_) returned draft { opened == draft }
      }
  }
}

spec fn is_reopening(saved: Str, list: MergeList, only: Selection, opened: Str) -> Bool {
  last question.ask returned :edit_again
    and last reopening.with_deleted_merges(from, original, shown, _) returned text
    and from == saved
    and shown == only
    and original == list.merges
    and text == opened
}

// A run can be stopped at any time, so nothing is done with a saved text until it has been put in a
// draft, and that stays until the list has been written.
claim before verdict.judge(saved, _, _) { save_draft(text: saved) called or is_report_only() }
claim before Snapshot.replace_if_unchanged(_, _, _) { not remove_draft called }

// One list is read, from the file that the command line names.
claim before parse_list(_, contents) {
  not parse_list called and any cli.read<Options>(_, _, _, _, _) returned options {
    any io.read(path, _) returned held { path == options.list.path() and held == contents }
  }
}

// The list goes to --out, or else back to its own file, and only if that file still holds what it
// did when the list was read, or before.
claim before Snapshot.replace_if_unchanged(seen, target, _) {
  any cli.read<Options>(_, _, _, _, _) returned options {
    not options.print
      and if options.out is some(out) {
        target == out.path() and any file_changes.snapshot(path, _) returned taken {
          path == target and taken.bytes == seen.bytes
        }
      } else {
        target == options.list.path()
          and any parse_list(_, contents) returned _ { seen.bytes == contents }
      }
  }
}

claim before file_changes.snapshot(_, _) { not io.read called }

// Reading a pipe or a terminal can wait forever, and neither can be replaced.
spec fn is_file_or_missing(target: Path) -> Bool {
  any io.stat(path) returned found { path == target and (found is none or found?.kind == :file) }
}

claim before file_changes.snapshot(target, _) { is_file_or_missing(target) }
claim before edit_and_save(target: target) { is_file_or_missing(target.path) }

// A run only writes or removes its own draft. It stamps the one that its editor left, or removes it
// if its text cancels.
claim before remove_draft(draft) {
  (any new_draft_path() returned own { own == draft })
    or (last user.any_editor returned :draft_left(left, _)
      and left == draft
      and last read_draft(draft) returned text
      and is_canceling(text))
}

claim before save_draft(draft, _, _) {
  (any new_draft_path() returned own { own == draft })
    or (last user.any_editor returned :draft_left(left, _) and left == draft)
}

// Every draft comes under `edit_until_confirmed`'s claim about texts that cancel.
claim never uses save_draft except [edit_until_confirmed]

// Nothing else writes a file, apart from drafts and whatever the editor and the pager do.
claim never uses files except [
  files.read,
  Snapshot.replace_if_unchanged,
  save_draft,
  remove_draft,
  user.any_editor,
  user.any_pager,
]

// Why a run ended without doing its job.
data Stop {
  exit_code: u8,
  message: Text,
  draft: Path? = none,        // The file that holds the user's unsaved work.
  is_declined: Bool = false,  // The user said no to an edit, which may be one that was resumed.
}

// The user's latest text, which is copied to a draft whenever it changes.
data Work {
  text: Text,
  first_text: Str,  // The text that the run began with.
  stamps: Stamps,
  draft: Path,
  draft_error: io.Error? = none,  // Why the draft doesn't have this text.
  // The user went back to an edit, which may be one that was resumed.
  is_reopened_edit: Bool = false,
}

fn Work.new(first_text: Str, take stamps: Stamps) -> Work {
  Work { text: first_text, first_text, stamps, draft: new_draft_path() }
}

fn cannot_start(message: Str) -> Stop { Stop { exit_code: 2, message } }

fn not_saved(message: Str) -> Stop { Stop { exit_code: 1, message } }

fn parse_list(path: Path, contents: [u8]) -> MergeFile {
  merge_file.parse(contents) catch e {
    fail cannot_start("{path.display()}:{e.line_number}: {e.message}")
  }
}

fn select(texts: [cli.AnyText], list: MergeList) -> Selection {
  claim if succeeds {
    result.texts == texts.map(text => system.raw_name_bytes(text.text()))
  }

  if texts.any(text => text.text().is_empty()) { fail cannot_start("--only can't be empty") }

  only = Selection { texts: texts.map(text => system.raw_name_bytes(text.text())) }
  if not texts.is_empty() and not list.merges.any(merge => only.shows(merge)) {
    fail cannot_start("no merge matches --only")
  }

  only
}

fn read_sample(files: [cli.File]) -> Sample {
  var words = Sample {}
  for file in files {
    words.add(io.read(file.path()) catch e { fail cannot_start(e.unquoted()) })
  }

  words
}

fn editor_failure(status: exec.ExitStatus) -> Text {
  match status {
    :exited(code) => "the editor failed with exit code {code}"
    :killed(signal) => "the editor was killed by signal {signal}"
    else => "the editor couldn't be run ({status})"
  }
}

fn open_editor(text: Str, stamps: Stamps) -> Text {
  edited = user.any_editor(text, io.temp_folder(), ".txt") catch e {
    fail not_saved("couldn't pass the text to or from the editor: {e.unquoted()}")
  }

  match edited {
    :saved(saved) => saved
    :no_editor => fail cannot_start("set VISUAL or EDITOR to your editor's command, such as nano")
    :failed(status) => fail not_saved("{editor_failure(status)}, so nothing was written")
    :draft_left(left, status) => {
      stop = not_saved("{editor_failure(status)}, so nothing was written")
      fail with_left_file(stop, left, stamps)
    }
  }
}

// Makes a draft of the file that a failing editor left, unless its text cancels.
fn with_left_file(stop: Stop, left: Path, stamps: Stamps) -> Stop {
  text = read_draft(left) catch e { return with_unstamped_file(stop, left, e) }
  if verdict.cancels(text) {
    remove_draft(left)
    return stop
  }

  save_draft(left, text, stamps) catch e {
    if stamps.added(text) != text { return with_unstamped_file(stop, left, e) }
  }

  Stop { ..stop, draft: left }
}

// The file may be the only copy of the user's work, but --resume could refuse it or mistake it.
fn with_unstamped_file(stop: Stop, left: Path, e: io.Error) -> Stop {
  problem = "The editor left {left.display()}, but it couldn't be made into a draft: {e.unquoted()}"
  Stop { ..stop, message: "{stop.message}. {problem}" }
}

fn edit_until_accepted(view: View, edit work: Work) -> Outcome {
  claim if succeeds {
    every merge in result.survivors.merges { view.list.merges.has(merge) }
  }

  claim if succeeds {
    last user.any_editor returned :saved(saved)
      and saved == work.text
      and not is_canceling(saved)
      and is_outcome_of(saved, view.list.merges, view.only, result)
      and if is_listing_of(saved.line_list(), view.list.merges, view.only) {
        result.survivors.merges == view.list.merges
      }
  }

  claim if succeeds { has_causes(view.list.merges, result.fates) }

  // It never ends without having given the editor the text of its last refusal.
  claim not (last verdict.judge returned :refused(marked, _) and not open_editor(marked) called)

  loop {
    invariant not (last verdict.judge returned :refused(marked, _) and marked != work.text)
    invariant if user.any_editor called {
      last user.any_editor returned :saved(saved)
        and is_refusal_of(saved, view.list.merges, view.only, work.text)
    } else {
      work.text == (old work).text
    }

    opened = copy work.text
    work.keep(open_editor(opened, work.stamps))
    match verdict.judge(work.text, view.list, view.only) {
      :accepted(outcome) => return outcome
      :canceled => fail not_saved("the text is empty, so nothing was written")
      :refused(marked, _) => work.keep(marked)
    }

    // Without this, an editor that returns at once would be opened forever.
    if work.text == opened {
      fail not_saved("the text is still refused, so nothing was written")
    }
  }
}

fn page(text: Str) {
  claim if succeeds { user.any_pager returned _ }

  user.any_pager(add => add(text)) catch e {
    fail not_saved("the report couldn't be shown ({e}), so nothing was written")
  }
}

fn show_report(view: View, outcome: Outcome) {
  proved require has_causes(view.list.merges, outcome.fates)
  claim if succeeds { user.any_pager returned _ }

  page(view.report_on(outcome))
}

fn edit_until_confirmed(view: View, target: Target, may_ask: Bool, edit work: Work) -> Outcome {
  // `save_draft` leaves a text that cancels as it is, and is given nothing else in its place.
  claim before save_draft(_, text, _) {
    if last user.any_editor returned :saved(saved) {
      text == saved or not is_canceling(saved)
    } else {
      last read_draft returned left and text == left
    }
  }

  loop {
    invariant if user.any_editor called {
      last user.any_editor returned :saved(saved)
        and is_reopening(saved, view.list, view.only, work.text)
    } else {
      work.text == (old work).text
    }

    outcome = edit_until_accepted(view, edit work)
    show_report(view, outcome)
    is_edit = outcome.survivors.merges != view.list.merges
    if not (may_ask and (is_edit or target.holds_other)) { return outcome }

    match question.ask(outcome.survivors.merges.size, target.path, target.holds_other) {
      :yes => return outcome
      :edit_again => {
        work.go_back(view)
        work.is_reopened_edit = is_edit
      }
      :no => fail Stop {
        ..not_saved("you didn't say yes, so nothing was written"),
        is_declined: true,
      }
    }
  }
}

// The file that the new list goes to.
data Target {
  path: Path,
  seen: Snapshot,     // What it held when the run began.
  holds_other: Bool,  // Whether that was something other than the list that was read.
}

// `seen_out` is what --out held, or none if the list goes back to its own file.
fn Target.new(path: Path, take seen_out: Snapshot?, contents: [u8]) -> Target {
  seen = seen_out else Snapshot { bytes: contents }
  holds_other = seen.bytes is some(held) and held != contents
  Target { path, seen, holds_other }
}

// An edit can take an hour, so this won't replace what somebody else has written meanwhile.
fn save_list(target: Target, file: MergeFile) {
  target.seen.replace_if_unchanged(target.path, file.bytes(), mode: 0o666) catch e {
    fail not_saved("couldn't write the new list: {e.unquoted()}")
  }
}

// A run that's killed can't say where its draft is, so the name has to be easy to find.
fn new_draft_path() -> Path {
  "{io.temp_folder()}/merge-review-{codec.hex(Random.bytes(8))}.txt"
}

// An editor may have written it, so its bytes are taken as those of a saved text are.
fn read_draft(draft: Path) -> Text { io.read(draft).utf8_lossy() }

fn save_draft(draft: Path, text: Str, stamps: Stamps) {
  // A text that cancels never becomes one that deletes a merge, even for an instant.
  claim before io.save_private(_, written) {
    if is_canceling(text) { written == text.bytes }
  }

  claim never uses files except [io.save_private]

  io.save_private(draft, if verdict.cancels(text) { text } else { stamps.added(text) })
}

fn resumed_text(draft: Path, view: View, stamps: Stamps) -> Text {
  text = read_draft(draft) catch e { fail cannot_start(e.unquoted()) }
  if stamps.mismatch(text) is some(mismatch) {
    fail cannot_start("{draft.display()} {explained(mismatch)}")
  }

  // A draft of the whole list may have edits to the merges that --only would leave where they were.
  is_unmarked = stamp.selections_in(text).is_empty() and not view.only.texts.is_empty()
  if is_unmarked and listing.has_hidden_line(text, view.list.merges, view.only) {
    fail cannot_start(
      "{draft.display()} has merges that don't match --only. If it's a draft of the whole list, "
        + "resume it without --only"
    )
  }

  text
}

fn explained(mismatch: stamp.Mismatch) -> Text {
  advice = "so it needs the same --only as it was made with"
  match mismatch {
    :other_list => "is for another list, or the list has changed since. To use it anyway, and "
      + "delete every merge that it doesn't have, take out its line \"{stamp.opening}…\""
    :other_texts(named) => "says that it only shows the merges with {named}, {advice}"
    :other_count(count) => "says that it covers {count} of the list's merges, {advice}"
    :whole_list => "says that it's for the whole list, so it can only be resumed without --only"
  }
}

// A draft that can't be removed does no harm.
fn remove_draft(draft: Path) {
  io.remove(draft, durable: false) catch _ {}
}

// The review goes on without a draft, since the list itself may still be saved.
fn Work.keep(edit self, take text: Text) {
  @text = text
  @draft_error = none
  save_draft(@draft, @text, @stamps) catch e { @draft_error = e }
}

fn Work.go_back(edit self, view: View) {
  claim last reopening.with_deleted_merges(from, original, shown, _) returned text
    and from == (old self).text
    and shown == view.only
    and original == view.list.merges
    and text == @text

  @keep(reopening.with_deleted_merges(@text, view.list.merges, view.only, view.tried))
}

fn with_draft(stop: Stop, work: Work) -> Stop {
  e = work.draft_error else return Stop { ..stop, draft: work.draft }
  Stop { ..stop, message: "{stop.message}. Your text couldn't be kept: {e.unquoted()}" }
}

fn edit_and_save(file: MergeFile, view: View, target: Target, may_ask: Bool, take work: Work) {
  proved require view.list.merges == file.list.merges

  {
    outcome = edit_until_confirmed(view, target, may_ask, edit work)
    save_list(target, file.with_list(outcome.survivors))
    remove_draft(work.draft)
    count = outcome.survivors.merges.size.with_noun("merge", "merges")
    io.print_error("Wrote {count} to {target.path.display()}.")
  } catch stop {
    is_work = stop.is_declined or work.is_reopened_edit or work.text != work.first_text
    has_unsaved_work = is_work and not verdict.cancels(work.text)
    if not has_unsaved_work { remove_draft(work.draft) }
    fail if has_unsaved_work and stop.draft is none { with_draft(stop, work) } else { stop }
  }
}

fn check_target(target: Path) {
  found = io.stat(target) catch e { fail cannot_start(e.unquoted()) }
  if found is some(stat) and stat.kind != :file {
    fail cannot_start("{target.display()} isn't a regular file, so the new list can't go there")
  }
}

fn print_text(text: Str) {
  io.with_stdout(add => add(text)) catch e { fail not_saved("the output is incomplete: {e}") }
}

// `source` is the file that the text came from.
fn print_report(view: View, text: Str, source: Path) {
  match verdict.judge(text, view.list, view.only) {
    :accepted(outcome) => print_text(view.report_on(outcome))
    :canceled => fail not_saved("{source.display()} is empty, so there's no report")
    :refused(_, first) => fail not_saved(
      "{source.display()}:{first.line + 1}: the line is refused because {first.reason}"
    )
  }
}

fn run(options: Options) {
  may_write = not (options.print or options.report)
  target_path = (options.out else options.list).path()
  if may_write { check_target(target_path) }

  // --out may name the list itself. If this came after the list was read, a change between the two
  // would be overwritten.
  seen_out: Snapshot? = if options.out is not none and may_write {
    file_changes.snapshot(target_path) catch e { fail cannot_start(e.unquoted()) }
  } else {
    none
  }

  path = options.list.path()
  contents = io.read(path) catch e { fail cannot_start(e.unquoted()) }
  file = parse_list(path, contents)
  only = select(options.only, file.list)
  words = read_sample(options.samples)
  tried: Trial? = if options.samples.is_empty() { none } else { trial.run(words, file.list.merges) }
  view = View { list: file.list, only, tried }
  stamps = stamp.of(contents, file.list.merges, only)
  text = if options.resume is some(draft) {
    resumed_text(draft.path(), view, stamps)
  } else {
    // The sample's comments make no difference to a report.
    listing.render(
      stamps.heading(),
      file.list.merges,
      only,
      if options.report { none } else { tried },
    )
  }

  may_ask = not options.yes and question.can_ask()
  if options.print {
    print_text(text)
  } else if options.report {
    print_report(view, text, (options.resume else options.list).path())
  } else {
    target = Target(target_path, seen_out, contents)
    edit_and_save(file, view, target, may_ask, Work(text, stamps))
  }
}

fn main() -> u8 {
  options = cli.read<Options>("merge-review") catch e { return cli.report(e) }
  run(options) catch stop {
    io.print_error("merge-review: {stop.message}")
    if stop.draft is some(draft) {
      io.print_error("Your text was kept. To go on with it, add --resume {draft.display()}")
    }

    return stop.exit_code
  }

  0
}
