// The command itself. Only this module may use files and programs, so the code that does is in its
// parts.
part main/inputs, main/editing, main/drafts, main/target

import cli
import codec
import exec
import file_changes { Snapshot }
import io
import system
import user
import ./cascade { Outcome }
import ./listing { is_listing_of }
import ./merge_file { MergeFile, is_file_of }
import ./merges { Merge, MergeList }
import ./options { Options }
import ./question
import ./reopening
import ./report { is_report_of }
import ./review { has_causes }
import ./saved_text { is_canceling }
import ./selection { Selection }
import ./stamp { Stamps }
import ./stop { Stop, cannot_start, not_saved }
import ./trial { Sample, Trial }
import ./verdict { is_outcome_of, is_refusal_of }
import ./view { View }

fn main() -> u8 {
  options = cli.read<Options>("merge-review") catch e { return cli.report(e) }
  run(options) catch stop {
    io.print_error("merge-review: {stop.message}")
    if stop.draft is some(draft) {
      io.print_error("Your text was kept. To go on with it, add --resume {draft.display()}")
    }

    return stop.exit_code
  }

  0
}

fn run(options: Options) {
  may_write = not (options.print or options.report)
  target_path = (options.out else options.list).path()
  if may_write { check_target(target_path) }

  // --out may name the list itself. If this came after the list was read, a change between the two
  // would be overwritten.
  seen_out: Snapshot? = if options.out is not none and may_write {
    file_changes.snapshot(target_path) catch e { fail cannot_start(e.unquoted()) }
  } else {
    none
  }

  path = options.list.path()
  contents = io.read(path) catch e { fail cannot_start(e.unquoted()) }
  file = parse_list(path, contents)
  only = select(options.only, file.list)
  words = read_sample(options.samples)
  tried: Trial? = if options.samples.is_empty() { none } else { trial.run(words, file.list.merges) }
  view = View { list: file.list, only, tried }
  stamps = stamp.of(contents, file.list.merges, only)
  text = if options.resume is some(draft) {
    resumed_text(draft.path(), view, stamps)
  } else {
    // The sample's comments make no difference to a report.
    listing.render(
      stamps.heading(),
      file.list.merges,
      only,
      if options.report { none } else { tried },
    )
  }

  may_ask = not options.yes and question.can_ask()
  if options.print {
    print_text(text)
  } else if options.report {
    print_report(view, text, (options.resume else options.list).path())
  } else {
    target = Target(target_path, seen_out, contents)
    edit_and_save(file, view, target, may_ask, Work(text, stamps))
  }
}

fn print_text(text: Str) {
  io.with_stdout(add => add(text)) catch e { fail not_saved("the output is incomplete: {e}") }
}

// `source` is the file that the text came from.
fn print_report(view: View, text: Str, source: Path) {
  match verdict.judge(text, view.list, view.only) {
    :accepted(outcome) => print_text(view.report_on(outcome))
    :canceled => fail not_saved("{source.display()} is empty, so there's no report")
    :refused(_, first) => fail not_saved(
      "{source.display()}:{first.line + 1}: the line is refused because {first.reason}"
    )
  }
}

// ## Claims about a whole run
// These are grouped by the rule that they prove. Stet needs them in this file, and not in a part.

// ### The list that's read, and the merges that are shown

// One list is read, from the file that the command line names.
claim before parse_list(_, contents) {
  not parse_list called and any cli.read<Options>(_, _, _, _, _) returned options {
    any io.read(path, _) returned held { path == options.list.path() and held == contents }
  }
}

// What's shown is chosen once, by the bytes that were typed after each --only.
claim before select(_, _) { not select called }
claim before verdict.judge(_, _, only) { is_asked_for(only) }
claim before listing.render(_, _, only, _) { is_asked_for(only) }

spec fn is_asked_for(only: Selection) -> Bool {
  last select(terms, _) returned chosen
    and chosen == only
    and any cli.read<Options>(_, _, _, _, _) returned options { options.only == terms }
}

// ### The editor only gets the list, a draft or the user's own text

// The editor first gets the list's text or a draft, and after that only the text that it last
// saved, with comments on the lines that are refused, or with the deleted merges brought back.
claim before user.any_editor(opened, _, _) {
  any parse_list(_, _) returned file {
    last select returned only
      and if user.any_editor called {
        last user.any_editor returned :saved(saved)
          and (is_refusal_of(saved, file.list.merges, only, opened)
            or is_reopening(saved, file.list, only, opened))
      } else {
        is_listing_of(opened.line_list(), file.list.merges, only)
          or any read_draft(_) returned draft { opened == draft }
      }
  }
}

spec fn is_reopening(saved: Str, list: MergeList, only: Selection, opened: Str) -> Bool {
  last question.ask returned :edit_again
    and last reopening.with_deleted_merges(from, original, shown, _) returned text
    and from == saved
    and shown == only
    and original == list.merges
    and text == opened
}

// ### The list that's written is the one that was edited and reported

// A list is saved only if it's the one that a report has described.
claim before save_list(_, file) {
  any show_report(_, outcome) returned _ { outcome.survivors == file.list }
}

// The bytes that are written spell what's left of the list that was read, after the edit in the
// last text that the user saved. The last thing paged was a true report of that.
claim before Snapshot.replace_if_unchanged(_, _, written) {
  any parse_list(_, contents) returned file {
    any show_report(_, outcome) returned _ {
      is_file_of(contents, file.list.merges)
        and last select returned only
        and is_file_of(written, outcome.survivors.merges)
        and (last user.any_editor returned :saved(saved)
          and is_outcome_of(saved, file.list.merges, only, outcome))
        and (last page(shown) returned _
          and last report.render(original, reported, on_sample) returned _
          and original == file.list.merges
          and reported.survivors.merges == outcome.survivors.merges
          and is_report_of(shown, file.list.merges, outcome.fates, on_sample))
    }
  }
}

// If the last text that the user saved is the list's own, the bytes that were read are written.
claim before Snapshot.replace_if_unchanged(_, _, written) {
  any parse_list(_, contents) returned file {
    last user.any_editor returned :saved(saved)
      and last select returned only
      and if is_listing_of(saved.line_list(), file.list.merges, only) { written == contents }
  }
}

// ### When there's someone to ask, it takes a yes

// What's written is the list in the last report. Unless there was no need to ask, the user has said
// yes since that report closed.
claim before Snapshot.replace_if_unchanged(_, _, written) {
  last show_report(_, outcome) returned _
    and is_file_of(written, outcome.survivors.merges)
    and (is_unattended()
      or (any parse_list(_, _) returned file { outcome.survivors.merges == file.list.merges })
      or after show_report(_, _) returned _ { last question.ask returned :yes })
}

// A file that exists is only given other bytes after a yes, if there's anyone to ask.
claim before Snapshot.replace_if_unchanged(seen, _, written) {
  seen.bytes is none
    or seen.bytes == written
    or is_unattended()
    or after show_report(_, _) returned _ { last question.ask returned :yes }
}

// The question gives the size of the list in the last report.
claim before question.ask(count, _, _) {
  last show_report(_, outcome) returned _ and count == outcome.survivors.merges.size
}

// It names the file that the list goes to, and nothing is written after a no.
claim before Snapshot.replace_if_unchanged(_, target, _) {
  every question.ask(_, named, _) returned answer { named == target and answer != :no }
}

spec fn is_unattended() -> Bool {
  (any cli.read<Options>(_, _, _, _, _) returned options { options.yes })
    or question.can_ask returned false
}

// ### Only the target is replaced, and only if nobody else has changed it

// The list goes to --out, or else back to its own file, and only if that file still holds what it
// did when the list was read, or before.
claim before Snapshot.replace_if_unchanged(seen, target, _) {
  any cli.read<Options>(_, _, _, _, _) returned options {
    not options.print
      and if options.out is some(out) {
        target == out.path() and any file_changes.snapshot(path, _) returned taken {
          path == target and taken.bytes == seen.bytes
        }
      } else {
        target == options.list.path()
          and any parse_list(_, contents) returned _ { seen.bytes == contents }
      }
  }
}

claim before file_changes.snapshot(_, _) { not io.read called }

// Reading a pipe or a terminal can wait forever, and neither can be replaced.
claim before file_changes.snapshot(target, _) { is_file_or_missing(target) }
claim before edit_and_save(target: target) { is_file_or_missing(target.path) }

spec fn is_file_or_missing(target: Path) -> Bool {
  any io.stat(path) returned found { path == target and (found is none or found?.kind == :file) }
}

// Nothing else writes a file, apart from drafts and whatever the editor and the pager do.
claim never uses files except [
  files.read,
  Snapshot.replace_if_unchanged,
  save_draft,
  remove_draft,
  user.any_editor,
  user.any_pager,
]

// ### Drafts lose no work, and delete no merge

// A run can be stopped at any time, so nothing is done with a saved text until it has been put in a
// draft, and that stays until the list has been written.
claim before verdict.judge(saved, _, _) { save_draft(text: saved) called or is_report_only() }
claim before Snapshot.replace_if_unchanged(_, _, _) { not remove_draft called }

// A run only writes or removes its own draft. It stamps the one that its editor left, or removes it
// if its text cancels.
claim before remove_draft(draft) {
  (any new_draft_path() returned own { own == draft })
    or (last user.any_editor returned :draft_left(left, _)
      and left == draft
      and last read_draft(draft) returned text
      and is_canceling(text))
}

claim before save_draft(draft, _, _) {
  (any new_draft_path() returned own { own == draft })
    or (last user.any_editor returned :draft_left(left, _) and left == draft)
}

// A text that cancels is only ever drafted as it is. `edit_and_save` and `save_draft` each claim
// half of that, and this puts every draft under their claims.
claim never uses save_draft except [edit_and_save]

// ### The sample's counts are of the right lists

// The sample is read once, before the editor opens.
claim before read_sample(_) { not read_sample called and not user.any_editor called }

// A report is about the sample exactly when there is one. Its "before" then comes from trying the
// original list, and its "after" from trying the survivors on the same words.
claim before report.render(original, outcome, on_sample) {
  (any cli.read<Options>(_, _, _, _, _) returned options {
    (on_sample is none) == options.samples.is_empty()
  })
    and if on_sample is some(found) {
      is_token_count(found.tokens_before, original)
        and is_token_count(found.tokens_after, outcome.survivors.merges)
    }
}

spec fn is_token_count(count: Int, list: [Merge]) -> Bool {
  any read_sample(_) returned words {
    any trial.run(sample, merges) returned tried {
      identical(sample, words) and merges == list and tried.token_count == count
    }
  }
}

// ### --report changes nothing

// --report opens no editor or pager, asks nothing and writes no file.
claim before user.any_editor(_, _, _) { not is_report_only() }
claim before user.any_pager(_) { not is_report_only() }
claim before question.ask(_, _, _) { not is_report_only() }
claim before Snapshot.replace_if_unchanged(_, _, _) { not is_report_only() }
claim before save_draft(_, _, _) { not is_report_only() }
claim before remove_draft(_) { not is_report_only() }

spec fn is_report_only() -> Bool {
  any cli.read<Options>(_, _, _, _, _) returned options { options.report }
}
