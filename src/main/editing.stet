// The loop that goes from the editor to the report and the question, and back.
part of main

fn edit_and_save(file: MergeFile, view: View, target: Target, may_ask: Bool, take work: Work) {
  proved require view.list.merges == file.list.merges

  // `save_draft` leaves a text that cancels as it is, and is given nothing else in its place.
  claim before save_draft(_, text, _) {
    if last user.any_editor returned :saved(saved) {
      text == saved or not is_canceling(saved)
    } else {
      last read_draft returned left and text == left
    }
  }

  {
    outcome = edit_until_confirmed(view, target, may_ask, edit work)
    save_list(target, file.with_list(outcome.survivors))
    remove_draft(work.draft)
    count = outcome.survivors.merges.size.with_noun("merge", "merges")
    io.print_error("Wrote {count} to {target.path.display()}.")
  } catch stop {
    fail work.settle_drafts(stop)
  }
}

// A stop only ever has the file that the last editor left, so no other is stamped or removed.
spec fn is_from_editor(left_file: Path?) -> Bool {
  if left_file is some(file) {
    last user.any_editor returned :draft_left(left, _) and left == file
  }
}

fn edit_until_confirmed(view: View, target: Target, may_ask: Bool, edit work: Work) -> Outcome {
  claim if fails Stop { left_file, .. } { is_from_editor(left_file) }

  loop {
    invariant if user.any_editor called {
      last user.any_editor returned :saved(saved)
        and is_reopening(saved, view.list, view.only, work.text)
    } else {
      work.text == (old work).text
    }

    outcome = edit_until_accepted(view, edit work)
    show_report(view, outcome)
    is_edit = outcome.survivors.merges != view.list.merges
    if not (may_ask and (is_edit or target.holds_other)) { return outcome }

    match question.ask(outcome.survivors.merges.size, target.path, target.holds_other) {
      :yes => return outcome
      :edit_again => {
        work.go_back(view)
        work.last_answer = :went_back(is_edit)
      }
      :no => {
        work.last_answer = :declined
        fail not_saved("you didn't say yes, so nothing was written")
      }
    }
  }
}

fn Work.go_back(edit self, view: View) {
  claim last reopening.with_deleted_merges(from, original, shown, _) returned text
    and from == (old self).text
    and shown == view.only
    and original == view.list.merges
    and text == @text

  @keep(reopening.with_deleted_merges(@text, view.list.merges, view.only, view.tried))
}

fn edit_until_accepted(view: View, edit work: Work) -> Outcome {
  claim if succeeds {
    every merge in result.survivors.merges { view.list.merges.has(merge) }
  }

  claim if succeeds {
    last user.any_editor returned :saved(saved)
      and saved == work.text
      and not is_canceling(saved)
      and is_outcome_of(saved, view.list.merges, view.only, result)
      and if is_listing_of(saved.line_list(), view.list.merges, view.only) {
        result.survivors.merges == view.list.merges
      }
  }

  claim if succeeds { has_causes(view.list.merges, result.fates) }
  claim if fails Stop { left_file, .. } { is_from_editor(left_file) }

  // It never ends without having given the editor the text of its last refusal.
  claim not (last verdict.judge returned :refused(marked, _) and not open_editor(marked) called)

  loop {
    invariant not (last verdict.judge returned :refused(marked, _) and marked != work.text)
    invariant if user.any_editor called {
      last user.any_editor returned :saved(saved)
        and is_refusal_of(saved, view.list.merges, view.only, work.text)
    } else {
      work.text == (old work).text
    }

    opened = copy work.text
    work.keep(open_editor(opened))
    match verdict.judge(work.text, view.list, view.only) {
      :accepted(outcome) => return outcome
      :canceled => fail not_saved("the text is empty, so nothing was written")
      :refused(marked, _) => work.keep(marked)
    }

    // Without this, an editor that returns at once would be opened forever.
    if work.text == opened {
      fail not_saved("the text is still refused, so nothing was written")
    }
  }
}

fn editor_failure(status: exec.ExitStatus) -> Stop {
  problem = match status {
    :exited(code) => "the editor failed with exit code {code}"
    :killed(signal) => "the editor was killed by signal {signal}"
    else => "the editor couldn't be run ({status})"
  }

  not_saved("{problem}, so nothing was written")
}

fn open_editor(text: Str) -> Text {
  edited = user.any_editor(text, io.temp_folder(), ".txt") catch e {
    fail not_saved("couldn't pass the text to or from the editor: {e.unquoted()}")
  }

  match edited {
    :saved(saved) => saved
    :no_editor => fail cannot_start("set VISUAL or EDITOR to your editor's command, such as nano")
    :failed(status) => fail editor_failure(status)
    :draft_left(left, status) => fail Stop { ..editor_failure(status), left_file: left }
  }
}

fn page(text: Str) {
  claim if succeeds { user.any_pager returned _ }

  user.any_pager(add => add(text)) catch e {
    fail not_saved("the report couldn't be shown ({e}), so nothing was written")
  }
}

fn show_report(view: View, outcome: Outcome) {
  proved require has_causes(view.list.merges, outcome.fates)
  claim if succeeds { user.any_pager returned _ }

  page(view.report_on(outcome))
}
