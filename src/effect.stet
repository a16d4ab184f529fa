// What an edit does to the sample, found by trying the list that would be written.
import ./cascade { Outcome }
import ./trial { Trial }

pub data Effect { tokens_before: Int, tokens_after: Int }

// `before` is the trial of the list that was edited.
pub fn of(before: Trial, outcome: Outcome) -> Effect {
  after = trial.run(before.sample, outcome.survivors.merges)
  Effect { tokens_before: before.token_count, tokens_after: after.token_count }
}
