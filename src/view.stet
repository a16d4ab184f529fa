// The list as one run shows it.
import ./cascade { Outcome }
import ./effect
import ./merges { MergeList }
import ./report
import ./review { has_causes }
import ./selection { Selection }
import ./trial { Trial }

pub data View {
  list: read MergeList,
  only: read Selection,
  tried: read Trial?,  // The list's trial on the sample, if there is one.
}

pub fn View.report_on(self, outcome: Outcome) -> Text {
  proved require has_causes(@list.merges, outcome.fates)

  before = @tried else return report.render(@list.merges, outcome)
  after = trial.run(before.sample, outcome.survivors.merges)
  report.render(@list.merges, outcome, effect.of(before, after, outcome))
}
