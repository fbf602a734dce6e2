// Changes that are accepted together. The tallies between them depend on the order of the logs and
// never count, so what's needed again isn't known until the last of them has been made.
import ./report { Report }
import ./score { Tally }

pub type Batch {
  // the tally before its first change, or none while it's empty
  pub readonly before: Tally? = none,
  pub readonly reports: List<Report> = [],
}
  claim if @before is none { @reports.is_empty() }

pub fn Batch.new() -> Batch { Batch {} }

// Adds a change, with the tally that it replaced. A change of rules has no report.
pub fn Batch.add(edit self, take replaced: Tally, take report: Report?) {
  if @before is none { @before = replaced }
  if take report is some(made) { @reports.push(made) }
}

// Its reports, with only the needs that the whole batch has made.
pub fn Batch.into_reports(take self, after: Tally) -> List<Report> {
  claim (old self).is_reported_by(result, after)

  Batch { before, reports } = take self
  counted = before else return []
  var narrowed = reports
  for edit report in narrowed { report.keep_needs_between(counted, after) }
  narrowed
}

pub spec fn Batch.is_reported_by(self, narrowed: [Report], after: Tally) -> Bool {
  narrowed.size == @reports.size
    and if @before is some(before) {
      every at, report in narrowed { report.is_narrowed(@reports[at], before, after) }
    }
}
