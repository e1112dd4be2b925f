// Learns how long a chore takes on one machine, from what its agent reports.
import json { Json }
import ./day { Length }

pub type Seconds = Int where 0 <= it <= 366 * 86_400

pub data Report is Json { started_at: Moment, seconds: Seconds }

fn Report.minutes(self) -> Int { max(@seconds.ceil_div(60), 1) }

const kept_reports = 7
const enough_to_shrink = 3
const enough_to_skip_one = 5

// Keeps the latest few, oldest first. A run is known by its start, so a report that's sent again
// replaces the first.
pub fn record(edit reports: List<Report>, report: Report) {
  reports.retain(kept => kept.started_at != report.started_at)
  reports.push(report)
  reports.sort_by(kept => kept.started_at)
  if reports.size > kept_reports { reports.remove(0) }
}

// The minutes to plan for, in hours that are `open_for` minutes long. Until there are enough
// reports to pass over the longest, a run that alone outlasts the hours is taken to have hung.
// Believing it would stop the chore, which then couldn't learn better.
pub fn planned_minutes(reports: [Report], estimate: Int, open_for: Length) -> Int {
  spec overlong = reports.count(report => report.seconds > open_for * 60)
  spec hung = if reports.size < 5 and overlong == 1 { 1 } else { 0 }

  claim if overlong <= 1 { result <= max(open_for, estimate) }

  // No run but the hung one goes uncovered, and that one doesn't help to go below the estimate.
  claim if reports.size - hung < 3 { result >= estimate }
  claim reports.count(report => report.seconds > result * 60)
    <= if reports.size < 5 { hung } else { 1 }
  claim (reports.size - hung < 3 and result == estimate)
    or any report in reports { result == max(report.seconds.ceil_div(60), 1) }

  has_hung_run =
    reports.size < enough_to_skip_one and reports.count(report => report.minutes() > open_for) == 1
  if not has_hung_run { return expected_minutes(reports, estimate) }

  expected_minutes(reports.filter(report => report.minutes() <= open_for), estimate)
}

// The length of the longest of these runs, with two exceptions. It takes a few
// reports to go below the estimate, since a first run may have failed at once. And once there are
// several, the very longest is passed over, so that one bad night doesn't move anything.
fn expected_minutes(reports: [Report], estimate: Int) -> Int {
  // The plan's rule shares this function, so here is the harm: planning for too short a run.
  claim if reports.size < 3 { result >= estimate }
  claim reports.count(report => report.seconds > result * 60)
    <= if reports.size < 5 { 0 } else { 1 }

  // Nor is the length made up.
  claim (reports.size < 3 and result == estimate)
    or any report in reports { result == max(report.seconds.ceil_div(60), 1) }

  var lengths = reports.map(report => report.minutes())
  if reports.size < enough_to_shrink { lengths.push(estimate) }
  lengths.sort()
  lengths[lengths.size - if reports.size >= enough_to_skip_one { 2 } else { 1 }]
}
