// What a line of a case's log can be about, and which lines are findings.
import ./bench { positions, Bench, Run }
import ./evidence { Evidence }
import ./lengths { Waste }
import ./pieces { Cut }
import ./places { Place }
import ./texts { Remark, Title }

pub type Event =
  | opened(lost: List<Evidence>)  // What the shaft had lost when it arrived.
  | listed(test: Size)
  | cut(Cut)
  | ran(Run)
  | found(test: Size)     // A finding that was added after the test was recorded.
  | asked(test: Size)     // The lab asked the client to give this up.
  | withdrew(test: Size)  // It took that back.
  | kept(test: Size)
  | gave_up(test: Size)
  | edited  // How earlier releases logged an edit, with no values.
  | closed
  | reopened
  | changed(List<Change>)  // An edit of the details.
  | marked(place: Size)
  | corrected(place: Size, was: Place, now: Place)

// A detail of a case, before and after an edit. The last two are its usual saw's.
pub type Change =
  | title(was: Title, now: Title)
  | background(was: Remark, now: Remark)
  | waste(was: Waste, now: Waste)
  | destroys(was: List<Evidence>, now: List<Evidence>)

pub fn Event.is_clients(self) -> Bool { self is :gave_up(_) | :kept(_) }

// The test that a line with this event and note is a finding for, if it's a finding.
pub fn Event.finding_for(self, note: Str) -> Size? {
  if note.is_blank() { return none }
  match self {
    :ran(run) => run.test
    :found(test) => test
    else => none
  }
}

// The tests that were run, and that no line of the log is a finding for.
pub fn lacking_findings<Line>(
  bench: Bench,
  log: [Line],
  finding_for: fn(Line) -> Size?,
) -> List<Size> {
  with_findings = log.filter_map(finding_for)
  positions(bench.tests, test => test.status is :done(_))
    .filter(test => not with_findings.has(test))
}
