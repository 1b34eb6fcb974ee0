// Works out from a case's log where a test was run, since its own place follows every correction.
import ../../share/wording { place_in_full }
import ../../src/cases { CaseFile }

// Gives "“Keyway” (140 to 180 mm), which is now “Thread” (380 to 400 mm)". It's none unless the
// test has been run, at a place that's different now.
pub fn then_and_now(file: CaseFile, test: Size) -> Text? {
  present = try file.bench.tests[test].place
  ran = try file.log.find_where(line => line.event is :ran(run) and run.test == test)

  // No two of a case's places are ever equal, so another's correction can't be taken for this
  // one's.
  var then = copy present
  for line in file.log[ran..].reversed() {
    if line.event is :corrected(_, was, now) and now == then { then = was }
  }

  if then == present { return none }
  "{place_in_full(then)}, which is now {place_in_full(present)}"
}
