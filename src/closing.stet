// Ending a case, with a conclusion or as a mistake.
import calls { Seen }
import server/backend { Staff, Tx, User }
import ../share/texts { Statement }
import ../share/wording
import ./access { Found }
import ./findings
import ./state { State }
import ./state_rules

// What a form goes by of a whole case, since every change adds a line to its log.
pub data LogVersion { lines: Int }

fn log_version(db: State, id: Text) -> LogVersion { LogVersion { lines: db.log.count_under(id) } }

export mutation close(
  staff: Staff,
  edit db: State,
  edit tx: Tx,
  id: Text,
  seen: Seen<LogVersion>,
  conclusion: Statement,
) {
  var found = access.case_for_lab(db, staff, tx, id)
  seen.check_unchanged(log_version(db, id))
  bench = found.case.bench
  if bench.tests.any(test => test.status is :pending) {
    names = wording.test_names(bench, bench.pending())
    fail calls.invalid("A case can't be closed while a test is pending: {names}.")
  }

  lacking = findings.lacking(bench, access.log_of(db, User.of_staff(staff), found))
  if not lacking.is_empty() { fail calls.invalid(wording.missing_findings(bench, lacking)) }
  prove state_rules.has_findings(bench, db.log.all().under(id).values())

  found.case.conclusion = conclusion
  found.save(edit db, tx, :closed, note: conclusion)
}

export mutation reopen(
  staff: Staff,
  edit db: State,
  edit tx: Tx,
  id: Text,
  seen: Seen<LogVersion>,
) {
  var found = access.closed_case_for_lab(db, staff, tx, id)
  seen.check_unchanged(log_version(db, id))
  found.case.conclusion = none
  found.save(edit db, tx, :reopened)
}

// This is for a case that was opened with the wrong client or length, neither of which can be
// edited.
export mutation delete(
  staff: Staff,
  edit db: State,
  edit tx: Tx,
  id: Text,
  seen: Seen<LogVersion>,
) {
  found = access.case_for_lab(db, staff, tx, id)
  seen.check_unchanged(log_version(db, id))
  if not found.case.bench.is_new() {
    fail calls.invalid("A case that has tests or cuts can't be deleted.")
  }

  db.cases.remove(id)
  _ = db.log.remove_range(:under(id))
}
