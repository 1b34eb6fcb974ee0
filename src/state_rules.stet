// What `State.rules` asks of each change to a case or its log. bench_rules.stet has the rules about
// pieces and tests.
import server/private_rows { Private }
import server/saved_state { Tx }
import ../share/bench { Bench }
import ./bench_rules
import ./log_rules
import ./roles { Role }
import ./state { Case, Entry, State }

pub fn keeps_clients(before: State, after: State) -> Bool {
  after.cases.all_changes(before.cases, (_, was, now) => {
    was is none or now is none or was?.owner == now?.owner
  })
}

pub fn comes_and_goes_untouched(before: State, after: State, tx: Tx) -> Bool {
  after.cases.all_changes(before.cases, (_, was, now) => match (was, now) {
    (none, some(row)) | (some(row), none) =>
      is_lab(tx, row.owner) and bench_rules.is_untouched(inside(row).bench)
    else => true
  })
}

pub fn closes_settled_cases(before: State, after: State) -> Bool {
  after.cases.all_changes(before.cases, (_, _, now) => {
    case = inside(now else return true)
    case.conclusion is none or case.bench.tests.all(test => test.status is not :pending)
  })
}

// A case that an earlier release closed may lack one, so this can't be an invariant.
pub fn closes_with_findings(before: State, after: State) -> Bool {
  after.cases.all_changes(before.cases, (id, _, now) => {
    case = inside(now else return true)
    case.conclusion is none or has_findings(case.bench, before.log.all().under(id).values())
  })
}

pub fn has_findings(bench: Bench, log: [Private<Entry>]) -> Bool {
  bench_rules.all_at(bench.tests, (position, test) => {
    test.status is not :done(_) or log.any(line => log_rules.is_finding(inside(line), position))
  })
}

// A finding changes only the log, so that's tested too.
pub fn leaves_closed_cases(before: State, after: State) -> Bool {
  only_reopens = after.cases.all_changes(before.cases, (_, was, now) => {
    case = inside(was else return true)
    case.conclusion is none
      or (now is some(row) and inside(row) == Case { ..case, conclusion: none })
  })

  only_reopens and after.log.all_changes(before.log, (key, _, now) => {
    (some(case), some(line)) = (before.cases.get(key.0), now) else return true
    inside(case).conclusion is none or inside(line).event is :reopened
  })
}

pub fn only_client_gives_up(before: State, after: State, tx: Tx) -> Bool {
  all_benches(before, after, (client_id, was, now) => {
    client_id == tx.user_id or bench_rules.gives_nothing_up(was, now)
  })
}

pub fn only_lab_works(before: State, after: State, tx: Tx) -> Bool {
  all_benches(before, after, (client_id, was, now) => {
    is_lab(tx, client_id) or bench_rules.does_no_lab_work(was, now)
  })
}

pub fn logs_changes(before: State, after: State) -> Bool {
  after.cases.all_changes(before.cases, (id, _, now) => {
    now is none or after.log.count_under(id) > before.log.count_under(id)
  })
}

// A line only goes when its case does.
pub fn keeps_log(before: State, after: State) -> Bool {
  after.log.all_changes(before.log, (key, was, now) => {
    was is none or (now is none and not after.cases.has(key.0))
  })
}

pub fn logs_genuine_lines(before: State, after: State, tx: Tx) -> Bool {
  after.log.all_changes(before.log, (key, _, now) => {
    row = now else return true
    after.cases.get(key.0)?.owner == row.owner and is_genuine(tx, row.owner, inside(row))
  })
}

pub fn logs_true_lines(before: State, after: State) -> Bool {
  after.log.all_changes(before.log, (key, _, new_row) => {
    entry = inside(new_row else return true)
    now = after.cases.get(key.0) else return false
    key.1 == before.log.count_under(key.0) and match before.cases.get(key.0) {
      none => log_rules.describes_opening(entry, inside(now))
      some(was) => log_rules.describes_change(entry, inside(was), inside(now))
    }
  })
}

// Whether a change is the lab's. A client who has joined the staff is still their own case's
// client.
fn is_lab(tx: Tx, client_id: Str) -> Bool {
  tx.role >= Role.analyst.rank() and tx.user_id != client_id
}

fn is_genuine(tx: Tx, client_id: Str, entry: Entry) -> Bool {
  entry.author_id == tx.user_id
    and entry.at == tx.now
    and if entry.event.is_clients() { tx.user_id == client_id } else { is_lab(tx, client_id) }
}

// Tests each bench that has changed, given its client's id and how it was before and after.
pub fn all_benches(before: State, after: State, rule: fn(Str, Bench, Bench) -> Bool) -> Bool {
  after.cases.all_changes(before.cases, (_, old_row, new_row) => {
    (some(was), some(now)) = (old_row, new_row) else return true
    inside(was).bench == inside(now).bench or rule(was.owner, inside(was).bench, inside(now).bench)
  })
}

// The rules have to see every client's rows. main.stet claims that nothing else calls this.
fn inside<T>(stored: Private<T>) -> read T {
  from stored

  stored.read(private_rows.read_as(stored.owner)) else panic("an owner can read their own row")
}
