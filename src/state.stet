// What the server saves, and the rules that it follows. Rows are held in memory, and each change is
// synced to a log on disk before the reply is sent.
import server/backend_uploads { SavedFile }
import server/members
import server/private_rows { Private }
import server/saved_state
import server/store
import ../share/bench { Bench }
import ../share/events { Event }
import ../share/pieces { Saw }
import ../share/texts { Remark, Title }
import ./bench_rules
import ./roles { Role }

// A form shows the message that follows each `where`.
pub type UserName = Text
  where not it.is_blank() and it.char_count() <= 100, "Enter a name of up to 100 characters."

// The investigation of one broken shaft.
pub data Case {
  details: Details,
  opened_at: Moment,
  bench: Bench,
  requests: List<Request> = [],
  conclusion: Remark? = none,  // The case is closed while it has one.
}

// The lab's unanswered request that the client give up a pending test.
pub data Request { key test: Size, reason: Remark }

pub fn Case.drop_request(edit self, test: Size) {
  @requests.retain(request => request.test != test)
}

// What the lab can edit. `saw` is its usual one for this case, which each cut can override.
pub data Details { title: Title, background: Remark = "", saw: Saw }

// A line in a case's log. `note` is what its author wrote, such as a finding or a reason.
pub data Entry { at: Moment, author_id: Text, event: Event, note: Remark, photo: SavedFile? = none }

pub data CaseIndexes { client: store.Index<Text> }

pub CaseIndexes is store.Indexes<Text, Private<Case>> {
  fn add_keys(edit self, _id: Text, stored: Private<Case>) { @client.add(stored.owner) }
}

pub type State {
  // By user id. Show these to others, and not email addresses.
  pub names: store.Table<Text, UserName> = store.Table(),

  // By id. A case's owner is its client.
  pub cases: store.Table<Text, Private<Case>, store.InMemory, CaseIndexes> = store.Table(),

  // By case and line number. An entry's owner is its case's client.
  pub log: store.Table<(Text, Int), Private<Entry>> = store.Table(),
}

pub State is store.Tables

pub const database = saved_state.Database<State>.new()

// Users sign in with an email address that they've shown is theirs. Their session is in a cookie.
pub const store_options: saved_state.Options = saved_state.Options {
  members: members.Options {
    token_transport: :cookie,
    names: :confirmed_emails,
    // So that an admin who leaves can be removed by another. Any admin can then demote or disable
    // the rest, so say that in your README.
    top_role: Role.admin.rank(),
  },
}

pub State is saved_state.Stored {
  keeps_members = true
  keeps_jobs = true
  keeps_files = true
  staff_role = Role.analyst.rank()  // The lowest rank for an export that takes `Staff`.

  // This runs after every change, whichever mutation, job or sign-up made it. If a rule is broken,
  // nothing is saved. state.tests breaks each rule on purpose.
  fn rules(before: State, after: State, edit tx: saved_state.Tx) {
    // A new table won't compile until it's listed here. Give it a rule, or write `name: _`.
    State { names, cases, log } = after

    only_own_name = names.all_changes(before.names, (member_id, _, _) => member_id == tx.user_id)
    tx.guard_rule(
      "only staff can set someone else's name",
      only_own_name or tx.role >= Role.analyst.rank(),
    )

    same_client = cases.all_changes(before.cases, (_, was, now) => {
      was is none or now is none or was?.owner == now?.owner
    })

    kept_client = tx.keeps_rule("a case's client never changes", same_client)
    proved require kept_client

    comes_and_goes_untouched = cases.all_changes(before.cases, (_, was, now) => match (was, now) {
      (none, some(row)) | (some(row), none) =>
        is_lab(tx, row.owner) and bench_rules.is_untouched(inside(row).bench)
      else => true
    })

    kept_untouched = tx.keeps_rule(
      "only the lab opens or deletes a case, and only one with no tests or cuts",
      comes_and_goes_untouched,
    )
    proved require kept_untouched

    last_pieces =
      all_benches(before, after, (_, was, now) => bench_rules.keeps_last_pieces(was, now))
    kept_last_pieces = tx.keeps_rule("a pending test keeps a suitable piece", last_pieces)
    proved require kept_last_pieces

    client_gives_up = all_benches(before, after, (client_id, was, now) => {
      client_id == tx.user_id or bench_rules.gives_nothing_up(was, now)
    })

    kept_giving_up = tx.keeps_rule("only the client can give up a test", client_gives_up)
    proved require kept_giving_up

    lab_works = all_benches(before, after, (client_id, was, now) => {
      is_lab(tx, client_id) or bench_rules.does_no_lab_work(was, now)
    })

    kept_lab_work = tx.keeps_rule("only the lab lists tests, runs them and cuts", lab_works)
    proved require kept_lab_work

    same_tests = all_benches(before, after, (_, was, now) => bench_rules.keeps_tests(was, now))
    kept_tests = tx.keeps_rule("a listed test is never changed or removed", same_tests)
    proved require kept_tests

    proper_runs =
      all_benches(before, after, (_, was, now) => bench_rules.runs_on_suitable_pieces(was, now))
    kept_runs = tx.keeps_rule("a test uses a suitable piece, and marks its damage", proper_runs)
    proved require kept_runs

    losses = all_benches(before, after, (_, was, now) => bench_rules.keeps_losses(was, now))
    kept_losses = tx.keeps_rule("lost evidence is inherited, and never comes back", losses)
    proved require kept_losses

    lengths = all_benches(before, after, (_, was, now) => bench_rules.keeps_lengths(was, now))
    kept_lengths = tx.keeps_rule("cut pieces and the waste add up to their parent", lengths)
    proved require kept_lengths

    is_settled = cases.all_changes(before.cases, (_, _, now) => {
      case = inside(now else return true)
      case.conclusion is none or case.bench.tests.all(test => test.status is not :pending)
    })

    kept_settled = tx.keeps_rule("a closed case has no pending test", is_settled)
    proved require kept_settled

    is_logged = cases.all_changes(before.cases, (id, _, now) => {
      now is none or log.count_under(id) > before.log.count_under(id)
    })

    kept_logging = tx.keeps_rule("each change to a case is logged", is_logged)
    proved require kept_logging

    log_is_fixed = log.all_changes(before.log, (key, was, now) => {
      was is none or (now is none and not cases.has(key.0))
    })

    kept_log = tx.keeps_rule("a case's log is never rewritten", log_is_fixed)
    proved require kept_log

    are_genuine = log.all_changes(before.log, (key, _, now) => {
      row = now else return true
      cases.get(key.0)?.owner == row.owner and is_genuine(tx, row.owner, inside(row))
    })

    kept_authors = tx.keeps_rule("people only log their own part, in their own name", are_genuine)
    proved require kept_authors
  }
}

// Whether a change is the lab's. A client who has joined the staff is still their own case's
// client.
fn is_lab(tx: saved_state.Tx, client_id: Str) -> Bool {
  tx.role >= Role.analyst.rank() and tx.user_id != client_id
}

fn is_genuine(tx: saved_state.Tx, client_id: Str, entry: Entry) -> Bool {
  entry.author_id == tx.user_id
    and entry.at == tx.now
    and if entry.event.is_clients() { tx.user_id == client_id } else { is_lab(tx, client_id) }
}

// Tests each bench that has changed, given its client's id and how it was before and after.
fn all_benches(before: State, after: State, rule: fn(Str, Bench, Bench) -> Bool) -> Bool {
  after.cases.all_changes(before.cases, (_, old_row, new_row) => {
    (some(was), some(now)) = (old_row, new_row) else return true
    inside(was).bench == inside(now).bench or rule(was.owner, inside(was).bench, inside(now).bench)
  })
}

// The rules have to see every client's rows. main.stet claims that nothing else calls this.
fn inside<T>(stored: Private<T>) -> read T {
  from stored

  stored.read(private_rows.read_as(stored.owner)) else panic("an owner can read their own row")
}
