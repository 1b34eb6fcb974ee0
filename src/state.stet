// What the server saves, and the rules that it follows. Rows are held in memory, and each change is
// synced to a log on disk before the reply is sent.
import server/backend_uploads { SavedFile }
import server/members
import server/private_rows { Private }
import server/saved_state
import server/store
import ../share/bench { Bench }
import ../share/events { Event }
import ../share/evidence { Evidence }
import ../share/pieces { Saw }
import ../share/texts { Remark, Title }
import ./bench_rules
import ./roles { Role }
import ./state_rules { all_benches }

// A form shows the message that follows each `where`.
pub type UserName = Text
  where not it.is_blank() and it.char_count() <= 100, "Enter a name of up to 100 characters."

// The investigation of one broken shaft.
pub data Case {
  details: Details,
  opened_at: Moment,
  bench: Bench,
  requests: List<Request> = [],
  conclusion: Remark? = none,  // The case is closed while it has one.
}

// The lab's unanswered request that the client give up a pending test.
pub data Request { key test: Size, reason: Remark }

pub fn Case.drop_request(edit self, test: Size) {
  @requests.retain(request => request.test != test)
}

// What the lab can edit. `saw` is its usual one for this case, which each cut can override.
pub data Details { title: Title, background: Remark = "", saw: Saw }

// A line in a case's log. `note` is what its author wrote, such as a finding or a reason.
pub data Entry {
  at: Moment,
  author_id: Text,
  event: Event,
  note: Remark,
  photo: SavedFile? = none,

  // For a cut, what the usual saw of that moment would have destroyed, and this one didn't.
  spared: List<Evidence> = [],
}

pub data CaseIndexes { client: store.Index<Text> }

pub CaseIndexes is store.Indexes<Text, Private<Case>> {
  fn add_keys(edit self, _id: Text, stored: Private<Case>) { @client.add(stored.owner) }
}

pub type State {
  // By user id. Show these to others, and not email addresses.
  pub names: store.Table<Text, UserName> = store.Table(),

  // By id. A case's owner is its client.
  pub cases: store.Table<Text, Private<Case>, store.InMemory, CaseIndexes> = store.Table(),

  // By case and line number. An entry's owner is its case's client.
  pub log: store.Table<(Text, Int), Private<Entry>> = store.Table(),
}

pub State is store.Tables

pub const database = saved_state.Database<State>.new()

// Users sign in with an email address that they've shown is theirs. Their session is in a cookie.
pub const store_options: saved_state.Options = saved_state.Options {
  members: members.Options {
    token_transport: :cookie,
    names: :confirmed_emails,
    // So that an admin who leaves can be removed by another. Any admin can then demote or disable
    // the rest.
    top_role: Role.admin.rank(),
  },
}

pub State is saved_state.Stored {
  keeps_members = true
  keeps_jobs = true
  keeps_files = true
  staff_role = Role.analyst.rank()  // The lowest rank for an export that takes `Staff`.

  // This runs after every change, whichever mutation, job or sign-up made it. If a rule is broken,
  // nothing is saved. state.tests breaks each rule on purpose.
  fn rules(before: State, after: State, edit tx: saved_state.Tx) {
    // A new table won't compile until it's listed here.
    State { names, cases: _, log: _ } = after

    only_own_name = names.all_changes(before.names, (member_id, _, _) => member_id == tx.user_id)
    tx.guard_rule(
      "only staff can set someone else's name",
      only_own_name or tx.role >= Role.analyst.rank(),
    )

    kept_clients =
      tx.keeps_rule("a case's client never changes", state_rules.keeps_clients(before, after))
    proved require kept_clients

    kept_untouched = tx.keeps_rule(
      "only the lab opens or deletes a case, and only one with no tests or cuts",
      state_rules.comes_and_goes_untouched(before, after, tx),
    )
    proved require kept_untouched

    kept_last_pieces = tx.keeps_rule(
      "a pending test keeps a suitable piece",
      all_benches(before, after, (_, was, now) => bench_rules.keeps_last_pieces(was, now)),
    )
    proved require kept_last_pieces

    kept_giving_up = tx.keeps_rule(
      "only the client can give up a test",
      state_rules.only_client_gives_up(before, after, tx),
    )
    proved require kept_giving_up

    kept_lab_work = tx.keeps_rule(
      "only the lab marks and corrects places, lists tests, runs them and cuts",
      state_rules.only_lab_works(before, after, tx),
    )
    proved require kept_lab_work

    kept_tests = tx.keeps_rule(
      "a listed test is never changed or removed",
      all_benches(before, after, (_, was, now) => bench_rules.keeps_tests(was, now)),
    )
    proved require kept_tests

    kept_places = tx.keeps_rule(
      "a place lies on the shaft, has its own name, and is never removed",
      all_benches(before, after, (_, was, now) => bench_rules.keeps_places(was, now)),
    )
    proved require kept_places

    kept_runs = tx.keeps_rule(
      "a test uses a suitable piece, and marks its damage",
      all_benches(before, after, (_, was, now) => bench_rules.runs_on_suitable_pieces(was, now)),
    )
    proved require kept_runs

    kept_losses = tx.keeps_rule(
      "lost evidence is inherited, and never comes back",
      all_benches(before, after, (_, was, now) => bench_rules.keeps_losses(was, now)),
    )
    proved require kept_losses

    kept_lengths = tx.keeps_rule(
      "cut pieces and the waste add up to their parent",
      all_benches(before, after, (_, was, now) => bench_rules.keeps_lengths(was, now)),
    )
    proved require kept_lengths

    kept_settled = tx.keeps_rule(
      "a closed case has no pending test",
      state_rules.closes_settled_cases(before, after),
    )
    proved require kept_settled

    kept_logging =
      tx.keeps_rule("each change to a case is logged", state_rules.logs_changes(before, after))
    proved require kept_logging

    kept_log =
      tx.keeps_rule("a case's log is never rewritten", state_rules.keeps_log(before, after))
    proved require kept_log

    kept_authors = tx.keeps_rule(
      "people only log their own part, in their own name",
      state_rules.logs_genuine_lines(before, after, tx),
    )
    proved require kept_authors

    kept_revision = tx.keeps_rule(
      "a bench's revision goes up with every change",
      all_benches(before, after, (_, was, now) => now.revision() > was.revision()),
    )
    proved require kept_revision

    kept_fracture = tx.keeps_rule(
      "only the nearer of two cut pieces keeps the fracture face",
      all_benches(before, after, (_, was, now) => bench_rules.keeps_fracture_near(was, now)),
    )
    proved require kept_fracture

    kept_closed = tx.keeps_rule(
      "a closed case takes no changes until it's reopened",
      state_rules.leaves_closed_cases(before, after),
    )
    proved require kept_closed

    kept_descriptions = tx.keeps_rule(
      "a new line comes last in its log, and describes its change",
      state_rules.logs_true_lines(before, after),
    )
    proved require kept_descriptions

    kept_findings = tx.keeps_rule(
      "a case is only closed once each test that was run has a finding",
      state_rules.closes_with_findings(before, after),
    )
    proved require kept_findings
  }
}
