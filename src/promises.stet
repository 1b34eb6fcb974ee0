// What the server promises whoever calls it, which `State.rules` can't say since it sees no request
// or reply. Nothing calls these functions. Each plays a scene with the real exports, and is proved
// to return true for any stored data and any arguments.
import calls { Seen }
import server/backend { Staff, Tx, User }
import ../share/bench { Bench, NewTest, PlaceVersion, Run, Setup, Step, Test }
import ../share/bench_spec {
  can_be_corrected, can_be_marked, has_one_more_place, has_one_more_test, is_corrected, is_given_up,
  is_outcome,
}
import ../share/evidence { Evidence }
import ../share/pieces { Cut, Saw }
import ../share/places { Place }
import ../share/planner { Shortage }
import ../share/texts { Remark }
import ./cases { CaseFile }
import ./decisions { Choice, Question }
import ./state { State }
import ./work

// An analyst can record a test on just the pieces that her screen calls safe for it, and
// what's saved is the step that she sent.
pub fn runs_just_what_is_safe(
  staff: Staff,
  edit db: State,
  edit tx: Tx,
  id: Text,
  run: Run,
  finding: Remark,
) -> ProofOnly<Bool> fails nothing {
  claim result

  shown = open_screen(staff, db, tx, id) else return proof_only(true)
  is_safe = shown.bench.safe_pieces(run.test).has(run.piece)
  seen = Seen.of(shown.bench.setup(shown.details.saw))
  work.run(staff, edit db, edit tx, id, seen, run, finding) catch _ {
    return proof_only(not is_safe)
  }

  now = saved_bench(User.of_staff(staff), db, id) else return proof_only(false)
  prove shown.bench.after_safe(:run(run)) returns next and identical(next, now)
  proof_only(is_safe and is_outcome(shown.bench, :run(run), now))
}

// The same goes for a cut, and its preview.
pub fn cuts_just_what_is_safe(
  staff: Staff,
  edit db: State,
  edit tx: Tx,
  id: Text,
  cut: Cut,
  note: Remark,
) -> ProofOnly<Bool> fails nothing {
  claim result

  shown = open_screen(staff, db, tx, id) else return proof_only(true)
  is_safe = shown.bench.refusal(:cut(cut)) is none
  seen = Seen.of(shown.bench.setup(shown.details.saw))
  tidied = Cut { ..cut, saw: Saw { ..cut.saw, destroys: evidence.tidy(cut.saw.destroys) } }
  proof tidying_is_as_safe(shown.bench, cut, tidied.saw.destroys)
  work.cut(staff, edit db, edit tx, id, seen, cut, note) catch _ { return proof_only(not is_safe) }
  now = saved_bench(User.of_staff(staff), db, id) else return proof_only(false)
  prove shown.bench.after_safe(:cut(tidied)) returns next and identical(next, now)
  proof tidying_changes_nothing(shown.bench, cut, tidied.saw.destroys, now)
  proof_only(is_safe and is_outcome(shown.bench, :cut(cut), now))
}

// The server puts what a saw destroys in order before it cuts.
proof fn tidying_is_as_safe(bench: Bench, cut: Cut, destroys: List<Evidence>) {
  require every kind: Evidence { destroys.has(kind) == cut.saw.destroys.has(kind) }
  claim bench_spec.is_safe(bench, :cut(Cut { ..cut, saw: Saw { ..cut.saw, destroys } }))
    == bench_spec.is_safe(bench, :cut(cut))
}

proof fn tidying_changes_nothing(was: Bench, cut: Cut, destroys: List<Evidence>, now: Bench) {
  require every kind: Evidence { destroys.has(kind) == cut.saw.destroys.has(kind) }
  require is_outcome(was, :cut(Cut { ..cut, saw: Saw { ..cut.saw, destroys } }), now)
  claim is_outcome(was, :cut(cut), now)
}

// No step is recorded from a screen that shows any other revision or usual saw than the saved ones.
pub fn refuses_a_stale_screen(
  staff: Staff,
  edit db: State,
  edit tx: Tx,
  id: Text,
  seen: Seen<Setup>,
  step: Step,
  note: Remark,
) -> Bool fails nothing {
  claim result

  shown = open_screen(staff, db, tx, id) else return true
  match step {
    :cut(cut) => work.cut(staff, edit db, edit tx, id, seen, cut, note) catch _ { return true }
    :run(run) => work.run(staff, edit db, edit tx, id, seen, run, note) catch _ { return true }
  }

  seen.value.revision == shown.bench.revision() and seen.value.saw == shown.details.saw
}

// She can mark just the places that lie on the shaft and have a new name, and each is saved as
// sent.
pub fn marks_what_was_asked(
  staff: Staff,
  edit db: State,
  edit tx: Tx,
  id: Text,
  place: Place,
) -> ProofOnly<Bool> fails nothing {
  claim result

  shown = open_screen(staff, db, tx, id) else return proof_only(true)
  is_valid = would_mark(shown.bench, place)
  work.mark_place(staff, edit db, edit tx, id, place) catch _ { return proof_only(not is_valid) }
  now = saved_bench(User.of_staff(staff), db, id) else return proof_only(false)
  proof_only(is_valid and has_one_more_place(shown.bench, place, now))
}

// A scene can't call `can_be_marked` itself, since Unicode's tables aren't proved never to panic.
fn would_mark(bench: Bench, place: Place) -> Bool {
  claim result == can_be_marked(bench, place)

  var marked = copy bench
  _ = marked.mark(place) catch _ { return false }
  true
}

// From an up-to-date form, she can make just the corrections that leave a sound place and strand no
// test, and each is saved as sent. From any other she can make none.
pub fn corrects_what_was_asked(
  staff: Staff,
  edit db: State,
  edit tx: Tx,
  id: Text,
  seen: Seen<PlaceVersion>,
  place: Place,
) -> ProofOnly<Bool> fails nothing {
  claim result

  shown = open_screen(staff, db, tx, id) else return proof_only(true)
  position = seen.value.position
  is_untouched = shown.bench.places.get(position) == place
  is_valid = position < shown.bench.places.size
    and seen.value == shown.bench.version_of(position)
    and (is_untouched or would_correct(shown.bench, position, place))
  work.correct_place(staff, edit db, edit tx, id, seen, place) catch _ {
    return proof_only(not is_valid)
  }

  now = saved_bench(User.of_staff(staff), db, id) else return proof_only(false)
  proof_only(
    is_valid
      and if is_untouched {
        identical(now, shown.bench)
      } else {
        is_corrected(shown.bench, position, place, now)
      }
  )
}

fn would_correct(bench: Bench, position: Size, place: Place) -> Bool {
  require position < bench.places.size
  claim result == can_be_corrected(bench, position, place)

  var corrected = copy bench
  corrected.correct(position, place) catch _ { return false }
  true
}

// She can list just the tests that need some evidence and have a piece, anywhere or at one of the
// case's places as her screen shows it. A test is only protected as it was saved, so that has to be
// as she described it.
pub fn lists_what_was_asked(
  staff: Staff,
  edit db: State,
  edit tx: Tx,
  id: Text,
  seen: Seen<PlaceVersion?>,
  new: NewTest,
) -> ProofOnly<Bool> fails nothing {
  claim result

  shown = open_screen(staff, db, tx, id) else return proof_only(true)
  place: Place? = if new.place is some(chosen) { shown.bench.places.get(chosen) } else { none }
  wanted = Test { name: new.name, length: new.length, needs: new.needs, place }
  is_valid = not new.needs.is_empty()
    and (place is none) == (new.place is none)
    and (new.place is not some(chosen) or seen.value == shown.bench.version_of(chosen))
    and shown.bench.can_serve(wanted)
  work.list_test(staff, edit db, edit tx, id, seen, new) catch _ { return proof_only(not is_valid) }
  now = saved_bench(User.of_staff(staff), db, id) else return proof_only(false)
  prove has_one_more_test(shown.bench, now)
  prove is_as_described(now.tests[shown.bench.tests.size], new, place)
  prove is_valid
  proof_only(
    is_valid
      and has_one_more_test(shown.bench, now)
      and is_as_described(now.tests[shown.bench.tests.size], new, place)
  )
}

spec fn is_as_described(test: Test, new: NewTest, place: Place?) -> Bool {
  test.name == new.name
    and test.place == place
    and test.question == new.question
    and test.length == new.length
    and every kind: Evidence {
      test.needs.has(kind) == new.needs.has(kind)
        and test.destroys.has(kind) == new.destroys.has(kind)
    }
}

// From an up-to-date form, a client can give up any pending test of an open case, and no other test
// goes with it. They can't from a form that says anything else of how many tests have to go.
pub fn gives_up_what_was_asked(
  user: User,
  edit db: State,
  edit tx: Tx,
  id: Text,
  test: Size,
  told: Shortage,
  reason: Remark,
) -> ProofOnly<Bool> fails nothing {
  claim result

  shown = cases.file(user, db, id) catch _ { return proof_only(true) }
  if user.id != tx.user_id or shown.side is not :client or shown.conclusion is not none {
    return proof_only(true)
  }

  is_valid = shown.bench.pending().has(test)
    and told == planner.shortage(shown.bench, shown.details.saw, test)
  request = shown.requests.first_where(it => it.test == test)?.reason
  question = Question { test, request, place: shown.bench.tests.get(test)?.place }
  seen = Seen.of(Choice { question, shortage: told })
  decisions.give_up(user, edit db, edit tx, id, seen, reason) catch _ {
    return proof_only(not is_valid)
  }

  now = saved_bench(user, db, id) else return proof_only(false)
  proof_only(is_valid and is_given_up(shown.bench, test, now))
}

fn saved_bench(user: User, db: State, id: Text) -> Bench? {
  shown = cases.file(user, db, id) catch _ { return none }
  copy shown.bench
}

// What an analyst is shown of an open case, or none if she's its client.
fn open_screen(staff: Staff, db: State, tx: Tx, id: Text) -> CaseFile? {
  user = User.of_staff(staff)
  shown = cases.file(user, db, id) catch _ { return none }
  if user.id == tx.user_id and shown.side is :lab and shown.conclusion is none {
    shown
  } else {
    none
  }
}
