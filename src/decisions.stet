// Giving up a test. The lab can ask for that, and only the client can decide.
import calls { Seen }
import server/backend { Staff, Tx, User }
import ../share/places { Place }
import ../share/planner { Shortage }
import ../share/texts { Remark, Statement }
import ./access { Found }
import ./bench_proofs
import ./request_mail
import ./state { Request, State }
import ./work { refused }

// What someone had in front of them: a test, the reason that the lab gave if it had asked about it,
// and its place, which is all of it that can change while it's pending.
pub data Question { test: Size, request: Text? = none, place: Place? = none }

// What the client had in front of them when they chose to give up a test.
pub data Choice { question: Question, shortage: Shortage }

const question_changed =
  "This test's place, or the request about it, has changed since you saw it. Please look again."

export mutation ask(
  staff: Staff,
  edit db: State,
  edit tx: Tx,
  id: Text,
  test: Size,
  reason: Statement,
) {
  var found = access.case_for_lab(db, staff, tx, id)
  if question(found, test).request is not none {
    fail calls.invalid("The client has already been asked about that test.")
  }

  found.case.requests.push(Request { test, reason })
  request_mail.queue(edit tx, found.client_id, id)
  found.save(edit db, tx, :asked(test), note: reason)
}

export mutation withdraw(
  staff: Staff,
  edit db: State,
  edit tx: Tx,
  id: Text,
  seen: Seen<Question>,
) {
  var found = access.case_for_lab(db, staff, tx, id)
  end_request(edit found, seen)
  found.save(edit db, tx, :withdrew(seen.value.test))
}

export mutation keep(
  user: User,
  edit db: State,
  edit tx: Tx,
  id: Text,
  seen: Seen<Question>,
  reason: Remark = "",
) {
  var found = access.case_for_client(db, user, tx, id)
  end_request(edit found, seen)
  found.save(edit db, tx, :kept(seen.value.test), note: reason)
}

// The client needn't have been asked.
export mutation give_up(
  user: User,
  edit db: State,
  edit tx: Tx,
  id: Text,
  seen: Seen<Choice>,
  reason: Remark = "",
) {
  var found = access.case_for_client(db, user, tx, id)
  test = seen.value.question.test

  // The planner is slow, so it's only asked once the question is known to be the same.
  var now = Choice { ..seen.value, question: question(found, test) }
  seen.check_unchanged(now, message: question_changed)
  now.shortage = planner.shortage(found.case.bench, found.case.details.saw, test)
  seen.check_unchanged(
    now,
    message: "The need to give up a test has changed since you saw it. Please look again.",
  )

  found.case.drop_request(test)

  spec was = found.case.bench
  found.case.bench.give_up(test) catch refusal { fail refused(found, refusal) }
  proof bench_proofs.giving_up_keeps_rules(was, test, found.case.bench)
  found.save(edit db, tx, :gave_up(test), note: reason)
}

fn end_request(edit found: Found, seen: Seen<Question>) {
  seen.check_unchanged(question(found, seen.value.test), message: question_changed)
  if seen.value.request is none { fail calls.invalid("The lab hasn't asked about that test.") }
  found.case.drop_request(seen.value.test)
}

// Fails unless the test is pending.
fn question(found: Found, test: Size) -> Question {
  pending = found.case.bench.pending_test(test) catch refusal { fail refused(found, refusal) }
  request = found.case.requests.first_where(it => it.test == test)?.reason
  Question { test, request, place: pending.place }
}
