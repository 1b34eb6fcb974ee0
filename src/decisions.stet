// The client's decisions about their tests.
import server/backend { Tx, User }
import ../share/texts { Remark }
import ./access
import ./bench_proofs
import ./state { State }
import ./work { refused }

// A test never changes while it's pending, so its position says all that the client decided on.
export mutation give_up(
  user: User,
  edit db: State,
  edit tx: Tx,
  id: Text,
  test: Size,
  reason: Remark = "",
) {
  var found = access.case_for_client(db, user, tx, id)
  spec was = found.case.bench
  found.case.bench.give_up(test) catch refusal { fail refused(found, refusal) }
  proof bench_proofs.giving_up_keeps_rules(was, test, found.case.bench)
  found.save(edit db, tx, :gave_up(test), note: reason)
}
