// What the server promises whoever calls it, which `State.rules` can't say since it sees no request
// or reply. Nothing calls these functions. Each plays a scene with the real exports, and is proved
// to return true for any stored data and any arguments.
import calls { Seen }
import server/backend { Staff, Tx, User }
import ../share/bench { Run, Step }
import ../share/pieces { Cut }
import ../share/texts { Remark }
import ./cases { CaseFile }
import ./state { State }
import ./work

// An analyst can record a test on just the pieces that her screen calls safe for it.
pub fn runs_just_what_is_safe(
  staff: Staff,
  edit db: State,
  edit tx: Tx,
  id: Text,
  run: Run,
  finding: Remark,
) -> Bool fails nothing {
  claim result

  shown = open_screen(staff, db, tx, id) else return true
  is_safe = shown.bench.safe_pieces(run.test).has(run.piece)
  seen = Seen.of(shown.bench.revision())
  work.run(staff, edit db, edit tx, id, seen, run, finding) catch _ { return not is_safe }
  is_safe
}

// She can record just the cuts that its preview calls safe.
pub fn cuts_just_what_is_safe(
  staff: Staff,
  edit db: State,
  edit tx: Tx,
  id: Text,
  cut: Cut,
  note: Remark,
) -> Bool fails nothing {
  claim result

  shown = open_screen(staff, db, tx, id) else return true
  is_safe = shown.bench.refusal(:cut(cut)) is none
  seen = Seen.of(shown.bench.revision())
  work.cut(staff, edit db, edit tx, id, seen, cut, note) catch _ { return not is_safe }
  is_safe
}

// No step is recorded from a screen that shows any other revision than the saved one.
pub fn refuses_a_stale_screen(
  staff: Staff,
  edit db: State,
  edit tx: Tx,
  id: Text,
  seen: Seen<Int>,
  step: Step,
  note: Remark,
) -> Bool fails nothing {
  claim result

  shown = open_screen(staff, db, tx, id) else return true
  match step {
    :cut(cut) => work.cut(staff, edit db, edit tx, id, seen, cut, note) catch _ { return true }
    :run(run) => work.run(staff, edit db, edit tx, id, seen, run, note) catch _ { return true }
  }

  seen.value == shown.bench.revision()
}

// What an analyst is shown of an open case, or none if she's its client.
fn open_screen(staff: Staff, db: State, tx: Tx, id: Text) -> CaseFile? {
  user = User.of_staff(staff)
  shown = cases.file(user, db, id) catch _ { return none }
  if user.id == tx.user_id and shown.side is :lab and shown.conclusion is none {
    shown
  } else {
    none
  }
}
