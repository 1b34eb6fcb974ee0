// The lab's work on a case: marking and correcting places, listing and running tests, and cutting.
import calls { Seen }
import server/backend { Staff, Tx }
import ../share/bench { NewTest, PlaceVersion, Run, Setup, Step, Test }
import ../share/evidence
import ../share/pieces { Cut, Saw }
import ../share/places { Place }
import ../share/texts { Remark }
import ../share/wording
import ./access { Found }
import ./bench_proofs
import ./state { State }

export mutation mark_place(staff: Staff, edit db: State, edit tx: Tx, id: Text, place: Place) {
  var found = access.case_for_lab(db, staff, tx, id)
  spec was = found.case.bench
  position = found.case.bench.mark(place) catch refusal { fail refused_place(found, refusal) }
  proof bench_proofs.marking_keeps_rules(was, place, found.case.bench)
  found.save(edit db, tx, :marked(position))
}

export mutation correct_place(
  staff: Staff,
  edit db: State,
  edit tx: Tx,
  id: Text,
  seen: Seen<PlaceVersion>,
  place: Place,
) {
  var found = access.case_for_lab(db, staff, tx, id)
  position = seen.value.position
  saved =
    found.case.bench.places.get(position) else fail calls.invalid("This case has no such place.")
  seen.check_unchanged(
    found.case.bench.version_of(position),
    message: "This place has been corrected since you saw it. Check it, and then save again.",
  )

  if place == saved { return }

  spec was = found.case.bench
  found.case.bench.correct(position, place) catch refusal { fail refused_place(found, refusal) }
  proof bench_proofs.correcting_keeps_rules(was, position, place, found.case.bench)
  found.save(edit db, tx, :corrected(position, saved, place))
}

fn refused_place(found: Found, refusal: bench.Refusal) -> calls.CallError {
  if refusal is :strands(_) { return refused(found, refusal) }
  field = if refusal is :name_taken(_) { "name" } else { "to" }
  calls.invalid(wording.explain(found.case.bench, refusal), field: field)
}

// `seen` is of the test's place, and is ignored if it has none.
export mutation list_test(
  staff: Staff,
  edit db: State,
  edit tx: Tx,
  id: Text,
  seen: Seen<PlaceVersion?>,
  new: NewTest,
) {
  var found = access.case_for_lab(db, staff, tx, id)
  if new.needs.is_empty() {
    fail calls.invalid("Tick at least one kind of evidence.", field: "needs")
  }

  var place: Place? = none
  if new.place is some(chosen) {
    place = found.case.bench.places.get(chosen)
      else fail calls.invalid("This case has no such place.", field: "place")
    seen.check_unchanged(
      some(found.case.bench.version_of(chosen)),
      message: "That place has been corrected since you opened this form. Check it, and then list the test again.",
    )
  }

  test = Test {
    name: new.name,
    question: new.question,
    length: new.length,
    needs: evidence.tidy(new.needs),
    destroys: evidence.tidy(new.destroys),
    place,
  }

  spec was = found.case.bench
  position = found.case.bench.list(test) catch refusal { fail refused(found, refusal) }
  proof bench_proofs.listing_keeps_rules(was, found.case.bench)
  found.save(edit db, tx, :listed(position))
}

// A step can't be undone, so the analyst has to have chosen it with everything in front of her.
export mutation cut(
  staff: Staff,
  edit db: State,
  edit tx: Tx,
  id: Text,
  seen: Seen<Setup>,
  cut: Cut,
  note: Remark = "",
) {
  tidied = Cut { ..cut, saw: Saw { ..cut.saw, destroys: evidence.tidy(cut.saw.destroys) } }
  var found = access.case_for_lab(db, staff, tx, id)
  take_step(edit found, seen, :cut(tidied))
  spared = evidence.difference(found.case.details.saw.destroys, tidied.saw.destroys)
  found.save(edit db, tx, :cut(tidied), note: note, spared: spared)
}

// The finding may be blank, since a test is best recorded before it's begun.
export mutation run(
  staff: Staff,
  edit db: State,
  edit tx: Tx,
  id: Text,
  seen: Seen<Setup>,
  run: Run,
  finding: Remark = "",
) {
  var found = access.case_for_lab(db, staff, tx, id)
  take_step(edit found, seen, :run(run))
  found.case.drop_request(run.test)
  found.save(edit db, tx, :ran(run), note: finding)
}

fn take_step(edit found: Found, seen: Seen<Setup>, step: Step) {
  saw = found.case.details.saw
  changed = if seen.value.saw == saw { "This case" } else { "The usual saw" }
  seen.check_unchanged(
    found.case.bench.setup(saw),
    message: "{changed} has changed since you saw it. Check the step, and then record it again.",
  )

  next = found.case.bench.after_safe(step) catch refusal { fail refused(found, refusal) }
  proof bench_proofs.step_keeps_rules(found.case.bench, step, next)
  found.case.bench = next
}

pub fn refused(found: Found, refusal: bench.Refusal) -> calls.CallError {
  calls.invalid(wording.explain(found.case.bench, refusal))
}
