// Exactly what each change does to a bench. The claims in bench.stet are worded with these.
import ./bench { suits, Bench, Run, Step, Test }
import ./evidence { Evidence }
import ./pieces { are_parts, Cut, Piece }
import ./places { name_key, Place }

// Whether the metal between two distances, in hundredths of a millimeter, has a test's required
// length, and has it inside the test's place if there is one.
pub spec fn has_room(test: Test, start: Int, end: Int) -> Bool {
  if test.place is some(place) {
    min(end, place.to.units) - max(start, place.from.units) >= test.length.units
  } else {
    end - start >= test.length.units
  }
}

pub spec fn is_possible(bench: Bench, step: Step) -> Bool {
  match step {
    :cut(cut) => bench.pieces.get(cut.piece) is some(whole)
      and whole.split is none
      and cut.near_length + cut.saw.waste < whole.length
    :run(run) => bench.tests.get(run.test) is some(test)
      and test.status is :pending
      and bench.pieces.get(run.piece) is some(piece)
      and suits(piece, test)
  }
}

// The brief's rule. It's worded from the bench before the step, and not from what `after` builds.
pub spec fn is_safe(bench: Bench, step: Step) -> Bool {
  is_possible(bench, step)
    and every test in 0..bench.tests.size { not would_strand(bench, step, test) }
}

// Whether a test would still be pending after a step, with no piece that suits it.
pub spec fn would_strand(bench: Bench, step: Step, position: Int) -> Bool {
  bench.tests.get(position) is some(test)
    and test.status is :pending
    and not (step is :run(run) and run.test == position)
    and every piece in 0..bench.pieces.size {
      not suits(bench.pieces[piece], test) or spoils(bench, step, piece, test)
    }
}

// Whether a step leaves nothing of a piece that's of use to a test which it suited.
spec fn spoils(bench: Bench, step: Step, piece: Int, test: Test) -> Bool {
  match step {
    :run(run) => run.piece == piece
      and bench.tests.get(run.test) is some(done)
      and any kind in test.needs { done.destroys.has(kind) }
    :cut(cut) => cut.piece == piece
      and bench.pieces.get(piece) is some(whole)
      and ((any kind in test.needs { cut.saw.destroys.has(kind) })
        or not leaves_room(whole, cut, test))
  }
}

// The far part is of no use to a test that needs the fracture face.
spec fn leaves_room(whole: Piece, cut: Cut, test: Test) -> Bool {
  (start, end) = (whole.start.units, whole.start.units + whole.length.units)
  saw_at = start + cut.near_length.units
  has_room(test, start, saw_at)
    or (not test.needs.has(:fracture) and has_room(test, saw_at + cut.saw.waste.units, end))
}

// All that a step changes, and all that it leaves alone.
pub spec fn is_outcome(was: Bench, step: Step, now: Bench) -> Bool {
  is_possible(was, step) and has_same_places(was, now) and match step {
    :cut(cut) => is_cut_outcome(was, cut, now)
    :run(run) => is_run_outcome(was, run, now)
  }
}

spec fn is_cut_outcome(was: Bench, cut: Cut, now: Bench) -> Bool {
  (whole, count) = (was.pieces[cut.piece], was.pieces.size)
  identical(now.tests, was.tests)
    and now.pieces.size == count + 2
    and are_parts(whole, cut, now.pieces[count], now.pieces[count + 1])
    and now.pieces[cut.piece].split is some(split)
    and split.near == count
    and split.far == count + 1
    and split.waste == cut.saw.waste
    and identical(now.pieces[cut.piece], Piece { ..whole, split })
    and every i in 0..count { i == cut.piece or identical(now.pieces[i], was.pieces[i]) }
}

spec fn is_run_outcome(was: Bench, run: Run, now: Bench) -> Bool {
  (piece, test) = (was.pieces[run.piece], was.tests[run.test])
  now.pieces.size == was.pieces.size
    and now.tests.size == was.tests.size
    and identical(now.tests[run.test], Test { ..test, status: :done(run.piece) })
    and identical(now.pieces[run.piece], Piece { ..piece, lost: now.pieces[run.piece].lost })
    and (every kind: Evidence {
      now.pieces[run.piece].lost.has(kind) == (piece.lost.has(kind) or test.destroys.has(kind))
    })
    and (every i in 0..was.tests.size { i == run.test or identical(now.tests[i], was.tests[i]) })
    and every i in 0..was.pieces.size { i == run.piece or identical(now.pieces[i], was.pieces[i]) }
}

pub spec fn can_be_marked(bench: Bench, place: Place) -> Bool {
  bench.pieces.first() is some(shaft)
    and place.from < place.to <= shaft.length
    and every other in bench.places { name_key(other.name) != name_key(place.name) }
}

pub spec fn has_one_more_place(was: Bench, place: Place, now: Bench) -> Bool {
  identical(now.pieces, was.pieces)
    and identical(now.tests, was.tests)
    and now.corrections == was.corrections
    and now.places.size == was.places.size + 1
    and identical(now.places[was.places.size], place)
    and every i in 0..was.places.size { identical(now.places[i], was.places[i]) }
}

pub spec fn can_be_corrected(bench: Bench, position: Size, place: Place) -> Bool {
  bench.pieces.first() is some(shaft)
    and place.from < place.to <= shaft.length
    and (every i in 0..bench.places.size {
      i == position or name_key(bench.places[i].name) != name_key(place.name)
    })
    and every test in bench.tests {
      if test.status is :pending {
        any piece in bench.pieces { suits(piece, following(test, bench.places[position], place)) }
      }
    }
}

pub spec fn is_corrected(was: Bench, position: Size, place: Place, now: Bench) -> Bool {
  identical(now.pieces, was.pieces)
    and now.corrections == was.corrections + [position]
    and position < was.places.size
    and now.places.size == was.places.size
    and now.tests.size == was.tests.size
    and identical(now.places[position], place)
    and (every i in 0..was.places.size { i == position or identical(now.places[i], was.places[i]) })
    and every i in 0..was.tests.size {
      identical(now.tests[i], following(was.tests[i], was.places[position], place))
    }
}

// A test, once a place has been corrected.
spec fn following(test: Test, was: Place, now: Place) -> Test {
  if test.place == was { Test { ..test, place: now } } else { test }
}

spec fn has_same_places(was: Bench, now: Bench) -> Bool {
  identical(now.places, was.places) and now.corrections == was.corrections
}

pub spec fn has_one_more_test(was: Bench, now: Bench) -> Bool {
  identical(now.pieces, was.pieces)
    and has_same_places(was, now)
    and now.tests.size == was.tests.size + 1
    and now.tests[was.tests.size].status is :pending
    and (any piece in now.pieces { suits(piece, now.tests[was.tests.size]) })
    and every i in 0..was.tests.size { identical(now.tests[i], was.tests[i]) }
}

pub spec fn is_given_up(was: Bench, test: Size, now: Bench) -> Bool {
  identical(now.pieces, was.pieces)
    and has_same_places(was, now)
    and now.tests.size == was.tests.size
    and was.tests.get(test)?.status == :pending
    and identical(now.tests[test], Test { ..was.tests[test], status: :given_up })
    and every i in 0..was.tests.size { i == test or identical(now.tests[i], was.tests[i]) }
}

// In hundredths of a millimeter. All that's left of a piece that was cut up is the saw's waste.
pub spec fn metal(piece: Piece) -> Int {
  if piece.split is some(split) { split.waste.units } else { piece.length.units }
}
