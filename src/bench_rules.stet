// What any change to a bench has to keep true, for `State.rules`. These are written from NOTES.md,
// and call nothing in share/, so that one slip can't be in both a step and the rule that checks it.
// The exception is `name_key`, which defines when two names are alike.
import ../share/bench { Bench, Test }
import ../share/evidence { Evidence }
import ../share/pieces { Piece }
import ../share/places { name_key, Place }

pub fn is_untouched(bench: Bench) -> Bool {
  bench.tests.is_empty() and bench.pieces.size == 1 and bench.pieces[0].split is none
}

// A proof can assume nothing about stored rows, so this excuses a test that already had no piece.
// There never is one, since a new test isn't excused, and nor is one whose place has just moved.
pub fn keeps_last_pieces(was: Bench, now: Bench) -> Bool {
  all_at(now.tests, (position, test) => {
    test.status is not :pending
      or now.pieces.any(piece => would_do(piece, test))
      or (was.tests.get(position) is some(listed)
        and not was.pieces.any(piece => would_do(piece, listed)))
  })
}

// A test starts out pending, and anywhere or at a marked place. Its status can change once,
// and its place only as the case's own is corrected.
pub fn keeps_tests(was: Bench, now: Bench) -> Bool {
  now.tests.size >= was.tests.size and all_at(now.tests, (position, test) => {
    listed = was.tests.get(position) else {
      return test.status is :pending
        and if test.place is some(place) { was.places.has(place) } else { true }
    }

    test.name == listed.name
      and test.question == listed.question
      and test.length == listed.length
      and test.needs == listed.needs
      and test.destroys == listed.destroys
      and test.place == listed.place.map(place => as_corrected(was, now, place))
      and (listed.status is :pending or test.status == listed.status)
  })
}

fn as_corrected(was: Bench, now: Bench, place: Place) -> Place {
  position = first_changed(was, now) else return place
  if was.places.get(position) == place { now.places[position] } else { place }
}

// One place at a time is added or corrected, and none is removed. It then lies within the shaft as
// it arrived, and has a name of its own.
pub fn keeps_places(was: Bench, now: Bench) -> Bool {
  changed = first_changed(was, now) else return now.places.size == was.places.size
  new = now.places[changed]
  key = name_key(new.name)
  now.places.size == max(was.places.size, changed + 1)
    and now.pieces.first() is some(shaft)
    and new.from < new.to <= shaft.length
    and all_at(was.places, (position, other) => {
      position == changed or (now.places[position] == other and name_key(other.name) != key)
    })
}

// The first place that's new or different.
fn first_changed(was: Bench, now: Bench) -> Size? {
  for position, place in now.places {
    if was.places.get(position) != place { return position }
  }

  none
}

pub fn gives_nothing_up(was: Bench, now: Bench) -> Bool {
  all_at(now.tests, (position, test) => {
    test.status is not :given_up or was.tests.get(position)?.status == :given_up
  })
}

// Whether nothing has happened, apart from tests being given up.
pub fn does_no_lab_work(was: Bench, now: Bench) -> Bool {
  now.pieces == was.pieces and now.places == was.places and all_at(now.tests, (position, test) => {
    was.tests.get(position) is some(listed)
      and (test.status == listed.status or test.status is :given_up)
  })
}

pub fn runs_on_suitable_pieces(was: Bench, now: Bench) -> Bool {
  all_at(now.tests, (position, test) => {
    :done(piece) = test.status else return true
    was.tests.get(position)?.status == test.status
      or (was.pieces.get(piece) is some(before)
        and now.pieces.get(piece) is some(after)
        and would_do(before, test)
        and includes(after.lost, test.destroys))
  })
}

// An old piece keeps what it had lost, and a new one has lost all that its parent has.
pub fn keeps_losses(was: Bench, now: Bench) -> Bool {
  all_at(now.pieces, (position, piece) => {
    if was.pieces.get(position) is some(before) { return includes(piece.lost, before.lost) }
    piece.parent is some(parent)
      and now.pieces.get(parent) is some(whole)
      and includes(piece.lost, whole.lost)
  })
}

// A piece keeps its size and its family, and a new one only comes from a cut that adds up.
pub fn keeps_lengths(was: Bench, now: Bench) -> Bool {
  now.pieces.size >= was.pieces.size and all_at(now.pieces, (position, piece) => {
    before = was.pieces.get(position) else return is_fresh_part(now, position, piece)
    piece.length == before.length
      and piece.start == before.start
      and piece.parent == before.parent
      and (piece.split == before.split
        or (before.split is none and adds_up(now, position, piece, first_new: was.pieces.size)))
  })
}

// The two parts of a piece that has just been cut lie where it did, on either side of the waste.
// The one that's further from the broken end has no fracture face.
pub fn keeps_fracture_near(was: Bench, now: Bench) -> Bool {
  all_at(now.pieces, (position, whole) => {
    split = whole.split else return true
    was.pieces.get(position)?.split is not none
      or (now.pieces.get(split.near) is some(near)
        and now.pieces.get(split.far) is some(far)
        and near.start == whole.start
        and far.start == near.start + near.length + split.waste
        and far.lost.has(:fracture))
  })
}

fn is_fresh_part(now: Bench, position: Size, piece: Piece) -> Bool {
  piece.split is none
    and piece.parent is some(parent)
    and now.pieces.get(parent)?.split is some(split)
    and (split.near == position or split.far == position)
}

fn adds_up(now: Bench, position: Size, whole: Piece, first_new: Size) -> Bool {
  whole.split is some(split)
    and first_new <= split.near < split.far
    and now.pieces.get(split.near) is some(near)
    and now.pieces.get(split.far) is some(far)
    and near.parent == position
    and far.parent == position
    and near.length + far.length + split.waste == whole.length
}

fn would_do(piece: Piece, test: Test) -> Bool {
  piece.split is none
    and test.length <= piece.length
    and test.needs.all(kind => not piece.lost.has(kind))
    and reaches_place(piece, test)
}

fn reaches_place(piece: Piece, test: Test) -> Bool {
  place = test.place else return true
  piece.start <= place.to - test.length
    and piece.start >= place.from + test.length - piece.length
    and test.length <= place.to - place.from
}

fn includes(all: [Evidence], part: [Evidence]) -> Bool { part.all(kind => all.has(kind)) }

pub fn all_at<T>(items: [T], holds: fn(Size, T) -> Bool) -> Bool {
  claim result == (every position in 0..items.size { holds(position, items[position]) })

  for position, item in items {
    if not holds(position, item) { return false }
  }

  true
}
