// Where a test's specimen lies on its piece, and the cuts that free it.
import ./bench { Bench, Step, Test }
import ./lengths { Length, Mm }
import ./pieces { Cut, Saw }
import ./plan_spec { cuts_with }
import ./rooms { Room, Stretch }

// Whether a test would do more than clean a piece, most of which could have been cut off and kept.
pub fn is_wasteful(test: Test, piece_length: Mm, saw: Saw) -> Bool {
  test.destroys.any(kind => kind != :deposits) and test.length * 2 + saw.waste < piece_length
}

// Each of these is the least of a piece that has a room which fits it. The first is as far from the
// broken end as it can be, the second is as near, and the third keeps the piece's near end.

pub fn farthest(room: Room, whole: Stretch, saw: Saw) -> Stretch {
  start = room.start_before(whole.end)
  with_stubs(Stretch { start, end: room.end_from(start) }, whole, saw)
}

pub fn nearest(room: Room, whole: Stretch, saw: Saw) -> Stretch {
  end = room.end_from(whole.start)
  with_stubs(Stretch { start: end - room.length, end }, whole, saw)
}

pub fn with_face(room: Room, whole: Stretch, saw: Saw) -> Stretch {
  Stretch { ..nearest(room, whole, saw), start: whole.start }
}

// A cut has to leave something on both sides of the saw.
fn with_stubs(specimen: Stretch, whole: Stretch, saw: Saw) -> Stretch {
  Stretch {
    start: if specimen.start - whole.start > saw.waste { specimen.start } else { whole.start },
    end: if whole.end - specimen.end > saw.waste { specimen.end } else { whole.end },
  }
}

// Up to two cuts that free a specimen for a test, and the position that it then has.
pub fn cuts_for(
  bench: Bench,
  piece: Size,
  specimen: Stretch,
  test: Test,
  saw: Saw,
) -> (List<Step>, Size) {
  claim cuts_with(saw, result.0)

  whole = Stretch.of(bench.pieces[piece])
  (near, far) = (bench.pieces.size, bench.pieces.size + 1)
  if specimen == whole { return ([], piece) }

  (length, up_to_end) = (specimen.end - specimen.start, specimen.end - whole.start)
  if specimen.start == whole.start { return ([cut(piece, length, saw)], near) }

  offcut = specimen.start - whole.start - saw.waste
  if specimen.end == whole.end { return ([cut(piece, offcut, saw)], far) }

  // The order is worked out afresh after each step, so the first cut has to leave the second worth
  // making. Beginning at the far side leaves no other piece that suits the test, but it may leave
  // one so short that the test would take it whole, with the fracture face.
  if is_wasteful(test, up_to_end, saw) {
    ([cut(piece, up_to_end, saw), cut(near, offcut, saw)], far + 2)
  } else {
    ([cut(piece, offcut, saw), cut(far, length, saw)], near + 2)
  }
}

pub fn cut(piece: Size, near_length: Mm, saw: Saw) -> Step {
  :cut(Cut { piece, near_length: Length(near_length), saw })
}
