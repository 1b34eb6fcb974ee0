// Reworks a complete plan to keep the fracture face.
import ./allotment
import ./bans { no_bans, Bans }
import ./bench { Bench, Run, Step, Test }
import ./evidence { Evidence }
import ./lengths { Length }
import ./moves { moves_for, shortest_first }
import ./pieces { Saw }
import ./plan_spec { cuts_with, has_face_on }
import ./plans { after_all, after_planned }
import ./search { head_start, usual_effort }
import ./thrift { thrifty_steps, with_specimens }
import ./trimming { trimmed }

// Reworks a complete plan, if one of its tests destroys the face.
pub fn sparing_face(bench: Bench, saw: Saw, steps: [Step]) -> List<Step> {
  claim if cuts_with(saw, steps) { cuts_with(saw, result) }

  (at, Run { test, .. }) = face_destroyer(bench, steps) else return steps

  // Starting afresh can free metal that the earlier steps used up. But it may be their cuts that
  // first make another piece.
  for count in Set.of([0, at]) {
    kept = steps[..count]
    start = after_planned(bench, kept)
    movable = could_spare_face(start)
    if not movable.has(test) { continue }

    // It's best to leave the face's piece alone, but another test may need a specimen from it.
    for off_face in [movable, [test]] {
      bans = Bans { off_face, is_face_protected: true }
      rest = thrifty_steps(start, saw, usual_effort / 8, bans) else continue
      if face_destroyer(start, rest) is none { return kept + rest }
    }
  }

  moving_off_face(bench, saw, steps)
}

// Moves each test that would destroy the face to another piece, until one has nowhere else to go.
// allow(may-not-terminate): Each call has fewer tests pending.
fn moving_off_face(bench: Bench, saw: Saw, steps: [Step]) -> List<Step> {
  claim if cuts_with(saw, steps) { cuts_with(saw, result) }

  (at, Run { test, .. }) = face_destroyer(bench, steps) else return steps
  before = after_planned(bench, steps[..at])
  pending = before.pending()
  for move in moves_for(before, pending, test, saw, Bans { off_face: [test] }) {
    move_steps = move.steps(before, saw)
    next = after_all(before, move_steps) catch _ { continue }

    // There may be many of these searches, so each has few moves to spare.
    rest = thrifty_steps(next, saw, 2 * pending.size, no_bans) else continue
    return steps[..at] + move_steps + moving_off_face(next, saw, face_last(next, rest))
  }

  steps
}

// Puts the run that destroys the face last, unless its piece is used again. Otherwise tests that
// are alike would each be moved in turn, with a search for each.
fn face_last(bench: Bench, steps: [Step]) -> List<Step> {
  claim every step in result { steps.has(step) }

  (at, run) = face_destroyer(bench, steps) else return steps
  later = steps[at + 1..]
  if later.any(step => step.piece() == run.piece) {
    steps
  } else {
    steps[..at] + later + [:run(run)]
  }
}

// The run that destroys the face, and its position.
fn face_destroyer(bench: Bench, steps: [Step]) -> (Size, Run)? {
  var current = copy bench
  for at, step in steps {
    if step is :run(run) and current.destroys_face(run) { return (at, run) }
    current = after_planned(current, [step])
  }

  none
}

// The pending tests that would destroy the face, and that a piece without it suits.
pub fn could_spare_face(bench: Bench) -> List<Size> {
  bench.pending().filter(test => {
    bench.tests[test].destroys.has(:fracture)
      and not shortest_first(bench, test, Bans { off_face: [test] }).is_empty()
  })
}

// Lengths for the piece that keeps the face. A real break isn't flat, so a cut that's nearer to it
// than the margin may go through it.
pub const any_length: Length = 0.01
pub const face_margin: Length = 10

// Keeping the face is planned as one more test, which needs only that, and which nothing can
// follow.
fn face_keeper(length: Length) -> Test {
  Test { name: "Keeping the face", length, needs: [:fracture], destroys: Evidence.all }
}

pub fn leaves_face(bench: Bench, steps: [Step], length: Length) -> Bool {
  claim result == has_face_on(after_planned(bench, steps), length)

  after_planned(bench, steps).can_serve(face_keeper(length))
}

// Replaces a complete plan that doesn't leave the face on this length with one that does, even by
// an extra cut or a shared specimen. Within the allotment's limit this misses none, and so can't
// lose what an earlier order promised.
pub fn keeping_face(bench: Bench, saw: Saw, steps: [Step], length: Length) -> List<Step> {
  claim if cuts_with(saw, steps) { cuts_with(saw, result) }
  claim if has_face_on(after_planned(bench, steps), length) { result == steps }
  claim result == steps or has_face_on(after_planned(bench, result), length)

  if leaves_face(bench, steps, length) { return steps }
  var kept = copy bench

  // It's refused if the face has gone already, or is on less.
  keeper = kept.list(face_keeper(length)) catch _ { return steps }
  thrifty = search.depth_first(kept, saw, usual_effort / 8, no_bans, is_thrifty: true)
  found = if thrifty.is_complete() {
    thrifty.steps
  } else {
    start = head_start(kept)

    // The keeper mustn't count against the limit.
    if start.rest.pending().size > allotment.most_tests(start.rest) + 1 { return steps }
    start.steps + (allotment.steps(start.rest, saw) else return steps)
  }

  other = without_keeper(kept, saw, with_specimens(kept, saw, found, no_bans), keeper)
  if not leaves_face(bench, other, length) { panic("trimming leaves the keeper its piece") }
  other
}

// Trims a plan that has a keeper, and drops its run. The keeper only asks for the least that will
// do, so its part is left with all the spare metal, unless a test is first run on just that part.
fn without_keeper(bench: Bench, saw: Saw, steps: [Step], keeper: Size) -> List<Step> {
  claim cuts_with(saw, result)

  trimmed(bench, saw, steps, need => {
    need.first == keeper or (need.is_divided and need.kinds.has(:fracture))
  }).filter(step => not (step is :run(run) and run.test == keeper))
}
