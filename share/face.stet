// Reworks a complete plan for the sake of the fracture face. Each way of doing so leaves a plan
// alone if that's good enough already.
import ./allotment
import ./bans { no_bans, Bans }
import ./bench { Bench, Run, Step, Test }
import ./evidence { Evidence }
import ./lengths { Length }
import ./moves { moves_for, shortest_first }
import ./pieces { Saw }
import ./plan_spec { cuts_with, has_face_on }
import ./plans { after_all, after_planned }
import ./search { brief_effort, head_start, usual_effort }
import ./thrift { thrifty_steps }
import ./trimming { trimmed }

// Lengths for the piece that keeps the face. A real break isn't flat, so a cut that's nearer to it
// than the margin may go through it.
const any_length: Length = 0.01
const margin: Length = 10

// `with_tests_moved_away` may make eight searches, which then cost as much as a usual one.
const face_effort = usual_effort / 8

// Keeps the face on a piece of any length, if there's a way. Moving tests comes first, since that
// leaves the face's piece whole where it can, and planning afresh may cut it down to a scrap.
pub fn kept(bench: Bench, saw: Saw, steps: [Step]) -> List<Step> {
  claim if cuts_with(saw, steps) { cuts_with(saw, result) }

  replanned_to_leave(bench, saw, with_tests_moved_away(bench, saw, steps), any_length)
}

// Leaves the face its margin, if the plan keeps it on less and there's a way.
pub fn with_margin(bench: Bench, saw: Saw, steps: [Step]) -> List<Step> {
  claim if cuts_with(saw, steps) { cuts_with(saw, result) }
  claim if has_face_on(after_planned(bench, steps), 10) { result == steps }
  claim result == steps or has_face_on(after_planned(bench, result), 10)

  if is_kept(bench, steps) { replanned_to_leave(bench, saw, steps, margin) } else { steps }
}

pub fn is_kept(bench: Bench, steps: [Step]) -> Bool { leaves_face(bench, steps, any_length) }

// ## Moving tests to other pieces

// The pending tests that would destroy the face, and that a piece without it suits.
pub fn movable_tests(bench: Bench) -> List<Size> {
  bench.pending().filter(test => {
    bench.tests[test].destroys.has(:fracture)
      and not shortest_first(bench, test, Bans { off_face: [test] }).is_empty()
  })
}

// If one of a plan's tests destroys the face, this gives it another piece.
fn with_tests_moved_away(bench: Bench, saw: Saw, steps: [Step]) -> List<Step> {
  claim if cuts_with(saw, steps) { cuts_with(saw, result) }

  (at, Run { test, .. }) = face_destroyer(bench, steps) else return steps

  // Starting afresh can free metal that the earlier steps used up. But it may be their cuts that
  // first make another piece.
  for count in Set.of([0, at]) {
    earlier = steps[..count]
    start = after_planned(bench, earlier)
    movable = movable_tests(start)
    if not movable.has(test) { continue }

    // It's best to leave the face's piece alone, but another test may need a specimen from it.
    for off_face in [movable, [test]] {
      bans = Bans { off_face, is_face_protected: true }
      rest = steps_for_the_rest(start, saw, face_effort, bans) else continue
      if face_destroyer(start, rest) is none { return earlier + rest }
    }
  }

  with_each_moved_in_turn(bench, saw, steps)
}

// Moves each test that would destroy the face to another piece, until one has nowhere else to go.
// allow(may-not-terminate): Each call has fewer tests pending.
fn with_each_moved_in_turn(bench: Bench, saw: Saw, steps: [Step]) -> List<Step> {
  claim if cuts_with(saw, steps) { cuts_with(saw, result) }

  (at, Run { test, .. }) = face_destroyer(bench, steps) else return steps
  before = after_planned(bench, steps[..at])
  effort = brief_effort(before)
  for move in moves_for(before, before.pending(), test, saw, Bans { off_face: [test] }) {
    move_steps = move.steps(before, saw)
    next = after_all(before, move_steps) catch _ { continue }
    rest = steps_for_the_rest(next, saw, effort, no_bans) else continue
    return steps[..at] + move_steps + with_each_moved_in_turn(next, saw, face_last(next, rest))
  }

  steps
}

fn steps_for_the_rest(bench: Bench, saw: Saw, effort: Int, bans: Bans) -> List<Step>? {
  claim if result is some(steps) { cuts_with(saw, steps) }

  thrifty_steps(bench, saw, effort, bans, () => {
    found = search.best_plan(bench, saw, effort, bans)
    if found.is_complete() { some(copy found.steps) } else { none }
  })
}

// Puts the run that destroys the face last, unless its piece is used again. Otherwise tests that
// are alike would each be moved in turn, with a search for each.
fn face_last(bench: Bench, steps: [Step]) -> List<Step> {
  claim every step in result { steps.has(step) }

  (at, run) = face_destroyer(bench, steps) else return steps
  later = steps[at + 1..]
  if later.any(step => step.piece() == run.piece) {
    steps
  } else {
    steps[..at] + later + [:run(run)]
  }
}

// The run that destroys the face, and its position.
fn face_destroyer(bench: Bench, steps: [Step]) -> (Size, Run)? {
  var current = copy bench
  for at, step in steps {
    if step is :run(run) and current.destroys_face(run) { return (at, run) }
    current = after_planned(current, [step])
  }

  none
}

// ## Planning afresh, with a piece set aside for the face

// Keeping the face is planned as one more test, which needs only that, and which nothing can
// follow.
fn face_keeper(length: Length) -> Test {
  Test { name: "Keeping the face", length, needs: [:fracture], destroys: Evidence.all }
}

fn leaves_face(bench: Bench, steps: [Step], length: Length) -> Bool {
  claim result == has_face_on(after_planned(bench, steps), length)

  after_planned(bench, steps).can_serve(face_keeper(length))
}

// Replaces a complete plan that doesn't leave the face on this length with one that does, even by
// an extra cut or a shared specimen. Within the allotment's limit this misses none, and so can't
// lose what an earlier order promised.
fn replanned_to_leave(bench: Bench, saw: Saw, steps: [Step], length: Length) -> List<Step> {
  claim if cuts_with(saw, steps) { cuts_with(saw, result) }
  claim if has_face_on(after_planned(bench, steps), length) { result == steps }
  claim result == steps or has_face_on(after_planned(bench, result), length)

  if leaves_face(bench, steps, length) { return steps }
  var with_keeper = copy bench

  // It's refused if the face has gone already, or is on less.
  keeper = with_keeper.list(face_keeper(length)) catch _ { return steps }
  found = thrifty_steps(with_keeper, saw, face_effort, no_bans, () => allotted(with_keeper, saw))
    else return steps
  other = without_keeper(with_keeper, saw, found, keeper)
  if not leaves_face(bench, other, length) { panic("trimming leaves the keeper its piece") }
  other
}

// The allotment's steps for a bench that has a keeper, which mustn't count against the limit.
fn allotted(bench: Bench, saw: Saw) -> List<Step>? {
  claim if result is some(steps) { cuts_with(saw, steps) }

  start = head_start(bench)
  if start.rest.pending().size > allotment.most_tests(start.rest) + 1 { return none }
  start.steps + (try allotment.steps(start.rest, saw))
}

// Trims a plan that has a keeper, and drops its run. The keeper only asks for the least that will
// do, so its part is left with all the spare metal, unless a test is first run on just that part.
fn without_keeper(bench: Bench, saw: Saw, steps: [Step], keeper: Size) -> List<Step> {
  claim cuts_with(saw, result)

  trimmed(bench, saw, steps, need => {
    need.first == keeper or (need.is_divided and need.kinds.has(:fracture))
  }).filter(step => not (step is :run(run) and run.test == keeper))
}
