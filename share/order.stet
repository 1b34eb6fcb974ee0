// Turns a complete plan into the order to suggest.
import ./allotment
import ./bans { no_bans }
import ./bench { Bench, Step }
import ./face { any_length, face_margin, keeping_face, leaves_face, sparing_face }
import ./pieces { Saw }
import ./plan_spec { cuts_with, has_face_on }
import ./plans { after_planned }
import ./search { usual_effort }
import ./thrift { with_specimens }

// Reworks a complete plan to give its tests specimens, and to keep the face on a piece of any
// length.
pub fn reworked(bench: Bench, saw: Saw, steps: List<Step>) -> List<Step> {
  claim if cuts_with(saw, steps) { cuts_with(saw, result) }

  thrifty = search.depth_first(bench, saw, usual_effort / 4, no_bans, is_thrifty: true)
  found = if thrifty.is_complete() { thrifty.steps } else { steps }
  spared = sparing_face(bench, saw, with_specimens(bench, saw, found, no_bans))
  keeping_face(bench, saw, spared, any_length)
}

// `is_harmless_start` makes a plan for each step, which would hold up the page with more tests.
const most_to_look_ahead = 20

// Replaces a complete plan that keeps the face on less than its margin, if another leaves it that.
pub fn with_margin(bench: Bench, saw: Saw, steps: [Step]) -> List<Step> {
  claim if cuts_with(saw, steps) { cuts_with(saw, result) }
  claim if has_face_on(after_planned(bench, steps), 10) { result == steps }
  claim result == steps or has_face_on(after_planned(bench, result), 10)

  if bench.pending().size > most_to_look_ahead or not leaves_face(bench, steps, any_length) {
    return steps
  }

  longer = keeping_face(bench, saw, steps, face_margin)
  if longer.first() == steps.first() or is_harmless_start(bench, saw, longer) {
    longer
  } else {
    steps
  }
}

// Whether a plan that keeps the face can be begun at no risk to that or to a test. The order is
// worked out afresh after each step, and past the allotment's limit it can miss the way on. So this
// follows the order that takes no account of the margin, which is what `with_margin` falls back on,
// until it's within that limit.
fn is_harmless_start(bench: Bench, saw: Saw, steps: [Step]) -> Bool {
  var current = after_planned(bench, steps[..1])

  // allow(may-not-terminate): Each step runs a test or cuts a piece into shorter ones.
  while not allotment.can_take(current) {
    plain = search.best_plan(current, saw)
    if not plain.is_complete() { return false }
    order = reworked(current, saw, plain.steps)
    if not leaves_face(current, order, any_length) { return false }
    current = after_planned(current, order[..1])
  }

  true
}
