// Turns a complete plan into the order to suggest. Its tests get specimens, then the fracture face
// is kept, and last the face is left its margin. The last two may cost a test its specimen,
// which matters less.
import ./allotment
import ./bans { no_bans }
import ./bench { Bench, Step }
import ./face
import ./pieces { Saw }
import ./plan_spec { cuts_with, has_face_on }
import ./plans { after_planned }
import ./search { usual_effort }
import ./thrift { thrifty_steps }

// `is_harmless_start` makes a plan for each step, which would hold up the page with more tests.
const most_to_look_ahead = 20

// The margin has to come last, since it looks ahead by following the order `before_margin`. So a
// new pass goes in that function, and these claims refuse one that's put here.
pub fn from_plan(bench: Bench, saw: Saw, plan: [Step]) -> List<Step> {
  claim if cuts_with(saw, plan) { cuts_with(saw, result) }
  claim if before_margin(bench, saw, plan) returns steps {
    (if has_face_on(after_planned(bench, steps), 10) { result == steps })
      and (result == steps or has_face_on(after_planned(bench, result), 10))
  }

  usual = before_margin(bench, saw, plan)
  if bench.pending().size > most_to_look_ahead { return usual }
  longer = face.with_margin(bench, saw, usual)
  if longer.first() == usual.first() or is_harmless_start(bench, saw, longer) {
    longer
  } else {
    usual
  }
}

// This search comes on top of the one that found the plan, and a miss only costs specimens.
const specimen_effort = usual_effort / 4

pub fn before_margin(bench: Bench, saw: Saw, plan: [Step]) -> List<Step> {
  claim if cuts_with(saw, plan) { cuts_with(saw, result) }

  thrifty = thrifty_steps(bench, saw, specimen_effort, no_bans, () => some(plan))
    else panic("it falls back on the plan")
  face.kept(bench, saw, thrifty)
}

// Whether a plan that keeps the face can be begun at no risk to that or to a test. The order is
// worked out afresh after each step, and past the allotment's limit it can miss the way on. So this
// follows the order `before_margin`, which is what `from_plan` falls back on, until it's within
// that limit.
fn is_harmless_start(bench: Bench, saw: Saw, steps: [Step]) -> Bool {
  var current = after_planned(bench, steps[..1])

  // allow(may-not-terminate): Each step runs a test or cuts a piece into shorter ones.
  while not allotment.can_take(current) {
    plain = search.best_plan(current, saw)
    if not plain.is_complete() { return false }
    order = before_margin(current, saw, plain.steps)
    if not face.is_kept(current, order) { return false }
    current = after_planned(current, order[..1])
  }

  true
}
