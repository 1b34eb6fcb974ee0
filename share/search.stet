// Looks for cuts and tests that get every pending test done. A step can be safe and still lead
// nowhere, as when it leaves two destructive tests to share one short piece.
//
// The search is depth first. It doesn't try every place to cut, and stops after a fixed effort, so
// it can miss a plan. When it does, allotment.stet is asked, which misses none but only takes a few
// tests. So it's just given those that are left after a head start.
import ./allotment
import ./bans { no_bans, Bans }
import ./bench { Bench, Run, Step }
import ./moves { harmless_piece }
import ./pieces { Saw }
import ./plan_spec { cuts_with, is_plan, leads_to, spoils_nothing, takes_no_piece }
import ./plans { after_all, after_planned, Plan }

// How many moves a search may try, which keeps a page responsive. Each search that only improves on
// a plan gets less, since the page waits for them all, and a miss still leaves that plan.
pub const usual_effort = 1_500

// For a search that's made once for each test or move. It's enough to go straight through the
// pending tests, with as many moves again for wrong turns.
pub fn brief_effort(bench: Bench) -> Int { 2 * bench.pending().size }

// Returns a complete plan, or else the one that got furthest.
pub fn best_plan(bench: Bench, saw: Saw, effort: Int = usual_effort, bans: Bans = no_bans) -> Plan {
  claim is_plan(bench, saw, result.steps, result.left)
  claim if head_start(bench, bans).rest.pending().is_empty() { result.is_complete() }

  searched = depth_first(bench, saw, effort, bans, is_thrifty: false)
  if searched.is_complete() { return searched }
  start = head_start(bench, bans)
  proof plan_spec.leaves_what_it_does_not_run(bench, start.steps, start.rest)
  if not allotment.can_take(start.rest) { return searched }
  steps = start.steps + (allotment.steps(start.rest, saw, bans) else return searched)
  end = after_planned(bench, steps)
  proof plan_spec.leaves_what_it_does_not_run(bench, steps, end)
  Plan { steps, left: end.pending() }
}

// The runs that cost no other test a piece, and the bench that they leave. They can't be a mistake,
// so the tests that are then pending have a plan just if all of them did.
pub data HeadStart { steps: List<Step>, rest: Bench }

pub fn head_start(bench: Bench, bans: Bans = no_bans) -> HeadStart {
  claim every step in result.steps { step is :run(_) }
  claim leads_to(bench, result.steps, result.rest) and takes_no_piece(bench, result.rest)

  var start = HeadStart { steps: [], rest: bench }

  // allow(may-not-terminate): Each run leaves one test fewer pending.
  while harmless_run(start.rest, bans) is some(run) {
    // It's only refused if a test has no piece already, and then no step is safe.
    start.rest = start.rest.after_safe(:run(run)) catch _ { break }
    start.steps.push(:run(run))
  }

  start
}

fn harmless_run(bench: Bench, bans: Bans) -> Run? {
  claim if result is some(run) { spoils_nothing(bench, run.test, run.piece) }

  pending = bench.pending()
  for test in pending {
    if harmless_piece(bench, pending, test, bans) is some(piece) { return Run { test, piece } }
  }

  none
}

type Search { start: Bench, saw: Saw, effort: Int, bans: Bans, is_thrifty: Bool, best: Plan }
  claim is_plan(@start, @saw, @best.steps, @best.left)

pub fn depth_first(bench: Bench, saw: Saw, effort: Int, bans: Bans, is_thrifty: Bool) -> Plan {
  claim is_plan(bench, saw, result.steps, result.left)

  var state = Search {
    start: bench,
    saw,
    effort,
    bans,
    is_thrifty,
    best: Plan { steps: [], left: bench.pending() },
  }

  state.explore(bench, [])
  state.best
}

// allow(may-not-terminate): Each call goes one test deeper, and uses up some of the effort.
fn Search.explore(edit self, bench: Bench, steps: [Step]) {
  proved require leads_to(@start, steps, bench) and cuts_with(@saw, steps)
  claim identical(@start, old @start) and identical(@saw, old @saw)

  pending = bench.pending()
  proof plan_spec.leaves_what_it_does_not_run(@start, steps, bench)
  if pending.size < @best.left.size { @best = Plan { steps, left: pending } }

  for move in moves.worth_trying(bench, pending, @saw, @bans, @is_thrifty) {
    if @best.is_complete() or @effort <= 0 { return }
    @effort -= 1
    move_steps = move.steps(bench, @saw)
    next = after_all(bench, move_steps) catch _ { continue }
    proof plan_spec.joins_up(@start, steps, bench, move_steps, next)
    @explore(next, steps + move_steps)
  }
}
