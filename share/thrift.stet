// Finds a plan in which tests have specimens of their own, so that it wastes no piece that it
// needn't.
import ./bans { Bans }
import ./bench { Bench, Run, Step }
import ./evidence { Evidence }
import ./pieces { Saw }
import ./plan_spec { cuts_with }
import ./plans { after_planned }
import ./search
import ./specimens { is_wasteful }
import ./trimming { trimmed }

// The steps of a complete plan, with specimens. They come from a search that wastes no piece, or
// from the `fallback` if that search finds none. It's none if the fallback has none either.
pub fn thrifty_steps(
  bench: Bench,
  saw: Saw,
  effort: Int,
  bans: Bans,
  fallback: fn() -> List<Step>?,
) -> List<Step>? {
  claim if result is some(found) and (fallback() is not some(other) or cuts_with(saw, other)) {
    cuts_with(saw, found)
  }

  thrifty = search.depth_first(bench, saw, effort, bans, is_thrifty: true)
  steps = if thrifty.is_complete() { thrifty.steps } else { try fallback() }
  with_specimens(bench, saw, steps, bans)
}

// Reworks a complete plan, if places have led it to waste a piece. The search only tries a few
// positions for each specimen, and the allotment cuts none that it needn't.
fn with_specimens(bench: Bench, saw: Saw, steps: [Step], bans: Bans) -> List<Step> {
  claim if cuts_with(saw, steps) { cuts_with(saw, result) }

  if not (bench.heeds_places() and wastes_a_piece(bench, saw, steps)) { return steps }

  // A test that's taken to destroy everything is planned last on its piece, which can then be cut
  // down.
  var best: List<Step> = steps, apart = copy bench
  effort = search.brief_effort(bench)
  for test in bench.pending().sorted_by(it => bench.tests[it].place is none) {
    wanted = bench.tests[test]
    if not bench.pieces_for(wanted).any(piece => could_cut_down(bench, Run { test, piece }, saw)) {
      continue
    }

    var trial = copy apart
    trial.tests[test].destroys = Evidence.all
    if is_followed(best, test) {
      found = search.best_plan(trial, saw, effort, bans)
      if not found.is_complete() { continue }
      best = found.steps
    }

    apart = trial
  }

  trimmed(bench, saw, best, _ => false)
}

fn wastes_a_piece(bench: Bench, saw: Saw, steps: [Step]) -> Bool {
  end = after_planned(bench, steps)
  steps.any(step => step is :run(run) and could_cut_down(end, run, saw))
}

// Whether a test would waste a piece, from which the saw could cut it a specimen.
fn could_cut_down(bench: Bench, run: Run, saw: Saw) -> Bool {
  (test, piece) = (bench.tests[run.test], bench.pieces[run.piece])
  is_wasteful(test, piece.length, saw) and not evidence.overlap(test.needs, saw.destroys)
}

// Whether a test's piece is used again after it.
fn is_followed(steps: [Step], test: Size) -> Bool {
  at = steps.find_where(step => step is :run(run) and run.test == test)
    else panic("the plan is complete")
  steps[at + 1..].any(step => step.piece() == steps[at].piece())
}
