// What it means for steps to be a plan. The planner's claims are worded with these.
import ./bench { suits, Bench, Status, Step, Test }
import ./bench_spec { is_outcome, is_safe }
import ./evidence
import ./lengths { Mm }
import ./pieces { Saw }

// Whether steps are all safe, use this saw, and run every pending test but those in `left`.
pub spec fn is_plan(bench: Bench, saw: Saw, steps: [Step], left: [Size]) -> Bool {
  (any end: Bench { leads_to(bench, steps, end) }) and cuts_with(saw, steps) and every test: Size {
    left.has(test) == (is_pending(bench, test) and not runs(steps, test))
  }
}

// Whether each step is safe when its turn comes, and they leave the bench as `end`.
pub spec fn leads_to(bench: Bench, steps: [Step], end: Bench) -> Bool {
  last = steps.last() else return identical(bench, end)
  any before: Bench {
    leads_to(bench, steps[..steps.size - 1], before)
      and is_safe(before, last)
      and is_outcome(before, last, end)
  }
}

// Whether each test that's still pending has every piece that suited it before.
pub spec fn takes_no_piece(was: Bench, now: Bench) -> Bool {
  every test in now.tests {
    every position in 0..was.pieces.size {
      if test.status is :pending and suits(was.pieces[position], test) {
        now.pieces.get(position) is some(piece) and suits(piece, test)
      }
    }
  }
}

// Whether running a test on a piece would leave it fit for every other pending test that it suits.
pub spec fn spoils_nothing(bench: Bench, test: Size, piece: Size) -> Bool {
  every other in 0..bench.tests.size {
    if other != test
        and is_pending(bench, other)
        and suits(bench.pieces[piece], bench.tests[other]) {
      not evidence.overlap(bench.tests[other].needs, bench.tests[test].destroys)
    }
  }
}

// Whether those tests have been given up, and nothing else has changed.
pub spec fn are_given_up(was: Bench, tests: [Size], now: Bench) -> Bool {
  identical(now.pieces, was.pieces)
    and now.tests.size == was.tests.size
    and every i in 0..was.tests.size {
      status = if tests.has(i) { Status.given_up } else { was.tests[i].status }
      identical(now.tests[i], Test { ..was.tests[i], status })
    }
}

// Whether the fracture face is on an uncut piece of at least this length.
pub spec fn has_face_on(bench: Bench, length: Mm) -> Bool {
  any piece in bench.pieces {
    piece.split is none and not piece.lost.has(:fracture) and piece.length >= length
  }
}

pub spec fn cuts_with(saw: Saw, steps: [Step]) -> Bool {
  every step in steps {
    if step is :cut(cut) { cut.saw == saw }
  }
}

pub spec fn is_pending(bench: Bench, test: Int) -> Bool {
  bench.tests.get(test)?.status == :pending
}

spec fn runs(steps: [Step], test: Int) -> Bool {
  any step in steps { step is :run(run) and run.test == test }
}

// Steps never give a test up, so the only way for one to stop being pending is to be run.
pub proof fn leaves_what_it_does_not_run(bench: Bench, steps: [Step], end: Bench) {
  require leads_to(bench, steps, end)
  claim leaves(bench, steps, end)

  if steps.last() is some(last) {
    earlier = steps[..steps.size - 1]

    prove every before: Bench {
      if leads_to(bench, earlier, before) and is_outcome(before, last, end) {
        leaves(bench, steps, end)
      }
    } by {
      leaves_what_it_does_not_run(bench, earlier, before)
    }
  }
}

spec fn leaves(bench: Bench, steps: [Step], end: Bench) -> Bool {
  every test: Size {
    is_pending(end, test) == (is_pending(bench, test) and not runs(steps, test))
  }
}

pub proof fn joins_up(bench: Bench, first: [Step], middle: Bench, second: [Step], end: Bench) {
  require leads_to(bench, first, middle) and leads_to(middle, second, end)
  claim leads_to(bench, first + second, end)

  if second.last() is some(last) {
    earlier = second[..second.size - 1]
    prove every before: Bench {
      if leads_to(middle, earlier, before) { leads_to(bench, first + earlier, before) }
    } by {
      joins_up(bench, first, middle, earlier, before)
    }
  }
}
