// Takes the suggested order, and says what came of it.
import ./bench { Bench }
import ./lengths { Mm }
import ./pieces { Saw }
import ./planner { thrifty_plan }
import ./plans { after_planned }
import ./samples { clean_saw }

// The bench after all the steps of the order, as it's first shown.
pub fn as_shown(bench: Bench, saw: Saw) -> Bench {
  after_planned(bench, thrifty_plan(bench, saw).steps)
}

// The bench after taking the order's first step, again and again, as the page has the analyst do.
pub fn step_by_step(take bench: Bench, saw: Saw) -> Bench {
  for _ in 0..=3 * bench.tests.size {
    step = thrifty_plan(bench, saw).steps.first() else return bench
    bench = after_planned(bench, [step])
  }

  panic("the order took over two cuts for each test")
}

// Where each test was run, as "140 to 180 mm".
pub fn stretches_used(end: Bench) -> List<Text> {
  end.tests.map(test => {
    :done(piece) = test.status else return "not run"
    lengths.stretch(end.pieces[piece].start, end.pieces[piece].end())
  })
}

// Where the order runs each test, and following it a step at a time has to use the same stretches.
pub fn stretches_in_order(bench: Bench) -> List<Text> {
  used = stretches_used(as_shown(bench, clean_saw))
  expect stretches_used(step_by_step(bench, clean_saw)).sorted() == used.sorted()
  used
}

// The length of the piece that has the face, or 0 if none has.
pub fn face_left(bench: Bench) -> Mm {
  bench.pieces.first_where(piece => piece.split is none and not piece.lost.has(:fracture))?.length
    else 0
}

// What an order comes to, from worst to best.
pub type Outcome = test_undone | face_lost | face_on_less | face_on_10_mm

pub fn outcome(end: Bench) -> Outcome {
  if not end.pending().is_empty() { return :test_undone }
  if face_left(end) == 0 { return :face_lost }
  if face_left(end) < 10 { :face_on_less } else { :face_on_10_mm }
}
