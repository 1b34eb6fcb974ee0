import ./drawn_cases { case_with_long_face, case_with_one_face, either_way, exact_fit, pinned }
import ./lengths { Distance, Mm }
import ./outcomes {
  as_shown, face_left, outcome, step_by_step, stretches_in_order, stretches_used, Outcome,
}
import ./pieces { Cut }
import ./planner { thrifty_plan }
import ./plans { Plan }
import ./samples {
  clean_saw, cut, destructive, face_aside, near_the_break, place, run, section, shaft, tied, wanted,
}
import ./slow_model { can_all_be_done, giving_up }

test "the longer test gets the spare piece, so that the shorter can leave the face a stub" {
  bench = face_aside(60, 60, [destructive("Short", 30), destructive("Long", 60)])
  expect thrifty_plan(bench, clean_saw).steps == [cut(0, 28), run(0, 3), run(1, 1)]
}

test "an extra cut keeps the face on as long a piece as it can, even if that's only a scrap" {
  tensile = destructive("Tensile", 120)
  for (length, near) in [(Length(200), Length(78)), (122.01, 0.01)] {
    expect thrifty_plan(shaft(length, [tensile]), clean_saw).steps == [cut(0, near), run(0, 2)]
  }

  expect thrifty_plan(shaft(32, [tied(section(15), near_the_break)]), clean_saw).steps
    == [cut(0, 13), run(0, 2)]
}

test "the face keeps all the spare metal, even after a test that needs it" {
  origin = wanted("Origin", 40, [:fracture], [:surface])
  end = step_by_step(shaft(100, [origin, destructive("Impact", 70)]), clean_saw)
  expect stretches_used(end) == ["0 to 100 mm", "30 to 100 mm"] and face_left(end) > 0
}

test "a specimen that needs the face is cut 10 mm long, though its test requires less" {
  origin = wanted("Origin", 3, [:fracture], [:surface])
  expect stretches_in_order(shaft(100, [origin])) == ["0 to 10 mm"]
}

test "no cut is made for the face if there's no room for one, or the saw would destroy it" {
  tensile = destructive("Tensile", 120)
  expect thrifty_plan(shaft(122, [tensile]), clean_saw).steps == [run(0, 0)]
  expect thrifty_plan(shaft(200, [tensile]), Saw { waste: 2, destroys: [:fracture] }).steps
    == [run(0, 0)]
}

test "with no complete plan, the face waits for a test that another piece might yet take" {
  section = wanted("Section", 15, [:structure], [:fracture])
  analysis = wanted("Analysis", 10, [:chemistry], [:fracture, :strength])
  tensile = wanted("Tensile", 120, [:strength], [:strength])
  bench = face_aside(25, 200, [section, analysis, tensile, tensile])
  expect thrifty_plan(bench, clean_saw) == Plan { steps: [run(0, 1)], left: [1, 2, 3] }
}

test "forty tests keep off the face if they can, and all get done if they can't" {
  tests = List.filled(40, destructive("Specimen", 20))
  expect end_of_face(face_aside(20, 878, tests), clean_saw) is none
  expect thrifty_plan(face_aside(20, 877.99, tests), clean_saw).steps.last()?.piece() == 0
}

// The run with which the suggested order destroys the face, and the bench just before it.
fn end_of_face(bench: Bench, saw: Saw) -> (Bench, Run)? {
  var current = copy bench
  for step in thrifty_plan(bench, saw).steps {
    next = current.after_safe(step) catch _ { panic("a plan's steps are safe") }
    if step is :run(run) and face_left(current) > 0 and face_left(next) == 0 {
      return (current, run)
    }

    current = next
  }

  none
}

// ## Against the slow model

// Whether the model can do the rest, after a test has used a piece or any specimen from it.
fn could_go_on(bench: Bench, saw: Saw, test: Size, piece: Size) -> Bool {
  var ways: List<List<Step>> = [[run(test, piece)]]
  for (cuts, specimen) in every_specimen(bench, saw, piece) {
    ways.push(cuts + [run(test, specimen)])
  }

  ways.any(steps => can_all_be_done(after_all(bench, steps) catch _ { return false }, saw))
}

// Every way to make one or two cuts at whole millimeters, with the position of a part that's left.
fn every_specimen(bench: Bench, saw: Saw, piece: Size) -> List<(List<Step>, Size)> {
  var ways = List<(List<Step>, Size)>()
  near = bench.pieces.size
  for at in 1..bench.pieces[piece].length.units / 100 {
    first = Step.cut(Cut { piece, near_length: Length(at), saw })
    ways.append([([first], near), ([first], near + 1)])
    for second in 1..at {
      ways.push(([first, :cut(Cut { piece: near, near_length: Length(second), saw })], near + 3))
    }
  }

  ways
}

test "the test that destroys the face couldn't have gone on another piece" (seed: Int) {
  (bench, saw) = either_way(case_with_one_face(seed), seed)
  (before, last) = end_of_face(bench, saw) else return
  has_plan = can_all_be_done(bench, saw)
  for piece in before.pieces_for(before.tests[last.test]).filter(it => it != last.piece) {
    expect has_plan and not could_go_on(before, saw, last.test, piece)
  }
}

// Whether the model can do every test, with none that would destroy the face on the first piece.
fn can_all_keep_off(bench: Bench, saw: Saw) -> Bool {
  (first, others) =
    (Bench { ..bench, pieces: bench.pieces[..1] }, Bench { ..bench, pieces: bench.pieces[1..] })
  for choice in 0..1 << bench.tests.size {
    here = giving_up(first, choice)
    if here.pending().any(test => bench.tests[test].destroys.has(:fracture)) { continue }
    if can_all_be_done(here, saw) and can_all_be_done(giving_up(others, ~choice), saw) {
      return true
    }
  }

  false
}

test "nor do earlier steps use up the metal that would have saved the face" (seed: Int) {
  (bench, saw) = either_way(case_with_one_face(seed), seed)
  expect end_of_face(bench, saw) is none or not can_all_keep_off(bench, saw)
}

fn best_by_model(bench: Bench, saw: Saw) -> Outcome {
  if not can_all_be_done(bench, saw) { return :test_undone }
  if face_left(bench) == 0 or not can_all_be_done(bench, saw, face_length: 1) { return :face_lost }
  if can_all_be_done(bench, saw, face_length: 10) { :face_on_10_mm } else { :face_on_less }
}

// A slow test is only given 200 inputs, so each of these has several seeds.
test "the order does as well by the tests and the face as the model, and so does following it" (
  seeds: [Int; 5],
) {
  set_time_limit(2m)
  seed = each(seeds)
  (bench, saw) = either_way(each(case_with_one_face(seed), case_with_long_face(seed)), seed)
  best = best_by_model(bench, saw)
  expect outcome(as_shown(bench, saw)) == best
  expect outcome(step_by_step(bench, saw)) == best
}

// ## At the limit

// Ten tests, or eight with places. The pieces fit them exactly, but for the first, which has the
// face and enough more to cut off this stub.
fn at_the_limit(seed: Int, stub: Mm) -> Bench {
  var bench = if each(false, true) { pinned(exact_fit(seed, count: 8), 2) } else { exact_fit(seed) }
  for edit piece in bench.pieces[1..] { piece.lost = [:fracture] }
  spare = clean_saw.waste + stub
  for edit piece in bench.pieces[1..] { piece.start += spare }
  bench.pieces[0].length = Length(bench.pieces[0].length + spare)
  for edit test in bench.tests {
    if test.place is some(at) {
      test.place = place(Distance(at.from + spare), Length(at.to + spare))
    }
  }

  bench
}

// Spare metal on the last piece gives the order ways to keep the face on too little.
test "at the limit of ten tests, or eight with places, the face gets all that there's just room for" (
  seed: Int,
) {
  set_time_limit(4m)
  (stub, spare, best): (Mm, Mm, Outcome) =
    each((0.01, 0, :face_on_less), (10, 9.99, :face_on_10_mm))
  var bench = at_the_limit(seed, stub)
  last = bench.pieces.size - 1
  if last > 0 {
    bench.pieces[last].length = Length(bench.pieces[last].length + spare)
  }

  expect outcome(as_shown(bench, clean_saw)) == best
  expect outcome(step_by_step(bench, clean_saw)) == best
}
