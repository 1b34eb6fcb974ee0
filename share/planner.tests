import codec
import sha256
import ./bans { no_bans }
import ./bench { Run, Test }
import ./drawn_cases {
  case_with_long_face, case_with_one_face, either_way, everyday_case, exact_fit, pinned, small_case,
  with_places, Everyday,
}
import ./evidence { Evidence }
import ./lengths { Distance, Length, Mm }
import ./outcomes {
  as_shown, face_left, outcome, step_by_step, stretches_in_order, stretches_used, Outcome,
}
import ./pieces { Cut, Piece }
import ./plans { after_all }
import ./samples {
  clean_saw, cut, deposits_and_cleaning, destructive, face_aside, faceless, keyway, loose_pieces,
  near_the_break, place, run, section, shaft, tied, wanted,
}
import ./slow_model { can_all_be_done, fewest_by_model, giving_up }

test "it runs the harmless test first, and cuts nothing" {
  expect plan(deposits_and_cleaning(), clean_saw)
    == Plan { steps: [run(0, 0), run(1, 0)], left: [] }
}

test "with nothing pending, there's nothing to do" {
  expect plan(shaft(10, []), clean_saw) == Plan { steps: [], left: [] }
}

test "it counts the saw's waste, to the hundredth" {
  tests = [destructive("Tensile", 60), destructive("Impact", 55)]
  expect plan(shaft(117, tests), clean_saw).steps == [cut(0, 55), run(0, 2), run(1, 1)]
  expect plan(shaft(116.99, tests), clean_saw) == Plan { steps: [], left: [0, 1] }
}

test "what the saw would spoil is measured before any cut" {
  tests = [destructive("Tensile", 40), destructive("Impact", 40), wanted("XRD", 5, [:stress])]
  found = plan(shaft(100, tests), Saw { waste: 2, destroys: [:stress] })
  expect found.is_complete() and found.steps[0] == run(2, 0)
}

test "a thrifty plan cuts a specimen from the far end, but not to save a scrap or to clean" {
  bench = shaft(400, [destructive("Tensile", 120)])
  expect thrifty_plan(bench, clean_saw).steps == [cut(0, 278), run(0, 2)]
  expect thrifty_plan(faceless(200, bench.tests), clean_saw).steps == [run(0, 0)]
  expect thrifty_plan(deposits_and_cleaning(), clean_saw).steps == [run(0, 0), run(1, 0)]
}

test "a safe cut can still lead nowhere" {
  bench = shaft(117, [destructive("Tensile", 60), destructive("Impact", 55)])
  expect not plan(bench.after_safe(cut(0, 20)), clean_saw).is_complete()
}

test "it names each test whose loss would be enough" {
  bench = shaft(100, [destructive("Long", 70), destructive("Middle", 40), destructive("Short", 30)])
  expect sacrifices(bench, clean_saw) == [0]
  expect sacrifices(shaft(102, bench.tests), clean_saw) == [0, 1]
}

test "six specimens are shared out among three pieces, with 10 mm to spare on each" {
  tests = [80, 55, 60, 60, 80, 120].map(length => destructive("Specimen", Length(length)))
  bench = loose_pieces([172, 127, 192], tests)
  found = if each(false, true) { thrifty_plan(bench, clean_saw) } else { plan(bench, clean_saw) }
  expect found.is_complete() and after_all(bench, found.steps).pending().is_empty()
}

// Each half is tested whole, which spoils it for the other half's tests, and is then cut in two.
test "a cut can be at a length that no test requires" {
  bend = wanted("Bend", 5, [:strength], Evidence.all)
  etch = wanted("Etch", 5, [:structure], Evidence.all)
  acid = wanted("Acid", 10, [:deposits], [:deposits, :structure])
  heat = wanted("Heat", 10, [:deposits], [:deposits, :strength])
  tests = [acid, bend, bend, heat, etch, etch]
  expect plan(shaft(26, tests), clean_saw).steps.first() == cut(0, 12)
  expect not plan(shaft(25.99, tests), clean_saw).is_complete()
}

test "forty tests that just fit are all planned, and a hopeless forty still ends" {
  tests = List.filled_by(40, i => destructive("Specimen", Length(10 + i)))
  expect plan(shaft(1_258, tests), clean_saw).is_complete()
  expect not plan(shaft(1_257, tests), clean_saw).is_complete()
}

// ## Specimens from places

test "a specimen is just long enough and as far along as it can be, but keeps a stub" {
  for (at, used) in [
    (keyway, "165 to 180 mm"),
    (near_the_break, "15 to 30 mm"),
    (place(300, 400), "385 to 400 mm"),
    (place(300, 398), "383 to 400 mm"),
    (place(300, 397.99), "382.99 to 397.99 mm"),
    (place(0, 17), "0 to 17 mm"),
    (place(0, 17.01), "2.01 to 17.01 mm"),
  ] {
    expect stretches_in_order(shaft(400, [tied(section(15), at)])) == [used]
  }
}

test "no specimen is cut to save a scrap or to clean, or if the saw would spoil it" {
  cleaning = wanted("Cleaning", 15, [:surface], [:deposits])
  for bench in [
    faceless(32, [tied(section(15), near_the_break)]),
    shaft(400, [tied(cleaning, keyway)]),
  ] {
    expect thrifty_plan(bench, clean_saw).steps == [run(0, 0)]
  }

  hot_saw = Saw { waste: 2, destroys: [:structure] }
  expect thrifty_plan(shaft(400, [tied(section(15), keyway)]), hot_saw).steps == [run(0, 0)]
}

test "a specimen that needs the fracture face reaches back to it" {
  origin = wanted("Origin", 15, [:fracture], Evidence.all)
  expect stretches_in_order(shaft(400, [tied(origin, keyway)])) == ["0 to 155 mm"]
}

test "a test that can go anywhere leaves the far end to one whose place it is" {
  tests = [destructive("Bend", 10), tied(destructive("Impact", 15), place(360, 400))]
  expect stretches_in_order(shaft(400, tests)) == ["373 to 383 mm", "385 to 400 mm"]
}

test "a specimen moves, or grows, for a test that's in the way" {
  impact = tied(destructive("Impact", 19), keyway)
  expect stretches_in_order(shaft(400, [impact, destructive("Tensile", 239)]))
    == ["140 to 159 mm", "161 to 400 mm"]
  expect stretches_in_order(shaft(400, [tied(section(15), keyway), destructive("Tensile", 300)]))
    == ["100 to 400 mm", "100 to 400 mm"]
  expect stretches_in_order(shaft(400, [tied(section(30), keyway), impact, impact]))
    == ["140 to 180 mm", "161 to 180 mm", "140 to 159 mm"]
}

// The search misses the way to fit these six, so the plan comes from the allotment.
test "a test with a place gets its specimen even where the other tests are hard to fit" {
  tests = [80, 55, 60, 60, 80, 120].map(length => destructive("Specimen", Length(length)))
  var bench = loose_pieces([400, 172, 127, 192], [tied(section(15), keyway)] + tests)
  bench.pieces[0].lost = [:strength]
  for i, edit piece in bench.pieces[1..] {
    (piece.start, piece.lost) = (Mm(500 + 200 * i), [:fracture])
  }

  expect not search.depth_first(bench, clean_saw, usual_effort, no_bans, is_thrifty: true)
    .is_complete()
  expect step_by_step(bench, clean_saw).pending().is_empty()
  expect stretches_used(as_shown(bench, clean_saw))[0] == "165 to 180 mm"
}

test "a specimen waits for a test that has to come before any cut" {
  heating = wanted("Heating", 150, [:stress], [:stress])
  bench = shaft(400, [tied(section(15), keyway), heating])
  end = as_shown(bench, Saw { waste: 2, destroys: [:stress] })
  expect stretches_used(end) == ["165 to 180 mm", "0 to 400 mm"]
}

test "a specimen that two tests have to follow is cut down to what the three need" {
  tests = [
    tied(section(40), keyway),
    tied(destructive("Impact", 30), place(120, 150)),
    tied(destructive("Impact", 30), place(170, 200)),
  ]
  bench = shaft(400, tests)
  expect stretches_used(as_shown(bench, clean_saw))
    == ["120 to 200 mm", "120 to 150 mm", "170 to 200 mm"]
}

test "twenty tests are planned around their places, though that's too many to be sure" {
  tests = List.filled_by(20, i => {
    test = destructive("Specimen", 10)
    if i % 2 == 0 { test } else { tied(test, place(Distance(20 * i), Length(20 * i + 12))) }
  })

  expect thrifty_plan(shaft(400, tests), clean_saw).is_complete()
}

// ## Against a slow model

type Short = Int where 1 <= it <= 4
type Shaft = Int where 4 <= it <= 9
type Kind = Int where 0 <= it <= 2

data Sketch { length: Short, need: Kind, destroys: (Bool, Bool, Bool) }

fn Sketch.test(self) -> Test {
  flags = [@destroys.0, @destroys.1, @destroys.2]
  destroys = Evidence.all[..3].filter(kind => flags[Int(kind)])
  wanted("A test", Length(@length), [Evidence.all[@need]], destroys)
}

// Tries every safe step, with cuts at every whole millimeter.
// allow(may-not-terminate): Each step uses up a test or one of the cuts.
fn has_any_plan(bench: Bench, saw: Saw, cuts_left: Int) -> Bool {
  if bench.pending().is_empty() { return true }
  for piece in bench.on_bench() {
    for test in bench.pending() {
      next = bench.after_safe(run(test, piece)) catch _ { continue }
      if has_any_plan(next, saw, cuts_left) { return true }
    }

    if cuts_left == 0 { continue }
    for at in 1..9 {
      next = bench.after_safe(:cut(Cut { piece, near_length: Length(at), saw })) catch _ {
        continue
      }

      if has_any_plan(next, saw, cuts_left - 1) { return true }
    }
  }

  false
}

test "on a small shaft, it finds a safe plan whenever there is one" (
  length: Shaft,
  sketches: (Sketch, Sketch, Sketch),
  is_wet: Bool,
) {
  saw = Saw { waste: 1, destroys: if is_wet { [:deposits] } else { [] } }
  bench = shaft(Length(length), [sketches.0.test(), sketches.1.test(), sketches.2.test()])
  found = if each(false, true) { thrifty_plan(bench, saw) } else { plan(bench, saw) }
  expect after_all(bench, found.steps).pending() == found.left
  expect found.is_complete() == has_any_plan(bench, saw, 2)
}

test "on several pieces, it finds a plan just when there is one" (seed: Int) {
  (bench, saw) = either_way(small_case(seed), seed)
  is_possible = can_all_be_done(bench, saw)
  for found in [plan(bench, saw), thrifty_plan(bench, saw)] {
    expect after_all(bench, found.steps).pending() == found.left
    expect found.is_complete() == is_possible
  }
}

test "when a test has to go, it offers just those whose loss would be enough" (seed: Int) {
  (bench, saw) = either_way(small_case(seed), seed)
  is_possible = can_all_be_done(bench, saw)
  expect is_hopeless(bench, saw) != is_possible
  expect sacrifices(bench, saw) == bench.pending().filter(test => {
    var without = copy bench
    without.tests[test].status = :given_up
    not is_possible and can_all_be_done(without, saw)
  })
}

test "it says that as many tests have to go as the model does" (seed: Int) {
  (bench, saw) = either_way(small_case(seed), seed)
  expect fewest_to_go(bench, saw) == fewest_by_model(bench, saw)
}

test "whatever the client could have kept, they still can after the suggested order" (seed: Int) {
  (bench, saw) = either_way(small_case(seed), seed)
  after = as_shown(bench, saw)
  for choice in 0..1 << bench.tests.size {
    expect can_all_be_done(giving_up(after, choice), saw)
      or not can_all_be_done(giving_up(bench, choice), saw)
  }
}

// ## The fracture face

test "the longer test gets the spare piece, so that the shorter can leave the face a stub" {
  bench = face_aside(60, 60, [destructive("Short", 30), destructive("Long", 60)])
  expect thrifty_plan(bench, clean_saw).steps == [cut(0, 28), run(0, 3), run(1, 1)]
}

test "an extra cut keeps the face on as long a piece as it can, even if that's only a scrap" {
  tensile = destructive("Tensile", 120)
  for (length, near) in [(Length(200), Length(78)), (122.01, 0.01)] {
    expect thrifty_plan(shaft(length, [tensile]), clean_saw).steps == [cut(0, near), run(0, 2)]
  }

  expect thrifty_plan(shaft(32, [tied(section(15), near_the_break)]), clean_saw).steps
    == [cut(0, 13), run(0, 2)]
}

test "the face keeps all the spare metal, even after a test that needs it" {
  origin = wanted("Origin", 40, [:fracture], [:surface])
  end = step_by_step(shaft(100, [origin, destructive("Impact", 70)]), clean_saw)
  expect stretches_used(end) == ["0 to 100 mm", "30 to 100 mm"] and face_left(end) > 0
}

test "a specimen that needs the face is cut 10 mm long, though its test requires less" {
  origin = wanted("Origin", 3, [:fracture], [:surface])
  expect stretches_in_order(shaft(100, [origin])) == ["0 to 10 mm"]
}

test "no cut is made for the face if there's no room for one, or the saw would destroy it" {
  tensile = destructive("Tensile", 120)
  expect thrifty_plan(shaft(122, [tensile]), clean_saw).steps == [run(0, 0)]
  expect thrifty_plan(shaft(200, [tensile]), Saw { waste: 2, destroys: [:fracture] }).steps
    == [run(0, 0)]
}

test "with no complete plan, the face waits for a test that another piece might yet take" {
  section = wanted("Section", 15, [:structure], [:fracture])
  analysis = wanted("Analysis", 10, [:chemistry], [:fracture, :strength])
  tensile = wanted("Tensile", 120, [:strength], [:strength])
  bench = face_aside(25, 200, [section, analysis, tensile, tensile])
  expect thrifty_plan(bench, clean_saw) == Plan { steps: [run(0, 1)], left: [1, 2, 3] }
}

test "forty tests keep off the face if they can, and all get done if they can't" {
  tests = List.filled(40, destructive("Specimen", 20))
  expect end_of_face(face_aside(20, 878, tests), clean_saw) is none
  expect thrifty_plan(face_aside(20, 877.99, tests), clean_saw).steps.last()?.piece() == 0
}

// The run with which the suggested order destroys the face, and the bench just before it.
fn end_of_face(bench: Bench, saw: Saw) -> (Bench, Run)? {
  var current = copy bench
  for step in thrifty_plan(bench, saw).steps {
    next = current.after_safe(step) catch _ { panic("a plan's steps are safe") }
    if step is :run(run) and face_left(current) > 0 and face_left(next) == 0 {
      return (current, run)
    }

    current = next
  }

  none
}

// Whether the model can do the rest, after a test has used a piece or any specimen from it.
fn could_go_on(bench: Bench, saw: Saw, test: Size, piece: Size) -> Bool {
  var ways: List<List<Step>> = [[run(test, piece)]]
  for (cuts, specimen) in every_specimen(bench, saw, piece) {
    ways.push(cuts + [run(test, specimen)])
  }

  ways.any(steps => can_all_be_done(after_all(bench, steps) catch _ { return false }, saw))
}

// Every way to make one or two cuts at whole millimeters, with the position of a part that's left.
fn every_specimen(bench: Bench, saw: Saw, piece: Size) -> List<(List<Step>, Size)> {
  var ways = List<(List<Step>, Size)>()
  near = bench.pieces.size
  for at in 1..bench.pieces[piece].length.units / 100 {
    first = Step.cut(Cut { piece, near_length: Length(at), saw })
    ways.append([([first], near), ([first], near + 1)])
    for second in 1..at {
      ways.push(([first, :cut(Cut { piece: near, near_length: Length(second), saw })], near + 3))
    }
  }

  ways
}

test "the test that destroys the face couldn't have gone on another piece" (seed: Int) {
  (bench, saw) = either_way(case_with_one_face(seed), seed)
  (before, last) = end_of_face(bench, saw) else return
  has_plan = can_all_be_done(bench, saw)
  for piece in before.pieces_for(before.tests[last.test]).filter(it => it != last.piece) {
    expect has_plan and not could_go_on(before, saw, last.test, piece)
  }
}

// Whether the model can do every test, with none that would destroy the face on the first piece.
fn can_all_keep_off(bench: Bench, saw: Saw) -> Bool {
  (first, others) =
    (Bench { ..bench, pieces: bench.pieces[..1] }, Bench { ..bench, pieces: bench.pieces[1..] })
  for choice in 0..1 << bench.tests.size {
    here = giving_up(first, choice)
    if here.pending().any(test => bench.tests[test].destroys.has(:fracture)) { continue }
    if can_all_be_done(here, saw) and can_all_be_done(giving_up(others, ~choice), saw) {
      return true
    }
  }

  false
}

test "nor do earlier steps use up the metal that would have saved the face" (seed: Int) {
  (bench, saw) = either_way(case_with_one_face(seed), seed)
  expect end_of_face(bench, saw) is none or not can_all_keep_off(bench, saw)
}

fn best_by_model(bench: Bench, saw: Saw) -> Outcome {
  if not can_all_be_done(bench, saw) { return :test_undone }
  if face_left(bench) == 0 or not can_all_be_done(bench, saw, face_length: 1) { return :face_lost }
  if can_all_be_done(bench, saw, face_length: 10) { :face_on_10_mm } else { :face_on_less }
}

test "the order does as well by the tests and the face as the model, and so does following it" (
  seed: Int,
) {
  set_time_limit(2m)
  (bench, saw) = either_way(each(case_with_one_face(seed), case_with_long_face(seed)), seed)
  best = best_by_model(bench, saw)
  expect outcome(as_shown(bench, saw)) == best
  expect outcome(step_by_step(bench, saw)) == best
}

// ## Specimens, by the model

fn would_waste(test: Test, piece: Piece, saw: Saw) -> Bool {
  test.place is not none
    and test.destroys.any(kind => kind != :deposits)
    and piece.length > test.length * 2 + saw.waste
    and not test.needs.any(kind => saw.destroys.has(kind))
}

// There's no face here, since keeping that comes before a specimen.
test "if the tests with places could all have specimens of their own, none wastes a piece" (
  seed: Int,
) {
  var (bench, saw) = with_places(case_with_one_face(seed), seed)
  bench.pieces[0].lost = evidence.union(bench.pieces[0].lost, [:fracture])
  var apart = copy bench
  for edit test in apart.tests {
    if bench.pieces.any(piece => would_waste(test, piece, saw)) { test.destroys = Evidence.all }
  }

  if not can_all_be_done(apart, saw) { return }
  end = as_shown(bench, saw)
  for test in end.tests {
    :done(piece) = test.status else panic("every test can be done")
    expect not would_waste(test, end.pieces[piece], saw)
  }
}

test "following the order a step at a time gets every test done, if that's possible" (seed: Int) {
  (bench, saw) = with_places(small_case(seed), seed)
  expect step_by_step(bench, saw).pending().is_empty() == can_all_be_done(bench, saw)
}

// ## Too large for the model

test "ten tests that fit exactly are all planned, but not with a hundredth less" (seed: Int) {
  var bench = exact_fit(seed)
  expect plan(bench, clean_saw).is_complete()
  bench.pieces[0].length = Length(bench.pieces[0].length - 0.01)
  expect not plan(bench, clean_saw).is_complete()
}

test "it counts among ten tests that compete, however many don't, and not among eleven" (
  inspections: Inspections,
) {
  for (count, fewest) in [(10, some(7)), (11, none)] {
    bench = shaft(34, List.filled(Size(count), destructive("Specimen", 10)))
    expect fewest_to_go(with_inspections(bench, inspections), clean_saw) == fewest
  }
}

type Specimens = Size where 6 <= it <= 16
type Inspections = Size where it <= 8

// Every second inspection cleans its piece, and so has to wait for the ones that need deposits.
fn with_inspections(take bench: Bench, count: Size) -> Bench {
  for i in 0..count {
    bench.tests.push(
      if i % 2 == 0 {
        wanted("Cleaning", 10, [:surface], [:deposits])
      } else {
        wanted("Swab", 10, [:deposits])
      }
    )
  }

  bench
}

test "however many tests fit, none is offered for giving up" (
  seed: Int,
  specimens: Specimens,
  inspections: Inspections,
) {
  bench = with_inspections(exact_fit(seed, count: specimens), inspections)
  expect sacrifices(bench, clean_saw).is_empty() and not is_hopeless(bench, clean_saw)
}

test "tests that compete for nothing don't change the plan's verdict or the offer" (
  seed: Int,
  inspections: Inspections,
) {
  var bench = exact_fit(seed)
  expect plan(with_inspections(bench, inspections), clean_saw).is_complete()
  bench.pieces[0].length = Length(bench.pieces[0].length - 0.01)
  expect sacrifices(with_inspections(bench, inspections), clean_saw) == sacrifices(bench, clean_saw)
}

type Pinned = Size where 1 <= it <= 8

test "eight tests that fit exactly around their places are all planned, but not with less" (
  seed: Int,
  count: Pinned,
  inspections: Inspections,
) {
  var bench = with_inspections(pinned(exact_fit(seed, count: 8), count), inspections)
  expect thrifty_plan(bench, clean_saw).is_complete() and fewest_to_go(bench, clean_saw) == 0
  bench.pieces[0].length = Length(bench.pieces[0].length - 0.01)
  expect not plan(bench, clean_saw).is_complete()
}

test "an order that does everything still does after each of its steps" (
  seed: Int,
  count: Everyday,
) {
  (bench, saw) = (everyday_case(seed, count), Saw { waste: each(0, 2), destroys: [:stress] })
  expect step_by_step(bench, saw).pending().is_empty() == (fewest_to_go(bench, saw) == 0)
}

test "following an order does as well by the tests and the face as it showed, and no better" (
  seed: Int,
  count: Everyday,
) {
  (bench, saw) = (everyday_case(seed, count), Saw { waste: each(0, 2), destroys: [:stress] })
  expect outcome(step_by_step(bench, saw)) == outcome(as_shown(bench, saw))
}

// Ten tests, or eight with places. The pieces fit them exactly, but for the first, which has the
// face and enough more to cut off this stub.
fn at_the_limit(seed: Int, stub: Mm) -> Bench {
  var bench = if each(false, true) { pinned(exact_fit(seed, count: 8), 2) } else { exact_fit(seed) }
  for edit piece in bench.pieces[1..] { piece.lost = [:fracture] }
  spare = clean_saw.waste + stub
  for edit piece in bench.pieces[1..] { piece.start += spare }
  bench.pieces[0].length = Length(bench.pieces[0].length + spare)
  for edit test in bench.tests {
    if test.place is some(at) {
      test.place = place(Distance(at.from + spare), Length(at.to + spare))
    }
  }

  bench
}

// Spare metal on the last piece gives the order ways to keep the face on too little.
test "at the limit of ten tests, or eight with places, the face gets all that there's just room for" (
  seed: Int,
) {
  set_time_limit(4m)
  (stub, spare, best): (Mm, Mm, Outcome) =
    each((0.01, 0, :face_on_less), (10, 9.99, :face_on_10_mm))
  var bench = at_the_limit(seed, stub)
  last = bench.pieces.size - 1
  if last > 0 {
    bench.pieces[last].length = Length(bench.pieces[last].length + spare)
  }

  expect outcome(as_shown(bench, clean_saw)) == best
  expect outcome(step_by_step(bench, clean_saw)) == best
}

// Piece 0 has the face, and 3 mm more than it takes to cut the first test's specimen from it.
fn tempting_case(count: Size, far: Length) -> Bench {
  face_aside(125, far, List.filled(count, destructive("Tensile", 120)))
}

test "past that limit, it still leaves the face 10 mm with metal to spare, for up to twenty tests" {
  set_time_limit(2m)
  bench = tempting_case(each(11, 20), far: 3_000)
  expect face_left(as_shown(bench, clean_saw)) == 125
  expect outcome(step_by_step(bench, clean_saw)) == :face_on_10_mm
}

test "with more than twenty, it doesn't try for those 10 mm" {
  bench = tempting_case(21, far: 3_000)
  expect thrifty_plan(bench, clean_saw).steps.first() == cut(0, 3)
}

// The search finds a plan that leaves the face 10 mm. If the order began with that, the planner
// would later find no way to do the rest.
test "past the limit, no test is left undone for the sake of those 10 mm" {
  hardness =
    wanted("Hardness", 71, [:structure, :strength], [:fracture, :deposits, :surface, :stress])
  tests = [
    destructive("Specimen", 68),
    destructive("Specimen", 90),
    wanted("SEM", 4, [:fracture], [:deposits]),
    tied(wanted("Swab", 3, [:deposits]), place(164, 217)),
    destructive("Specimen", 40),
    destructive("Specimen", 15),
    hardness,
    tied(destructive("Specimen", 52), place(357, 458)),
    destructive("Specimen", 19),
    destructive("Specimen", 91),
    destructive("Specimen", 36),
    destructive("Specimen", 58),
    tied(wanted("Swab", 16, [:deposits]), place(482, 548)),
    destructive("Specimen", 83),
  ]

  bench = after_all(shaft(641, tests), [cut(0, 526), cut(1, 278), cut(3, 161)])
  expect outcome(step_by_step(bench, clean_saw)) is :face_on_less | :face_on_10_mm
}

// The bench after following the order that takes no account of the face's 10 mm.
fn without_margin(take bench: Bench, saw: Saw) -> Bench {
  for _ in 0..=3 * bench.tests.size {
    plain = plan(bench, saw)
    if not plain.is_complete() { return bench }
    step = order.before_margin(bench, saw, plain.steps).first() else return bench
    bench = after_planned(bench, [step])
  }

  panic("the order took over two cuts for each test")
}

type Many = Size where 9 <= it <= 14

test "past the limit, following the order never ends worse than it would without those 10 mm" (
  seed: Int,
  count: Many,
) {
  set_time_limit(2m)
  bench = everyday_case(seed, count)
  expect Int(outcome(step_by_step(bench, clean_saw)))
    >= Int(outcome(without_margin(bench, clean_saw)))
}

test "it counts among eight tests if one with a place competes, and among ten if it doesn't" {
  specimen = destructive("Specimen", 10)
  (placed, look) =
    (tied(specimen, near_the_break), tied(wanted("Look", 5, [:surface]), near_the_break))
  cases: [(Test, Size, Size?); 3] = [(placed, 7, 5), (placed, 8, none), (look, 10, 7)]
  for (first, others, fewest) in cases {
    bench = shaft(34, [first] + List.filled(others, specimen))
    expect fewest_to_go(bench, clean_saw) == fewest
    expect sacrifices(bench, clean_saw).is_empty()
  }
}

// ## Pinned answers

fn answers(bench: Bench, saw: Saw) -> Text {
  steps = thrifty_plan(bench, saw).steps.map(step => match step {
    :cut(cut) => "cut {cut.piece} at {cut.near_length}"
    :run(run) => "run {run.test} on {run.piece}"
  })

  lists =
    [plan(bench, saw).left, sacrifices(bench, saw)].map(tests => tests.map(it => "{it}").join(","))
  "{steps.join(", ")}; {lists.join("; ")}; {fewest_to_go(bench, saw) else 99}\n"
}

// Only a change that's meant to alter the order or the drawn cases should replace a digest.
test "with no places, the answers and the order match their digest" {
  set_time_limit(2m)
  var hash = sha256.Sha256()
  for seed in 0..300 {
    for (bench, saw) in [small_case(seed), case_with_one_face(seed)] {
      hash.add(answers(bench, saw))
    }

    if seed < 10 { hash.add(answers(exact_fit(seed), clean_saw)) }
  }

  expect codec.hex(hash.digest()[..8]) == "02e0e19160381a29"
}

test "with places, the answers and the order match their digest" {
  set_time_limit(2m)
  var hash = sha256.Sha256()
  for seed in 0..200 {
    for case in [small_case(seed), case_with_one_face(seed), case_with_long_face(seed)] {
      (bench, saw) = with_places(case, seed)
      hash.add(answers(bench, saw))
    }
  }

  expect codec.hex(hash.digest()[..8]) == "5396eb5648bffa0a"
}

// These have up to 23 tests, half of them with places, so they also pin what's done past the limit.
test "on everyday cases, the answers and the order match their digest" {
  set_time_limit(2m)
  var hash = sha256.Sha256()
  for seed in 0..240 {
    bench = everyday_case(seed, count: Size(seed % 24))
    hash.add(answers(bench, Saw { waste: 2, destroys: [:stress] }))
  }

  expect codec.hex(hash.digest()[..8]) == "cd0d00ca89791fdc"
}
