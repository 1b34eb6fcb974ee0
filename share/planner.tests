import ./bench { Test }
import ./drawn_cases { either_way, exact_fit, pinned, small_case }
import ./evidence { Evidence }
import ./lengths { Length }
import ./outcomes { as_shown }
import ./pieces { Cut }
import ./plans { after_all }
import ./samples {
  clean_saw, cut, deposits_and_cleaning, destructive, loose_pieces, near_the_break, run, shaft,
  tied, wanted,
}
import ./slow_model { can_all_be_done, fewest_by_model, giving_up }

test "it runs the harmless test first, and cuts nothing" {
  expect plan(deposits_and_cleaning(), clean_saw)
    == Plan { steps: [run(0, 0), run(1, 0)], left: [] }
}

test "with nothing pending, there's nothing to do" {
  expect plan(shaft(10, []), clean_saw) == Plan { steps: [], left: [] }
}

test "it counts the saw's waste, to the hundredth" {
  tests = [destructive("Tensile", 60), destructive("Impact", 55)]
  expect plan(shaft(117, tests), clean_saw).steps == [cut(0, 55), run(0, 2), run(1, 1)]
  expect plan(shaft(116.99, tests), clean_saw) == Plan { steps: [], left: [0, 1] }
}

test "what the saw would spoil is measured before any cut" {
  tests = [destructive("Tensile", 40), destructive("Impact", 40), wanted("XRD", 5, [:stress])]
  found = plan(shaft(100, tests), Saw { waste: 2, destroys: [:stress] })
  expect found.is_complete() and found.steps[0] == run(2, 0)
}

test "a safe cut can still lead nowhere" {
  bench = shaft(117, [destructive("Tensile", 60), destructive("Impact", 55)])
  expect not plan(bench.after_safe(cut(0, 20)), clean_saw).is_complete()
}

test "it names each test whose loss would be enough" {
  bench = shaft(100, [destructive("Long", 70), destructive("Middle", 40), destructive("Short", 30)])
  expect sacrifices(bench, clean_saw) == [0]
  expect sacrifices(shaft(102, bench.tests), clean_saw) == [0, 1]
}

test "six specimens are shared out among three pieces, with 10 mm to spare on each" {
  tests = [80, 55, 60, 60, 80, 120].map(length => destructive("Specimen", Length(length)))
  bench = loose_pieces([172, 127, 192], tests)
  found = if each(false, true) { thrifty_plan(bench, clean_saw) } else { plan(bench, clean_saw) }
  expect found.is_complete() and after_all(bench, found.steps).pending().is_empty()
}

// Each half is tested whole, which spoils it for the other half's tests, and is then cut in two.
test "a cut can be at a length that no test requires" {
  bend = wanted("Bend", 5, [:strength], Evidence.all)
  etch = wanted("Etch", 5, [:structure], Evidence.all)
  acid = wanted("Acid", 10, [:deposits], [:deposits, :structure])
  heat = wanted("Heat", 10, [:deposits], [:deposits, :strength])
  tests = [acid, bend, bend, heat, etch, etch]
  expect plan(shaft(26, tests), clean_saw).steps.first() == cut(0, 12)
  expect not plan(shaft(25.99, tests), clean_saw).is_complete()
}

test "forty tests that just fit are all planned, and a hopeless forty still ends" {
  tests = List.filled_by(40, i => destructive("Specimen", Length(10 + i)))
  expect plan(shaft(1_258, tests), clean_saw).is_complete()
  expect not plan(shaft(1_257, tests), clean_saw).is_complete()
}

// ## Against a slow model

type Short = Int where 1 <= it <= 4
type Shaft = Int where 4 <= it <= 9
type Kind = Int where 0 <= it <= 2

data Sketch { length: Short, need: Kind, destroys: (Bool, Bool, Bool) }

fn Sketch.test(self) -> Test {
  flags = [@destroys.0, @destroys.1, @destroys.2]
  destroys = Evidence.all[..3].filter(kind => flags[Int(kind)])
  wanted("A test", Length(@length), [Evidence.all[@need]], destroys)
}

// Tries every safe step, with cuts at every whole millimeter.
// allow(may-not-terminate): Each step uses up a test or one of the cuts.
fn has_any_plan(bench: Bench, saw: Saw, cuts_left: Int) -> Bool {
  if bench.pending().is_empty() { return true }
  for piece in bench.on_bench() {
    for test in bench.pending() {
      next = bench.after_safe(run(test, piece)) catch _ { continue }
      if has_any_plan(next, saw, cuts_left) { return true }
    }

    if cuts_left == 0 { continue }
    for at in 1..9 {
      next = bench.after_safe(:cut(Cut { piece, near_length: Length(at), saw })) catch _ {
        continue
      }

      if has_any_plan(next, saw, cuts_left - 1) { return true }
    }
  }

  false
}

test "on a small shaft, it finds a safe plan whenever there is one" (
  length: Shaft,
  sketches: (Sketch, Sketch, Sketch),
  is_wet: Bool,
) {
  saw = Saw { waste: 1, destroys: if is_wet { [:deposits] } else { [] } }
  bench = shaft(Length(length), [sketches.0.test(), sketches.1.test(), sketches.2.test()])
  found = if each(false, true) { thrifty_plan(bench, saw) } else { plan(bench, saw) }
  expect after_all(bench, found.steps).pending() == found.left
  expect found.is_complete() == has_any_plan(bench, saw, 2)
}

test "on several pieces, it finds a plan just when there is one" (seed: Int) {
  (bench, saw) = either_way(small_case(seed), seed)
  is_possible = can_all_be_done(bench, saw)
  for found in [plan(bench, saw), thrifty_plan(bench, saw)] {
    expect after_all(bench, found.steps).pending() == found.left
    expect found.is_complete() == is_possible
  }
}

test "when a test has to go, it offers just those whose loss would be enough" (seed: Int) {
  (bench, saw) = either_way(small_case(seed), seed)
  is_possible = can_all_be_done(bench, saw)
  expect is_hopeless(bench, saw) != is_possible
  expect sacrifices(bench, saw) == bench.pending().filter(test => {
    var without = copy bench
    without.tests[test].status = :given_up
    not is_possible and can_all_be_done(without, saw)
  })
}

test "it says that as many tests have to go as the model does" (seed: Int) {
  (bench, saw) = either_way(small_case(seed), seed)
  expect fewest_to_go(bench, saw) == fewest_by_model(bench, saw)
}

test "whatever the client could have kept, they still can after the suggested order" (seed: Int) {
  (bench, saw) = either_way(small_case(seed), seed)
  after = as_shown(bench, saw)
  for choice in 0..1 << bench.tests.size {
    expect can_all_be_done(giving_up(after, choice), saw)
      or not can_all_be_done(giving_up(bench, choice), saw)
  }
}

// ## Too large for the model

test "ten tests that fit exactly are all planned, but not with a hundredth less" (seed: Int) {
  var bench = exact_fit(seed)
  expect plan(bench, clean_saw).is_complete()
  bench.pieces[0].length = Length(bench.pieces[0].length - 0.01)
  expect not plan(bench, clean_saw).is_complete()
}

test "it counts among ten tests that compete, however many don't, and not among eleven" (
  inspections: Inspections,
) {
  for (count, fewest) in [(10, some(7)), (11, none)] {
    bench = shaft(34, List.filled(Size(count), destructive("Specimen", 10)))
    expect fewest_to_go(with_inspections(bench, inspections), clean_saw) == fewest
  }
}

type Specimens = Size where 6 <= it <= 16
type Inspections = Size where it <= 8

// Every second inspection cleans its piece, and so has to wait for the ones that need deposits.
fn with_inspections(take bench: Bench, count: Size) -> Bench {
  for i in 0..count {
    bench.tests.push(
      if i % 2 == 0 {
        wanted("Cleaning", 10, [:surface], [:deposits])
      } else {
        wanted("Swab", 10, [:deposits])
      }
    )
  }

  bench
}

test "however many tests fit, none is offered for giving up" (
  seed: Int,
  specimens: Specimens,
  inspections: Inspections,
) {
  bench = with_inspections(exact_fit(seed, count: specimens), inspections)
  expect sacrifices(bench, clean_saw).is_empty() and not is_hopeless(bench, clean_saw)
}

test "tests that compete for nothing don't change the plan's verdict or the offer" (
  seed: Int,
  inspections: Inspections,
) {
  var bench = exact_fit(seed)
  expect plan(with_inspections(bench, inspections), clean_saw).is_complete()
  bench.pieces[0].length = Length(bench.pieces[0].length - 0.01)
  expect sacrifices(with_inspections(bench, inspections), clean_saw) == sacrifices(bench, clean_saw)
}

type Pinned = Size where 1 <= it <= 8

test "eight tests that fit exactly around their places are all planned, but not with less" (
  seed: Int,
  count: Pinned,
  inspections: Inspections,
) {
  var bench = with_inspections(pinned(exact_fit(seed, count: 8), count), inspections)
  expect thrifty_plan(bench, clean_saw).is_complete() and fewest_to_go(bench, clean_saw) == 0
  bench.pieces[0].length = Length(bench.pieces[0].length - 0.01)
  expect not plan(bench, clean_saw).is_complete()
}

test "it counts among eight tests if one with a place competes, and among ten if it doesn't" {
  specimen = destructive("Specimen", 10)
  (placed, look) =
    (tied(specimen, near_the_break), tied(wanted("Look", 5, [:surface]), near_the_break))
  cases: [(Test, Size, Size?); 3] = [(placed, 7, 5), (placed, 8, none), (look, 10, 7)]
  for (first, others, fewest) in cases {
    bench = shaft(34, [first] + List.filled(others, specimen))
    expect fewest_to_go(bench, clean_saw) == fewest
    expect sacrifices(bench, clean_saw).is_empty()
  }
}
