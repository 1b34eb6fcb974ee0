import ./drawn_cases { small_case, with_places }
import ./lengths { Distance }
import ./places { Place }
import ./plans { after_all }
import ./samples { cut, destructive, run, shaft, tied, wanted }
import ./search
import ./slow_model { can_all_be_done }

// Whether it finds steps. It panics unless they're safe and do every test.
fn is_allotted(bench: Bench, saw: Saw) -> Bool {
  found = steps(bench, saw) else return false
  end = after_all(bench, found) catch _ { panic("a step was refused") }
  if not end.pending().is_empty() { panic("a test was left out") }
  true
}

test "with nothing pending there's nothing to do, and it doesn't try too many tests" {
  saw = Saw { waste: 0 }
  expect steps(shaft(10, []), saw) == some([])
  ten = shaft(10, List.filled(10, destructive("A test", 1)))
  expect can_take(ten) and is_allotted(ten, saw)

  // With no effort, the search leaves it all to the allotment.
  eleven = shaft(11, List.filled(11, destructive("A test", 1)))
  expect not can_take(eleven) and not search.best_plan(eleven, saw, effort: 0).is_complete()
}

test "the test that needs the fracture face gets the near part" {
  tests = [destructive("A test", 60), wanted("Section", 20, [:fracture], Evidence.all)]
  expect steps(shaft(82, tests), Saw { waste: 2 }) == some([cut(0, 20), run(1, 1), run(0, 2)])
  expect steps(shaft(81.99, tests), Saw { waste: 2 }) is none
}

test "two tests that can follow each other share a specimen" {
  etch = wanted("Etch", 30, [:structure], [:chemistry])
  bend = wanted("Bend", 30, [:strength], Evidence.all)
  melt = wanted("Melt", 10, [:chemistry], Evidence.all)
  tests = each([etch, bend, melt], [melt, bend, etch], [bend, melt, etch])
  expect is_allotted(shaft(42, tests), Saw { waste: 2 })
  expect not is_allotted(shaft(41.99, tests), Saw { waste: 2 })
}

test "tests that can go anywhere fit before and after one that can't" {
  for (from, is_possible) in [(61, false), (62, true), (63, false)] {
    shoulder = Place { name: "Shoulder", from: Distance(from), to: Length(from + 15) }
    tests = [
      destructive("A test", 120),
      destructive("A test", 60),
      tied(destructive("A test", 15), shoulder),
    ]
    expect steps(shaft(199, tests), Saw { waste: 2 }).map(found => found.size)
      == if is_possible { 5 } else { none }
  }
}

// ## Against a slow model

test "it finds safe steps just when the model says that there are some" (seed: Int) {
  (bench, saw) = small_case(seed)
  expect is_allotted(bench, saw) == can_all_be_done(bench, saw)
}

test "it does so with places too" (seed: Int) {
  (bench, saw) = with_places(small_case(seed), seed)
  expect is_allotted(bench, saw) == can_all_be_done(bench, saw)
}

// A wasteful recipe only shows when there's no metal to spare.
test "as one piece grows, it finds steps at the same length as the model" (seed: Int) {
  var (bench, saw) = small_case(seed)
  for length in 1..=30 {
    bench.pieces[0].length = Length(length)
    if is_allotted(bench, saw) { break }
  }

  expect is_allotted(bench, saw) == can_all_be_done(bench, saw)
  bench.pieces[0].length = Length.of(bench.pieces[0].length - 1) else return
  expect not can_all_be_done(bench, saw)
}

test "the small cases are a fair mix of possible and impossible" {
  has_places = each(false, true)
  possible = List.filled_by(200, seed => seed).count(seed => {
    (bench, saw) = if has_places { with_places(small_case(seed), seed) } else { small_case(seed) }
    is_allotted(bench, saw)
  })

  expect 60 <= possible <= 140
}
