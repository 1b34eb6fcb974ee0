import codec
import sha256
import ./drawn_cases {
  case_with_long_face, case_with_one_face, everyday_case, exact_fit, small_case, with_places,
  Everyday,
}
import ./lengths { Length }
import ./outcomes { as_shown, face_left, outcome, step_by_step }
import ./planner { fewest_to_go, plan, sacrifices, thrifty_plan }
import ./plans { after_all }
import ./samples { clean_saw, cut, destructive, face_aside, place, shaft, tied, wanted }
import ./slow_model { can_all_be_done }

// ## Following the order, which is worked out afresh after each step

test "following the order a step at a time gets every test done, if that's possible" (seed: Int) {
  (bench, saw) = with_places(small_case(seed), seed)
  expect step_by_step(bench, saw).pending().is_empty() == can_all_be_done(bench, saw)
}

test "an order that does everything still does after each of its steps" (
  seed: Int,
  count: Everyday,
) {
  (bench, saw) = (everyday_case(seed, count), Saw { waste: each(0, 2), destroys: [:stress] })
  expect step_by_step(bench, saw).pending().is_empty() == (fewest_to_go(bench, saw) == 0)
}

test "following an order does as well by the tests and the face as it showed, and no better" (
  seed: Int,
  count: Everyday,
) {
  (bench, saw) = (everyday_case(seed, count), Saw { waste: each(0, 2), destroys: [:stress] })
  expect outcome(step_by_step(bench, saw)) == outcome(as_shown(bench, saw))
}

// ## The face's margin, past the limit

// Piece 0 has the face, and 3 mm more than it takes to cut the first test's specimen from it.
fn tempting_case(count: Size, far: Length) -> Bench {
  face_aside(125, far, List.filled(count, destructive("Tensile", 120)))
}

test "past the limit, it still leaves the face 10 mm with metal to spare, for up to twenty tests" {
  set_time_limit(2m)
  bench = tempting_case(each(11, 20), far: 3_000)
  expect face_left(as_shown(bench, clean_saw)) == 125
  expect outcome(step_by_step(bench, clean_saw)) == :face_on_10_mm
}

test "with more than twenty, it doesn't try for those 10 mm" {
  bench = tempting_case(21, far: 3_000)
  expect thrifty_plan(bench, clean_saw).steps.first() == cut(0, 3)
}

// The search finds a plan that leaves the face 10 mm. If the order began with that, the planner
// would later find no way to do the rest.
test "past the limit, no test is left undone for the sake of those 10 mm" {
  hardness =
    wanted("Hardness", 71, [:structure, :strength], [:fracture, :deposits, :surface, :stress])
  tests = [
    destructive("Specimen", 68),
    destructive("Specimen", 90),
    wanted("SEM", 4, [:fracture], [:deposits]),
    tied(wanted("Swab", 3, [:deposits]), place(164, 217)),
    destructive("Specimen", 40),
    destructive("Specimen", 15),
    hardness,
    tied(destructive("Specimen", 52), place(357, 458)),
    destructive("Specimen", 19),
    destructive("Specimen", 91),
    destructive("Specimen", 36),
    destructive("Specimen", 58),
    tied(wanted("Swab", 16, [:deposits]), place(482, 548)),
    destructive("Specimen", 83),
  ]

  bench = after_all(shaft(641, tests), [cut(0, 526), cut(1, 278), cut(3, 161)])
  expect outcome(step_by_step(bench, clean_saw)) is :face_on_less | :face_on_10_mm
}

// The bench after following the order that takes no account of the face's 10 mm.
fn without_margin(take bench: Bench, saw: Saw) -> Bench {
  for _ in 0..=3 * bench.tests.size {
    plain = plan(bench, saw)
    if not plain.is_complete() { return bench }
    step = before_margin(bench, saw, plain.steps).first() else return bench
    bench = after_planned(bench, [step])
  }

  panic("the order took over two cuts for each test")
}

type Many = Size where 9 <= it <= 14

test "past the limit, following the order never ends worse than it would without those 10 mm" (
  seed: Int,
  count: Many,
) {
  set_time_limit(2m)
  bench = everyday_case(seed, count)
  expect Int(outcome(step_by_step(bench, clean_saw)))
    >= Int(outcome(without_margin(bench, clean_saw)))
}

// ## Pinned answers

fn answers(bench: Bench, saw: Saw) -> Text {
  steps = thrifty_plan(bench, saw).steps.map(step => match step {
    :cut(cut) => "cut {cut.piece} at {cut.near_length}"
    :run(run) => "run {run.test} on {run.piece}"
  })

  lists =
    [plan(bench, saw).left, sacrifices(bench, saw)].map(tests => tests.map(it => "{it}").join(","))
  "{steps.join(", ")}; {lists.join("; ")}; {fewest_to_go(bench, saw) else 99}\n"
}

// Only a change that's meant to alter the order or the drawn cases should replace a digest.
test "with no places, the answers and the order match their digest" {
  set_time_limit(2m)
  var hash = sha256.Sha256()
  for seed in 0..300 {
    for (bench, saw) in [small_case(seed), case_with_one_face(seed)] {
      hash.add(answers(bench, saw))
    }

    if seed < 10 { hash.add(answers(exact_fit(seed), clean_saw)) }
  }

  expect codec.hex(hash.digest()[..8]) == "02e0e19160381a29"
}

test "with places, the answers and the order match their digest" {
  set_time_limit(2m)
  var hash = sha256.Sha256()
  for seed in 0..200 {
    for case in [small_case(seed), case_with_one_face(seed), case_with_long_face(seed)] {
      (bench, saw) = with_places(case, seed)
      hash.add(answers(bench, saw))
    }
  }

  expect codec.hex(hash.digest()[..8]) == "5396eb5648bffa0a"
}

// These have up to 23 tests, half of them with places, so they also pin what's done past the limit.
test "on everyday cases, the answers and the order match their digest" {
  set_time_limit(2m)
  var hash = sha256.Sha256()
  for seed in 0..240 {
    bench = everyday_case(seed, count: Size(seed % 24))
    hash.add(answers(bench, Saw { waste: 2, destroys: [:stress] }))
  }

  expect codec.hex(hash.digest()[..8]) == "cd0d00ca89791fdc"
}
