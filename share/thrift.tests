import ./bans { no_bans }
import ./bench { Test }
import ./drawn_cases { case_with_one_face, with_places }
import ./lengths { Distance, Length, Mm }
import ./outcomes { as_shown, step_by_step, stretches_in_order, stretches_used }
import ./pieces { Piece }
import ./planner { thrifty_plan }
import ./samples {
  clean_saw, cut, deposits_and_cleaning, destructive, faceless, keyway, loose_pieces,
  near_the_break, place, run, section, shaft, tied, wanted,
}
import ./search { usual_effort }
import ./slow_model { can_all_be_done }

test "a thrifty plan cuts a specimen from the far end, but not to save a scrap or to clean" {
  bench = shaft(400, [destructive("Tensile", 120)])
  expect thrifty_plan(bench, clean_saw).steps == [cut(0, 278), run(0, 2)]
  expect thrifty_plan(faceless(200, bench.tests), clean_saw).steps == [run(0, 0)]
  expect thrifty_plan(deposits_and_cleaning(), clean_saw).steps == [run(0, 0), run(1, 0)]
}

// ## Specimens from places

test "a specimen is just long enough and as far along as it can be, but keeps a stub" {
  for (at, used) in [
    (keyway, "165 to 180 mm"),
    (near_the_break, "15 to 30 mm"),
    (place(300, 400), "385 to 400 mm"),
    (place(300, 398), "383 to 400 mm"),
    (place(300, 397.99), "382.99 to 397.99 mm"),
    (place(0, 17), "0 to 17 mm"),
    (place(0, 17.01), "2.01 to 17.01 mm"),
  ] {
    expect stretches_in_order(shaft(400, [tied(section(15), at)])) == [used]
  }
}

test "no specimen is cut to save a scrap or to clean, or if the saw would spoil it" {
  cleaning = wanted("Cleaning", 15, [:surface], [:deposits])
  for bench in [
    faceless(32, [tied(section(15), near_the_break)]),
    shaft(400, [tied(cleaning, keyway)]),
  ] {
    expect thrifty_plan(bench, clean_saw).steps == [run(0, 0)]
  }

  hot_saw = Saw { waste: 2, destroys: [:structure] }
  expect thrifty_plan(shaft(400, [tied(section(15), keyway)]), hot_saw).steps == [run(0, 0)]
}

test "a specimen that needs the fracture face reaches back to it" {
  origin = wanted("Origin", 15, [:fracture], Evidence.all)
  expect stretches_in_order(shaft(400, [tied(origin, keyway)])) == ["0 to 155 mm"]
}

test "a test that can go anywhere leaves the far end to one whose place it is" {
  tests = [destructive("Bend", 10), tied(destructive("Impact", 15), place(360, 400))]
  expect stretches_in_order(shaft(400, tests)) == ["373 to 383 mm", "385 to 400 mm"]
}

test "a specimen moves, or grows, for a test that's in the way" {
  impact = tied(destructive("Impact", 19), keyway)
  expect stretches_in_order(shaft(400, [impact, destructive("Tensile", 239)]))
    == ["140 to 159 mm", "161 to 400 mm"]
  expect stretches_in_order(shaft(400, [tied(section(15), keyway), destructive("Tensile", 300)]))
    == ["100 to 400 mm", "100 to 400 mm"]
  expect stretches_in_order(shaft(400, [tied(section(30), keyway), impact, impact]))
    == ["140 to 180 mm", "161 to 180 mm", "140 to 159 mm"]
}

// The search misses the way to fit these six, so the plan comes from the allotment.
test "a test with a place gets its specimen even where the other tests are hard to fit" {
  tests = [80, 55, 60, 60, 80, 120].map(length => destructive("Specimen", Length(length)))
  var bench = loose_pieces([400, 172, 127, 192], [tied(section(15), keyway)] + tests)
  bench.pieces[0].lost = [:strength]
  for i, edit piece in bench.pieces[1..] {
    (piece.start, piece.lost) = (Mm(500 + 200 * i), [:fracture])
  }

  expect not search.depth_first(bench, clean_saw, usual_effort, no_bans, is_thrifty: true)
    .is_complete()
  expect step_by_step(bench, clean_saw).pending().is_empty()
  expect stretches_used(as_shown(bench, clean_saw))[0] == "165 to 180 mm"
}

test "a specimen waits for a test that has to come before any cut" {
  heating = wanted("Heating", 150, [:stress], [:stress])
  bench = shaft(400, [tied(section(15), keyway), heating])
  end = as_shown(bench, Saw { waste: 2, destroys: [:stress] })
  expect stretches_used(end) == ["165 to 180 mm", "0 to 400 mm"]
}

test "a specimen that two tests have to follow is cut down to what the three need" {
  tests = [
    tied(section(40), keyway),
    tied(destructive("Impact", 30), place(120, 150)),
    tied(destructive("Impact", 30), place(170, 200)),
  ]
  bench = shaft(400, tests)
  expect stretches_used(as_shown(bench, clean_saw))
    == ["120 to 200 mm", "120 to 150 mm", "170 to 200 mm"]
}

test "twenty tests are planned around their places, though that's too many to be sure" {
  tests = List.filled_by(20, i => {
    test = destructive("Specimen", 10)
    if i % 2 == 0 { test } else { tied(test, place(Distance(20 * i), Length(20 * i + 12))) }
  })

  expect thrifty_plan(shaft(400, tests), clean_saw).is_complete()
}

// ## Against the slow model

fn would_waste(test: Test, piece: Piece, saw: Saw) -> Bool {
  test.place is not none
    and test.destroys.any(kind => kind != :deposits)
    and piece.length > test.length * 2 + saw.waste
    and not test.needs.any(kind => saw.destroys.has(kind))
}

// There's no face here, since keeping that comes before a specimen.
test "if the tests with places could all have specimens of their own, none wastes a piece" (
  seed: Int,
) {
  var (bench, saw) = with_places(case_with_one_face(seed), seed)
  bench.pieces[0].lost = evidence.union(bench.pieces[0].lost, [:fracture])
  var apart = copy bench
  for edit test in apart.tests {
    if bench.pieces.any(piece => would_waste(test, piece, saw)) { test.destroys = Evidence.all }
  }

  if not can_all_be_done(apart, saw) { return }
  end = as_shown(bench, saw)
  for test in end.tests {
    :done(piece) = test.status else panic("every test can be done")
    expect not would_waste(test, end.pieces[piece], saw)
  }
}
