import ./samples { cut, deposits_and_cleaning, keyway, near_the_break, run, shaft, tied, wanted }

test "cleaning has to wait for the test that needs the deposits" {
  bench = deposits_and_cleaning()
  expect bench.refusal(run(1, 0)) == :strands([0])
  expect bench.safe_pieces(0) == [0] and bench.safe_pieces(1).is_empty()
  expect bench.after_safe(run(0, 0)).safe_pieces(1) == [0]
}

test "or until a piece with deposits has been cut off, or that test is given up" {
  var bench = deposits_and_cleaning()
  expect bench.after_safe(cut(0, 20)).safe_pieces(1) == [1]
  bench.give_up(0)
  expect bench.safe_pieces(1) == [0]
}

test "a spare piece only counts if it's long enough, to the hundredth" {
  bench = deposits_and_cleaning()
  expect bench.after_safe(cut(0, 88)).safe_pieces(1) == [1]
  expect bench.after_safe(cut(0, 88.01)).safe_pieces(1).is_empty()
}

test "a cut is refused if it leaves no piece long enough, or the saw spoils them both" {
  bench = deposits_and_cleaning()
  expect bench.refusal(cut(0, 19.99)) == :strands([1])
  expect bench.refusal(cut(0, 50, [:deposits])) == :strands([0])
  expect bench.refusal(cut(0, 5, [:deposits])) == :strands([0, 1])
}

test "a test may destroy what only it needs" {
  bench = shaft(100, [wanted("Tensile", 100, [:strength], Evidence.all)])
  expect bench.after_safe(run(0, 0)).pieces[0].lost == Evidence.all
}

test "a step that makes no sense is refused" {
  bench = deposits_and_cleaning().after_safe(cut(0, 20)).after_safe(run(0, 2))
  expect bench.refusal(each(cut(3, 1), run(2, 1), run(1, 3))) == :unknown
  expect bench.refusal(cut(0, 30)) == :already_cut(0)
    and bench.refusal(run(1, 0)) == :already_cut(0)
  expect bench.refusal(cut(1, 18)) == :too_short_to_cut(1)
  expect bench.refusal(run(0, 2)) == :not_pending(0)
  expect bench.refusal(run(1, 2)) == :unsuitable(Run { test: 1, piece: 2 })
}

test "a test is listed only while a piece suits it, and given up only while it's pending" {
  var bench = deposits_and_cleaning().after_safe(run(0, 0)).after_safe(run(1, 0))
  expect bench.list(wanted("More deposits", 1, [:deposits])) fails Refusal.no_piece_suits
  expect bench.list(wanted("Too long", 100.01, [:shape])) fails Refusal.no_piece_suits
  expect bench.list(wanted("Runout", 100, [:shape])) == 2
  expect bench.give_up(1) fails Refusal.not_pending(1)
}

// ## Places

test "evidence elsewhere on the shaft is no spare for a test with a place" {
  deposits = tied(wanted("Deposits", 15, [:deposits]), near_the_break)
  sem = wanted("SEM", 20, [:fracture], [:deposits])
  var bench = shaft(400, [deposits, sem]).after_safe(cut(0, 50))
  expect bench.refusal(run(1, 1)) == :strands([0])
  expect bench.refusal(run(0, 2)) == :unsuitable(Run { test: 0, piece: 2 })
  if each(true, false) { bench = bench.after_safe(run(0, 1)) } else { bench.give_up(0) }
  expect bench.safe_pieces(1) == [1]
}

test "a test as long as its place needs it whole, to the hundredth" {
  bench = shaft(400, [tied(wanted("Cracks", 40, [:surface]), keyway)])
  for near in [138, 180] { expect bench.refusal(cut(0, Length(near))) is none }
  expect bench.refusal(cut(0, each(138.01, 160, 179.99))) == :strands([0])
  expect bench.refusal(:cut(Cut { piece: 0, near_length: 140, saw: Saw { waste: 0 } })) is none
}

test "a shorter test can use any part of its place that's long enough" {
  var bench = shaft(400, [])
  section = tied(wanted("Section", 15, [:structure]), keyway)
  expect bench.list(Test { ..section, length: 40.01 }) fails Refusal.too_little_at(keyway)
  expect bench.list(Test { ..section, length: 400.01 }) fails Refusal.no_piece_suits

  bench = bench.after_safe(cut(0, 155))
  expect bench.list(Test { ..section, length: 23.01 }) fails Refusal.too_little_at(keyway)
  lengths: List<Length> = [15, 15.01, 23]
  for length in lengths { _ = bench.list(Test { ..section, length }) }
  expect bench.pending().map(test => bench.safe_pieces(test)) == [[1, 2], [2], [2]]
}

// ## Corrections

fn marked_shaft(tests: [Test]) -> Bench {
  Bench { ..shaft(400, tests), places: [near_the_break, keyway] }
}

test "a place's own tests follow its correction, whatever their status, and nothing else changes" {
  etch = wanted("Etch", 15, [:surface])
  at_keyway = tied(etch, keyway)
  var bench = marked_shaft([at_keyway, at_keyway, at_keyway, tied(etch, near_the_break), etch])
    .after_safe(cut(0, 155))
    .after_safe(run(0, 1))
  bench.give_up(1)
  (was, moved) = (copy bench, Place { name: "Drive keyway", from: 150, to: 190 })
  bench.correct(1, moved)
  expect bench.places == [near_the_break, moved] and bench.pieces == was.pieces
  expect bench.tests == was.tests[..3].map(test => tied(test, moved)) + was.tests[3..]
  expect was.safe_pieces(2) == [1, 2] and bench.safe_pieces(2) == [2]
}

test "a corrected place is checked as a new one is, but may keep its own name" {
  var bench = marked_shaft([])
  expect bench.correct(1, Place { ..keyway, from: 180 }) fails Refusal.backward_place
  expect bench.correct(1, Place { ..keyway, to: 400.01 }) fails Refusal.place_beyond_shaft
  expect bench.correct(1, Place { ..keyway, name: "near the BREAK" }) fails Refusal.name_taken(0)
  expect bench.correct(0, Place { ..near_the_break, name: "keyway" }) fails Refusal.name_taken(1)
  expect bench == marked_shaft([])
  bench.correct(1, Place { name: "KEY WAY", from: 0, to: 400 })
}

test "a correction can't take a pending test's last piece, to the hundredth" {
  var bench = marked_shaft([tied(wanted("Cracks", 40, [:surface]), keyway)])
    .after_safe(cut(0, 185))
    .after_safe(cut(2, 100, [:surface]))

  // It would be too short, cut into, or on metal that has lost the evidence.
  wrong = each(
    Place { ..keyway, to: 179.99 },
    Place { ..keyway, from: 145.01, to: 190 },
    Place { ..keyway, from: 200, to: 240 },
  )

  bench.correct(1, Place { ..keyway, from: 145, to: 190 })
  was = copy bench
  expect bench.correct(1, wrong) fails Refusal.strands([0])
  expect bench == was

  if each(true, false) { bench = bench.after_safe(run(0, 1)) } else { bench.give_up(0) }
  bench.correct(1, wrong)
}

// ## Generated histories

type Small = Int where 1 <= it <= 24
type Few = Int where 0 <= it <= 4

type Attempt =
  | list(length: Small, needs: Evidence, destroys: List<Evidence>, place: (Small, Small)?)
  | give_up(test: Few)
  | correct(place: Few, from: Small, size: Small)
  | cut(piece: Few, at: Small, destroys: Evidence?)
  | run(test: Few, piece: Few)

fn place_at(position: Size, from: Small, size: Small) -> Place {
  Place { name: "Place {position}", from: lengths.Distance(from), to: Length(from + size) }
}

fn attempt(edit bench: Bench, tried: Attempt) {
  match tried {
    :list(length, needs, destroys, stretch) => {
      place = stretch.map(((from, size)) => place_at(bench.places.size, from, size))
      if place is some(new) { _ = bench.mark(new) }
      _ = bench.list(Test { ..wanted("A test", Length(length), [needs], destroys), place })
    }
    :give_up(test) => bench.give_up(test)
    :correct(place, from, size) => if place < bench.places.size {
      bench.correct(place, place_at(place, from, size))
    }
    :cut(piece, at, destroys) => bench =
      bench.after_safe(cut(piece, Length(at), if destroys is some(kind) { [kind] } else { [] }))
    :run(test, piece) => bench = bench.after_safe(run(test, piece))
  }
}

test "whatever is tried, the metal adds up and every pending test keeps a piece" (
  attempts: List<Attempt>,
) {
  var bench = shaft(60, [])
  for tried in attempts {
    before = copy bench
    attempt(edit bench, tried) catch _ {}
    expect (bench == before) == (bench.revision() == before.revision())

    var metal: Mm = 0
    for piece in bench.pieces { metal += piece.split?.waste else piece.length }
    expect metal == 60
    expect bench.tests.filter_map(test => copy test.place).all(place => bench.places.has(place))

    for test in bench.tests.filter(it => it.status is :pending) {
      (from, to) = (Mm(test.place?.from else 0), Mm(test.place?.to else 60))
      whole = bench.pieces.filter(it => {
        it.split is none and min(it.start + it.length, to) - max(it.start, from) >= test.length
      })

      expect whole.any(piece => not piece.lost.has(test.needs[0]))
    }
  }
}
