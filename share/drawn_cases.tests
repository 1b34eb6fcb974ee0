// Cases that are drawn from a seed. The digests in order.tests depend on just what these draw.
import random
import ./bench { Bench, Test }
import ./evidence { Evidence }
import ./lengths { Distance, Length, Mm, Waste }
import ./pieces { Piece, Saw }
import ./places { Place }
import ./planner { plan }
import ./plans { after_all, after_planned }
import ./samples { clean_saw, cut, destructive, loose_pieces, place, section, shaft, wanted }

// ## Small enough for the slow model

// A small case with one to three pieces and up to six tests, all in whole millimeters. Most tests
// destroy most things, and the pieces have about as much metal as they need, so many are tight.
pub fn small_case(seed: Int) -> (Bench, Saw) {
  var rng = random.new(seed)
  tests = List.filled_by(Size(2 + rng.below(5)), _ => some_test(edit rng, longest: 4))
  count = 1 + rng.below(3)
  metal = tests.sum(test => test.length.units / 100 + 1)
  pieces = List.filled_by(Size(count), _ => Piece {
    length: Length(3 + rng.below(metal / count)),
    lost: some_kinds(edit rng, in_ten: 1),
  })

  saw = Saw { waste: Waste(rng.below(2)), destroys: some_kinds(edit rng, in_ten: 1) }
  (Bench { pieces, tests }, saw)
}

// The same, with the pieces end to end and a little longer, and most tests tied to a place that's
// up to 5 mm longer than they require. A place may run off its piece.
pub fn with_places(take case: (Bench, Saw), seed: Int) -> (Bench, Saw) {
  var (bench, saw) = case
  var rng = random.stream(seed, 2), start: Mm = 0
  for edit piece in bench.pieces {
    (piece.start, piece.length) = (start, Length(piece.length + Mm(rng.below(5))))
    start = piece.end() + saw.waste
  }

  for edit test in bench.tests {
    if rng.below(3) == 0 { continue }
    piece = bench.pieces[rng.below(bench.pieces.size)]
    from = Distance(piece.start + Mm(rng.below(max(1, (piece.length - test.length).units / 100))))
    test.place = Place { name: "A place", from, to: Length(from + test.length + Mm(rng.below(6))) }
  }

  (bench, saw)
}

// Runs a test both without places and with them.
pub fn either_way(take case: (Bench, Saw), seed: Int) -> (Bench, Saw) {
  if each(false, true) { with_places(case, seed) } else { case }
}

// A small case in which only the first piece can have the face, and few tests need it.
pub fn case_with_one_face(seed: Int) -> (Bench, Saw) {
  var (bench, saw) = small_case(seed)
  var rng = random.stream(seed, 1)
  for edit piece in bench.pieces[1..] {
    piece.lost = evidence.union(piece.lost, [:fracture])
    piece.length = Length(piece.length + Mm(rng.below(4)))
  }

  for edit test in bench.tests {
    if test.needs.has(:fracture) and rng.below(4) > 0 { test.needs = [:surface] }
  }

  (bench, saw)
}

// A small case whose first piece is longer, so that it often has about 10 mm to spare.
pub fn case_with_long_face(seed: Int) -> (Bench, Saw) {
  var (bench, saw) = case_with_one_face(seed)
  var rng = random.stream(seed, 3)
  bench.pieces[0].length = Length(bench.pieces[0].length + Mm(3 + rng.below(8)))
  (bench, saw)
}

pub fn some_test(edit rng: random.Rng, longest: Int) -> Test {
  needs = [Evidence.all[rng.below(4)]] + some_kinds(edit rng, in_ten: 1)
  wanted("A test", Length(1 + rng.below(longest)), needs, some_kinds(edit rng, in_ten: 7))
}

// The first four kinds include the fracture face.
fn some_kinds(edit rng: random.Rng, in_ten: Int) -> List<Evidence> {
  var kinds = List<Evidence>()
  for kind in Evidence.all[..4] {
    if rng.below(10) < in_ten { kinds.push(kind) }
  }

  kinds
}

// ## Too large for it

// Specimens in a random order, on up to five pieces that have no metal to spare.
pub fn exact_fit(seed: Int, count: Size = 10) -> Bench {
  var rng = random.new(seed)
  tests = List.filled_by(count, _ => destructive("Specimen", Length(10 + rng.below(110))))
  var lengths = List<Mm>.filled(Size(2 + rng.below(4)), 0)
  for test in tests {
    lengths[rng.below(lengths.size)] += test.length + clean_saw.waste
  }

  loose_pieces(lengths.filter_map(length => Length.of(length - clean_saw.waste)), tests)
}

// Ties each of the first `count` tests to just the stretch where it lies in a tight plan.
pub fn pinned(take bench: Bench, count: Size) -> Bench {
  var start: Mm = 0
  for edit piece in bench.pieces { (piece.start, start) = (start, start + piece.length + 2) }
  end = after_all(bench, plan(bench, clean_saw).steps) catch _ { panic("a plan's steps are safe") }
  for test in 0..count {
    :done(position) = end.tests[test].status else panic("the plan is complete")
    piece = end.pieces[position]
    bench.tests[test].place = Place {
      name: "A place",
      from: Distance(piece.start),
      to: Length(piece.end()),
    }
  }

  bench
}

// Tests much like the common ones, to the hundredth, on a shaft that may have been cut in two.
pub fn everyday_case(seed: Int, count: Size) -> Bench {
  var rng = random.new(seed), bench = shaft(400, [])
  if rng.below(2) == 0 {
    bench = after_planned(bench, [cut(0, Length(Mm.units(1 + rng.below(39_000))))])
  }

  kinds: List<Test> = [
    section(1),
    destructive("Specimen", 1),
    wanted("Cleaning", 1, [:surface], [:deposits]),
    wanted("Origin", 1, [:fracture], [:deposits, :surface]),
    wanted("Heating", 1, [:stress], [:stress]),
  ]

  for _ in 0..count {
    var test = Test { ..kinds[rng.below(5)], length: Length(Mm.units(1 + rng.below(9_000))) }
    from = Mm.units(rng.below(30_000))
    if rng.below(2) == 0 {
      test.place =
        place(Distance(from), Length(min(400, from + test.length + Mm.units(rng.below(4_000)))))
    }

    _ = bench.list(test) catch _ { continue }
  }

  bench
}

pub type Everyday = Size where it <= 8
