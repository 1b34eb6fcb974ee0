import random
import ./bench { cut, run, shaft, tied, wanted }
import ./lengths { Distance, Mm, Waste }
import ./places { Place }
import ./plans { after_all }
import ./search

pub fn destructive(length: Length) -> Test { wanted("A test", length, [:strength], Evidence.all) }

pub fn loose_pieces(lengths: [Length], tests: [Test]) -> Bench {
  Bench { pieces: lengths.map(length => Piece { length }), tests }
}

// Whether it finds steps. It panics unless they're safe and do every test.
fn is_allotted(bench: Bench, saw: Saw) -> Bool {
  found = steps(bench, saw) else return false
  end = after_all(bench, found) catch _ { panic("a step was refused") }
  if not end.pending().is_empty() { panic("a test was left out") }
  true
}

test "with nothing pending there's nothing to do, and it doesn't try too many tests" {
  saw = Saw { waste: 0 }
  expect steps(shaft(10, []), saw) == some([])
  ten = shaft(10, List.filled(10, destructive(1)))
  expect can_take(ten) and is_allotted(ten, saw)

  // With no effort, the search leaves it all to the allotment.
  eleven = shaft(11, List.filled(11, destructive(1)))
  expect not can_take(eleven) and not search.best_plan(eleven, saw, effort: 0).is_complete()
}

test "the test that needs the fracture face gets the near part" {
  tests = [destructive(60), wanted("Section", 20, [:fracture], Evidence.all)]
  expect steps(shaft(82, tests), Saw { waste: 2 }) == some([cut(0, 20), run(1, 1), run(0, 2)])
  expect steps(shaft(81.99, tests), Saw { waste: 2 }) is none
}

test "two tests that can follow each other share a specimen" {
  etch = wanted("Etch", 30, [:structure], [:chemistry])
  bend = wanted("Bend", 30, [:strength], Evidence.all)
  melt = wanted("Melt", 10, [:chemistry], Evidence.all)
  tests = each([etch, bend, melt], [melt, bend, etch], [bend, melt, etch])
  expect is_allotted(shaft(42, tests), Saw { waste: 2 })
  expect not is_allotted(shaft(41.99, tests), Saw { waste: 2 })
}

test "tests that can go anywhere fit before and after one that can't" {
  for (from, is_possible) in [(61, false), (62, true), (63, false)] {
    shoulder = Place { name: "Shoulder", from: Distance(from), to: Length(from + 15) }
    tests = [destructive(120), destructive(60), tied(destructive(15), shoulder)]
    expect steps(shaft(199, tests), Saw { waste: 2 }).map(found => found.size)
      == if is_possible { 5 } else { none }
  }
}

// ## Against a slow model

// A small case with one to three pieces and up to six tests, all in whole millimeters. Most tests
// destroy most things, and the pieces have about as much metal as they need, so many are tight.
pub fn small_case(seed: Int) -> (Bench, Saw) {
  var rng = random.new(seed)
  tests = List.filled_by(Size(2 + rng.below(5)), _ => some_test(edit rng, longest: 4))
  count = 1 + rng.below(3)
  metal = tests.sum(test => test.length.units / 100 + 1)
  pieces = List.filled_by(Size(count), _ => Piece {
    length: Length(3 + rng.below(metal / count)),
    lost: some_kinds(edit rng, in_ten: 1),
  })

  saw = Saw { waste: Waste(rng.below(2)), destroys: some_kinds(edit rng, in_ten: 1) }
  (Bench { pieces, tests }, saw)
}

// The same, with the pieces end to end and a little longer, and most tests tied to a place that's
// up to 5 mm longer than they require. A place may run off its piece.
pub fn with_places(take case: (Bench, Saw), seed: Int) -> (Bench, Saw) {
  var (bench, saw) = case
  var rng = random.stream(seed, 2), start: Mm = 0
  for edit piece in bench.pieces {
    (piece.start, piece.length) = (start, Length(piece.length + Mm(rng.below(5))))
    start = piece.end() + saw.waste
  }

  for edit test in bench.tests {
    if rng.below(3) == 0 { continue }
    piece = bench.pieces[rng.below(bench.pieces.size)]
    from = Distance(piece.start + Mm(rng.below(max(1, (piece.length - test.length).units / 100))))
    test.place = Place { name: "A place", from, to: Length(from + test.length + Mm(rng.below(6))) }
  }

  (bench, saw)
}

pub fn some_test(edit rng: random.Rng, longest: Int) -> Test {
  needs = [Evidence.all[rng.below(4)]] + some_kinds(edit rng, in_ten: 1)
  wanted("A test", Length(1 + rng.below(longest)), needs, some_kinds(edit rng, in_ten: 7))
}

// The first four kinds include the fracture face.
fn some_kinds(edit rng: random.Rng, in_ten: Int) -> List<Evidence> {
  var kinds = List<Evidence>()
  for kind in Evidence.all[..4] {
    if rng.below(10) < in_ten { kinds.push(kind) }
  }

  kinds
}

// Written from NOTES.md. What happens to one piece never affects another, so this tries every way
// to divide the tests among them, and on each piece every test and a cut at every millimeter.
// With a `face_length`, the fracture face also has to end on a piece of at least that length.
pub fn can_all_be_done(bench: Bench, saw: Saw, face_length: Int? = none) -> Bool {
  stubs = bench.pieces.filter(it => it.split is none).map(it => Stub {
    start: it.start.units / 100,
    length: it.length.units / 100,
    lost: it.lost,
    face_length: if it.lost.has(:fracture) { none } else { face_length },
  })

  var model = Model { tests: bench.tests, saw }
  model.can_do(up_to(bench.tests.size).filter(it => bench.tests[it].status is :pending), stubs)
}

fn up_to(count: Size) -> List<Int> { List.filled_by(count, it => it) }

data Stub { start: Int, length: Int, lost: List<Evidence>, face_length: Int? = none }

// Counts the millimeters that lie inside a test's place.
fn Stub.inside(self, test: Test) -> Int {
  place = test.place else return @length
  up_to(Size(@length)).count(at => place.from.units <= (@start + at) * 100 < place.to.units)
}

fn Stub.without(self, kinds: [Evidence]) -> Stub {
  Stub { ..self, lost: Evidence.all.filter(it => @lost.has(it) or kinds.has(it)) }
}

type Model { tests: List<Test>, saw: Saw, known: Map<(List<Int>, Stub), Bool> = Map() }

// allow(may-not-terminate): Each call has fewer tests, fewer pieces or a shorter piece.
fn Model.can_do(edit self, tests: [Int], stubs: [Stub]) -> Bool {
  if tests.is_empty() {
    return not stubs.any(
      it => it.face_length is some(least) and (it.lost.has(:fracture) or it.length < least)
    )
  }

  first = stubs.first() else return false
  if stubs.size == 1 { return @can_do_on(tests, first) }
  for choice in 0..1 << tests.size {
    here = up_to(tests.size).filter(it => ((choice >> it) & 1) == 1).map(it => tests[it])
    if @can_do(here, [first]) and @can_do(tests.filter(it => not here.has(it)), stubs[1..]) {
      return true
    }
  }

  false
}

fn Model.can_do_on(edit self, tests: [Int], stub: Stub) -> Bool {
  key: (List<Int>, Stub) = (tests, stub)
  if @known.get(key) is some(answer) { return answer }
  answer = @has_first_step(tests, stub)
  @known[key] = answer
  answer
}

fn Model.has_first_step(edit self, tests: [Int], stub: Stub) -> Bool {
  for position in tests {
    test = copy @tests[position]
    if test.length.units > stub.inside(test) * 100 or test.needs.any(it => stub.lost.has(it)) {
      return false
    }
  }

  for position in tests {
    used = stub.without(@tests[position].destroys)
    if @can_do(tests.filter(it => it != position), [used]) { return true }
  }

  (waste, lost) = (@saw.waste.units / 100, stub.without(@saw.destroys).lost)
  for at in 1..stub.length - waste {
    far = Stub { start: stub.start + at + waste, length: stub.length - waste - at, lost }.without([
      :fracture,
    ])
    if @can_do(tests, [Stub { ..stub, length: at, lost }, far]) { return true }
  }

  false
}

test "it finds safe steps just when the model says that there are some" (seed: Int) {
  (bench, saw) = small_case(seed)
  expect is_allotted(bench, saw) == can_all_be_done(bench, saw)
}

test "it does so with places too" (seed: Int) {
  (bench, saw) = with_places(small_case(seed), seed)
  expect is_allotted(bench, saw) == can_all_be_done(bench, saw)
}

// A wasteful recipe only shows when there's no metal to spare.
test "as one piece grows, it finds steps at the same length as the model" (seed: Int) {
  var (bench, saw) = small_case(seed)
  for length in 1..=30 {
    bench.pieces[0].length = Length(length)
    if is_allotted(bench, saw) { break }
  }

  expect is_allotted(bench, saw) == can_all_be_done(bench, saw)
  bench.pieces[0].length = Length.of(bench.pieces[0].length - 1) else return
  expect not can_all_be_done(bench, saw)
}

test "the small cases are a fair mix of possible and impossible" {
  has_places = each(false, true)
  possible = up_to(200).count(seed => {
    (bench, saw) = if has_places { with_places(small_case(seed), seed) } else { small_case(seed) }
    is_allotted(bench, saw)
  })

  expect 60 <= possible <= 140
}
