// A slow model of what can be done with a bench. It shares no code with the planner, which it
// checks.
import ./bench { Bench, Test }
import ./evidence { Evidence }
import ./pieces { Saw }

// Written from NOTES.md. What happens to one piece never affects another, so this tries every way
// to divide the tests among them, and on each piece every test and a cut at every millimeter.
// With a `face_length`, the fracture face also has to end on a piece of at least that length.
pub fn can_all_be_done(bench: Bench, saw: Saw, face_length: Int? = none) -> Bool {
  stubs = bench.pieces.filter(it => it.split is none).map(it => Stub {
    start: it.start.units / 100,
    length: it.length.units / 100,
    lost: it.lost,
    face_length: if it.lost.has(:fracture) { none } else { face_length },
  })

  var model = Model { tests: bench.tests, saw }
  model.can_do(up_to(bench.tests.size).filter(it => bench.tests[it].status is :pending), stubs)
}

// The client gives up each test whose bit is set, if it's still pending.
pub fn giving_up(take bench: Bench, choice: Int) -> Bench {
  for test in bench.pending() {
    if ((choice >> test) & 1) == 1 { bench.tests[test].status = :given_up }
  }

  bench
}

// Tries every choice of tests to give up.
pub fn fewest_by_model(bench: Bench, saw: Saw) -> Int {
  var fewest: Int = bench.pending().size
  for choice in 0..1 << bench.tests.size {
    rest = giving_up(bench, choice)
    count = bench.pending().size - rest.pending().size
    if count < fewest and can_all_be_done(rest, saw) { fewest = count }
  }

  fewest
}

fn up_to(count: Size) -> List<Int> { List.filled_by(count, it => it) }

data Stub { start: Int, length: Int, lost: List<Evidence>, face_length: Int? = none }

// Counts the millimeters that lie inside a test's place.
fn Stub.inside(self, test: Test) -> Int {
  place = test.place else return @length
  up_to(Size(@length)).count(at => place.from.units <= (@start + at) * 100 < place.to.units)
}

fn Stub.without(self, kinds: [Evidence]) -> Stub {
  Stub { ..self, lost: Evidence.all.filter(it => @lost.has(it) or kinds.has(it)) }
}

type Model { tests: List<Test>, saw: Saw, known: Map<(List<Int>, Stub), Bool> = Map() }

// allow(may-not-terminate): Each call has fewer tests, fewer pieces or a shorter piece.
fn Model.can_do(edit self, tests: [Int], stubs: [Stub]) -> Bool {
  if tests.is_empty() {
    return not stubs.any(
      it => it.face_length is some(least) and (it.lost.has(:fracture) or it.length < least)
    )
  }

  first = stubs.first() else return false
  if stubs.size == 1 { return @can_do_on(tests, first) }
  for choice in 0..1 << tests.size {
    here = up_to(tests.size).filter(it => ((choice >> it) & 1) == 1).map(it => tests[it])
    if @can_do(here, [first]) and @can_do(tests.filter(it => not here.has(it)), stubs[1..]) {
      return true
    }
  }

  false
}

fn Model.can_do_on(edit self, tests: [Int], stub: Stub) -> Bool {
  key: (List<Int>, Stub) = (tests, stub)
  if @known.get(key) is some(answer) { return answer }
  answer = @has_first_step(tests, stub)
  @known[key] = answer
  answer
}

fn Model.has_first_step(edit self, tests: [Int], stub: Stub) -> Bool {
  for position in tests {
    test = copy @tests[position]
    if test.length.units > stub.inside(test) * 100 or test.needs.any(it => stub.lost.has(it)) {
      return false
    }
  }

  for position in tests {
    used = stub.without(@tests[position].destroys)
    if @can_do(tests.filter(it => it != position), [used]) { return true }
  }

  (waste, lost) = (@saw.waste.units / 100, stub.without(@saw.destroys).lost)
  for at in 1..stub.length - waste {
    far = Stub { start: stub.start + at + waste, length: stub.length - waste - at, lost }.without([
      :fracture,
    ])
    if @can_do(tests, [Stub { ..stub, length: at, lost }, far]) { return true }
  }

  false
}
