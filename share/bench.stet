// A shaft's pieces, the tests that are wanted of it, and which steps are safe. The server enforces
// these answers, and the page uses the same code to show them before anything is recorded.
import ./bench_spec {
  can_be_corrected, can_be_marked, has_one_more_place, has_one_more_test, has_room, is_corrected,
  is_given_up, is_outcome, is_possible, is_safe, metal, would_strand,
}
import ./evidence { Evidence }
import ./lengths { Length, Mm }
import ./pieces { Cut, Piece, Saw, Split }
import ./places { Place }
import ./texts { Remark, Title }

pub type Status = pending | done(piece: Size) | given_up

pub data Test {
  name: Title,
  question: Remark = "",
  length: Length,
  needs: List<Evidence>,
  destroys: List<Evidence> = [],
  status: Status = :pending,
  place: Place? = none,  // A copy, which `set_place` keeps up. It's none if anywhere will do.
}

// A test as the analyst describes it.
pub data NewTest {
  name: Title,
  question: Remark = "",
  length: Length,
  needs: List<Evidence>,
  destroys: List<Evidence> = [],
  place: Size? = none,  // its position among the case's places
}

// Pieces, tests and places are known by their positions, since none is ever removed.
pub data Bench {
  pieces: List<Piece>,
  tests: List<Test> = [],
  places: List<Place> = [],
  corrections: List<Size> = [],  // which place each was of, oldest first
}

pub data Run { test: Size, piece: Size }
pub type Step = cut(Cut) | run(Run)

pub fn Step.piece(self) -> Size {
  match self {
    :cut(cut) => cut.piece
    :run(run) => run.piece
  }
}

pub type Refusal =
  | unknown  // There's no such piece or test.
  | already_cut(piece: Size)
  | too_short_to_cut(piece: Size)
  | not_pending(test: Size)
  | unsuitable(Run)
  | no_piece_suits
  | too_little_at(Place)        // A piece would suit the test, but for its place.
  | strands(tests: List<Size>)  // These would be left with no suitable piece.
  | backward_place              // It doesn't end after it begins.
  | place_beyond_shaft
  | name_taken(place: Size)

pub fn suits(piece: Piece, test: Test) -> Bool {
  claim result
    == (piece.split is none
      and has_room(test, piece.start.units, piece.start.units + piece.length.units)
      and every kind in test.needs { not piece.lost.has(kind) })

  piece.is_on_bench()
    and test.usable_length(piece) >= test.length
    and not evidence.overlap(test.needs, piece.lost)
}

// How much of a piece counts toward the length that this test requires.
pub fn Test.usable_length(self, piece: Piece) -> Mm {
  if @place is some(place) { place.length_on(piece) } else { piece.length }
}

pub fn Bench.can_serve(self, test: Test) -> Bool {
  claim result == (any piece in @pieces { suits(piece, test) })

  @pieces.any(piece => suits(piece, test))
}

pub fn Bench.pieces_for(self, test: Test) -> List<Size> {
  claim every piece: Size {
    result.has(piece) == (piece < @pieces.size and suits(@pieces[piece], test))
  }

  positions(@pieces, piece => suits(piece, test))
}

pub fn Bench.pending(self) -> List<Size> {
  claim every test: Size { result.has(test) == (@tests.get(test)?.status == :pending) }

  positions(@tests, test => test.status is :pending)
}

pub fn Bench.heeds_places(self) -> Bool {
  @tests.any(test => test.status is :pending and test.place is not none)
}

pub fn Bench.destroys_face(self, run: Run) -> Bool {
  @pieces[run.piece].has_face() and @tests[run.test].destroys.has(:fracture)
}

pub fn Bench.on_bench(self) -> List<Size> { positions(@pieces, piece => piece.is_on_bench()) }

pub fn positions<T>(items: [T], is_wanted: fn(T) -> Bool) -> List<Size> {
  claim every at: Size { result.has(at) == (at < items.size and is_wanted(items[at])) }
  claim every i in 1..result.size { result[i - 1] < result[i] }

  var found = List<Size>()
  for position, item in items {
    if is_wanted(item) { found.push(position) }
  }

  found
}

pub fn Bench.is_new(self) -> Bool {
  @tests.is_empty() and @pieces.size == 1 and @pieces[0].is_on_bench()
}

// This goes up with every change to the bench, and `State.rules` holds the server to that. An edit
// of the usual saw leaves it alone, so it takes a `Setup` to tell whether a step is out of date.
pub fn Bench.revision(self) -> Int {
  settled = @tests.count(test => test.status is not :pending)
  @pieces.size + @places.size + @corrections.size + @tests.size + settled
}

// All that the form for a step goes by: the bench's revision, and the case's usual saw.
pub data Setup { revision: Int, saw: Saw }

pub fn Bench.setup(self, saw: Saw) -> Setup { Setup { revision: @revision(), saw } }

// ## Steps

// The bench as a step would leave it, whether or not that step is safe.
pub fn Bench.after(self, step: Step) -> Bench fails Refusal {
  claim succeeds == is_possible(self, step)
  claim if succeeds { is_outcome(self, step, result) }

  claim if succeeds { result.revision() > @revision() }

  // No metal appears or vanishes.
  claim if succeeds { result.pieces.sum(metal) == @pieces.sum(metal) }

  match step {
    :cut(cut) => @after_cut(cut)
    :run(run) => @after_run(run)
  }
}

fn Bench.after_cut(self, cut: Cut) -> Bench fails Refusal {
  whole = @pieces.get(cut.piece) else fail Refusal.unknown
  if not whole.is_on_bench() { fail Refusal.already_cut(cut.piece) }
  (near, far) = cut.parts(whole) else fail Refusal.too_short_to_cut(cut.piece)

  var next = copy self
  next.pieces[cut.piece].split = Split {
    near: @pieces.size,
    waste: cut.saw.waste,
    far: @pieces.size + 1,
  }

  next.pieces.push(near)
  next.pieces.push(far)
  next
}

fn Bench.after_run(self, run: Run) -> Bench fails Refusal {
  test = @pending_test(run.test)
  piece = @pieces.get(run.piece) else fail Refusal.unknown
  if not piece.is_on_bench() { fail Refusal.already_cut(run.piece) }
  if not suits(piece, test) { fail Refusal.unsuitable(run) }

  var next = copy self
  next.pieces[run.piece].lost = evidence.union(piece.lost, test.destroys)
  next.tests[run.test].status = :done(run.piece)
  next
}

// The bench after a step, which is refused unless every pending test still has a piece.
pub fn Bench.after_safe(self, step: Step) -> Bench fails Refusal {
  claim succeeds == is_safe(self, step)
  claim if succeeds { is_outcome(self, step, result) and result.serves_everyone() }
  claim if succeeds { result.revision() > @revision() }

  next = @after(step)
  next.check_none_stranded()
  next
}

fn Bench.check_none_stranded(self) fails Refusal {
  if @tests.any(test => @strands(test)) {
    fail Refusal.strands(positions(@tests, test => @strands(test)))
  }
}

fn Bench.strands(self, test: Test) -> Bool { test.status is :pending and not @can_serve(test) }

pub spec fn Bench.serves_everyone(self) -> Bool {
  every test in @tests {
    if test.status is :pending {
      any piece in @pieces { suits(piece, test) }
    }
  }
}

// Why a step can't be recorded, or none if it's safe.
pub fn Bench.refusal(self, step: Step) -> Refusal? {
  claim (result is none) == is_safe(self, step)
  claim (result is some(:strands(_))) == (is_possible(self, step) and not is_safe(self, step))
  claim if result is some(:strands(named)) {
    every test: Size { named.has(test) == would_strand(self, step, test) }
  }

  _ = @after_safe(step) catch refusal { return refusal }
  none
}

// The pieces on which a test is safe to run now.
pub fn Bench.safe_pieces(self, test: Size) -> List<Size> {
  claim every piece: Size {
    result.has(piece) == is_safe(self, :run(Run { test, piece }))
  }

  @on_bench().filter(piece => @refusal(:run(Run { test, piece })) is none)
}

// A rule that refused every step would protect every test, so this says that a step which can be
// done is refused only when it would strand one.
pub proof fn refuses_only_harm(bench: Bench, step: Step) {
  claim (bench.refusal(step) is none) == is_harmless(bench, step)
}

spec fn is_harmless(bench: Bench, step: Step) -> Bool {
  next = bench.after(step) catch _ { return false }
  next.serves_everyone()
}

// ## Places

// Returns the place's position.
pub fn Bench.mark(edit self, take place: Place) -> Size fails Refusal {
  claim succeeds == can_be_marked(old self, place)
  claim if succeeds {
    has_one_more_place(old self, place, self) and result == (old @places).size
  }

  claim if succeeds { @revision() > (old self).revision() }

  @check_place(@places.size, place)
  @places.push(place)
  @places.size - 1
}

// Like a step, this is refused unless every pending test still has a piece.
pub fn Bench.correct(edit self, position: Size, place: Place) fails Refusal {
  require position < @places.size
  claim succeeds == can_be_corrected(old self, position, place)
  claim if succeeds {
    is_corrected(old self, position, place, self) and @serves_everyone()
  }

  claim if succeeds { @revision() > (old self).revision() }
  claim if succeeds {
    every other: Size {
      @version_of(other).corrections - (old self).version_of(other).corrections
        == if other == position { 1 } else { 0 }
    }
  }

  @check_place(position, place)
  var next = copy self
  next.set_place(position, place)
  next.check_none_stranded()
  next.corrections.push(position)
  self = next
}

// What a form goes by of a place. It changes with each correction, even one that's taken back.
pub data PlaceVersion { position: Size, corrections: Int }

pub fn PlaceVersion.after(corrections: [Size], position: Size) -> PlaceVersion {
  PlaceVersion { position, corrections: corrections.count(it => it == position) }
}

pub fn Bench.version_of(self, position: Size) -> PlaceVersion {
  PlaceVersion.after(@corrections, position)
}

// Fails unless this could be the place at that position, whatever is there now.
fn Bench.check_place(self, position: Size, place: Place) fails Refusal {
  if place.to <= place.from { fail Refusal.backward_place }
  if place.to > @pieces[0].length { fail Refusal.place_beyond_shaft }
  key = places.name_key(place.name)
  for at, other in @places {
    invariant every i in 0..at { i == position or places.name_key(@places[i].name) != key }

    if at != position and places.name_key(other.name) == key { fail Refusal.name_taken(at) }
  }
}

// Replaces a place and its tests' copies, with no checks. No two of a case's places are equal, so a
// copy can't be taken for another's.
pub fn Bench.set_place(edit self, position: Size, place: Place) {
  was = replace(edit @places[position], place)
  for edit test in @tests {
    if test.place == was { test.place = place }
  }
}

// Places only forbid something through the tests that use them.
pub proof fn unused_places_forbid_nothing(bench: Bench, places: List<Place>, step: Step) {
  claim is_safe(Bench { ..bench, places }, step) == is_safe(bench, step)
}

// ## The list of tests

// A test that no piece suits could never be run, so it isn't listed. Returns the test's position.
pub fn Bench.list(edit self, take test: Test) -> Size fails Refusal {
  claim succeeds == (old self).can_serve(test)
  claim if succeeds { has_one_more_test(old self, self) }
  claim if succeeds {
    @tests[result].place == test.place and result == (old @tests).size
  }

  claim if succeeds { @revision() > (old self).revision() }

  if not @can_serve(test) {
    if test.place is some(place) and @can_serve(Test { ..test, place: none }) {
      fail Refusal.too_little_at(place)
    }

    fail Refusal.no_piece_suits
  }

  @tests.push(Test { ..test, status: :pending })
  @tests.size - 1
}

pub fn Bench.give_up(edit self, test: Size) fails Refusal {
  claim succeeds == ((old @tests).get(test)?.status == :pending)
  claim if succeeds { is_given_up(old self, test, self) }
  claim if succeeds { @revision() > (old self).revision() }

  _ = @pending_test(test)
  @tests[test].status = :given_up
}

pub fn Bench.pending_test(self, position: Size) -> read Test fails Refusal {
  test = @tests.get(position) else fail Refusal.unknown
  if test.status is not :pending { fail Refusal.not_pending(position) }
  test
}
