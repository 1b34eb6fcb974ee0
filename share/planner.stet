// Looks for an order of cuts and tests that gets every pending test done. A step can be safe and
// still lead nowhere, as when it leaves two destructive tests to share one short piece.
//
// The search is depth first. Each move runs one test, perhaps on a specimen that's cut for it just
// before. It doesn't try every place to cut, and stops after a fixed effort, so it can miss a plan.
// When it does, allotment.stet is asked, which misses none but only takes a few tests. So it's just
// given those that are left after a head start.
import ./allotment
import ./bench { suits, Bench, Refusal, Run, Step, Test }
import ./evidence { Evidence }
import ./lengths { Length, Mm }
import ./pieces { Saw }
import ./plan_spec {
  cuts_with, has_face_on, is_pending, is_plan, leads_to, spoils_nothing, takes_no_piece,
}
import ./rooms { Room, Stretch }
import ./specimens { is_wasteful }
import ./trimming { trimmed }

// `left` is the tests that are still pending after the steps.
pub data Plan { steps: List<Step>, left: List<Size> }

pub fn Plan.is_complete(self) -> Bool { @left.is_empty() }

// How many moves a search may try, which keeps a page responsive.
const usual_effort = 1_500

// Returns a complete plan, or else the one that got furthest. Here and below, a test that's
// `barred` is given neither the piece that has the fracture face nor a specimen from it.
pub fn plan(bench: Bench, saw: Saw, effort: Int = usual_effort, barred: [Size] = []) -> Plan {
  claim is_plan(bench, saw, result.steps, result.left)
  claim if head_start(bench, barred).rest.pending().is_empty() { result.is_complete() }

  searched = search(bench, saw, effort, barred, is_thrifty: false)
  if searched.is_complete() { return searched }
  start = head_start(bench, barred)
  proof plan_spec.leaves_what_it_does_not_run(bench, start.steps, start.rest)
  steps = start.steps + (allotment.steps(start.rest, saw, barred) else return searched)
  end = after_planned(bench, steps)
  proof plan_spec.leaves_what_it_does_not_run(bench, steps, end)
  Plan { steps, left: end.pending() }
}

// The order to suggest. Where there's metal to spare, a destructive test gets a specimen of its
// own. That takes more cuts, and keeps the rest of the shaft for a question that nobody has asked
// yet. It spares the fracture face for the same reason. With no complete plan, it stops after the
// head start, since which test goes is the client's choice.
pub fn thrifty_plan(bench: Bench, saw: Saw) -> Plan {
  claim is_plan(bench, saw, result.steps, result.left)
  claim result.is_complete() == plan(bench, saw).is_complete()
  claim result.is_complete() or any end: Bench {
    leads_to(bench, result.steps, end) and takes_no_piece(bench, end)
  }

  plain = plan(bench, saw)
  if not plain.is_complete() {
    start = head_start(bench, barred: could_spare_face(bench))
    left = start.rest.pending()
    if left.is_empty() {
      panic("a head start that does every test is a complete plan")
    }

    proof plan_spec.leaves_what_it_does_not_run(bench, start.steps, start.rest)
    return Plan { steps: start.steps, left }
  }

  steps = with_margin(bench, saw, reworked(bench, saw, plain.steps))
  end = after_planned(bench, steps)
  if not end.pending().is_empty() { panic("reworking a plan leaves no test undone") }
  proof plan_spec.leaves_what_it_does_not_run(bench, steps, end)
  Plan { steps, left: [] }
}

// Reworks a complete plan to give its tests specimens, and to keep the face on a piece of any
// length.
fn reworked(bench: Bench, saw: Saw, steps: List<Step>) -> List<Step> {
  claim if cuts_with(saw, steps) { cuts_with(saw, result) }

  thrifty = search(bench, saw, usual_effort / 4, [], is_thrifty: true)
  found = if thrifty.is_complete() { thrifty.steps } else { steps }
  spared = sparing_face(bench, saw, with_specimens(bench, saw, found, barred: []))
  keeping_face(bench, saw, spared, any_length)
}

// Whether it's certain that no order gets every pending test done. A search that fails doesn't show
// that, so this is false if too many tests compete for the allotment to settle it.
pub fn is_hopeless(bench: Bench, saw: Saw) -> Bool {
  rest = head_start(bench).rest
  rest.pending().size <= allotment.most_tests(rest) and allotment.steps(rest, saw) is none
}

// How many of this bench's tests may compete, for the answers here to be sure.
pub fn most_competing(bench: Bench) -> Size { allotment.most_tests(head_start(bench).rest) }

// How many tests have to go, at the fewest. It's none if too many compete to be sure.
pub fn fewest_to_go(bench: Bench, saw: Saw) -> Size? {
  claim if result is some(count) { is_enough(bench, saw, count) }

  going = try allotment.left_out(head_start(bench).rest, saw)
  rest = without(bench, going)
  if not plan(rest, saw, effort: 0).is_complete() { panic("the tests that stay have a plan") }
  going.size
}

// Whether the client could give up that many tests, and have a complete plan for all the others.
pub spec fn is_enough(bench: Bench, saw: Saw, count: Int) -> Bool {
  any going: List<Size> {
    going.size == count and any steps: List<Step> { is_plan(without(bench, going), saw, steps, []) }
  }
}

// The tests of which the client would only have to give up one, for the rest to have a plan. That's
// final, so there are none unless it's certain that a test has to go.
pub fn sacrifices(bench: Bench, saw: Saw) -> List<Size> {
  claim every test in result {
    is_pending(bench, test)
      and any steps: List<Step> { is_plan(without(bench, [test]), saw, steps, []) }
  }

  if not is_hopeless(bench, saw) { return [] }
  pending = bench.pending()
  pending.filter(
    test => plan(without(bench, [test]), saw, effort: 2 * usual_effort / pending.size).is_complete()
  )
}

// How many tests have to go, at the fewest, and how many would once the client had given one up.
pub type Shortage = no_test | tests(now: Size, after: Size) | unknown

pub fn shortage(bench: Bench, saw: Saw, test: Size) -> Shortage {
  claim if thrifty_plan(bench, saw) returns order { (result is :no_test) == order.is_complete() }
  claim if result is :tests(now, after) {
    fewest_to_go(bench, saw) == now and is_enough(without(bench, [test]), saw, after)
  }

  claim if result is :unknown { fewest_to_go(bench, saw) is none }

  if plan(bench, saw).is_complete() { return :no_test }
  now = fewest_to_go(bench, saw) else return :unknown
  after = fewest_to_go(without(bench, [test]), saw) else panic("no more tests compete without one")
  :tests(now, after)
}

fn without(bench: Bench, tests: [Size]) -> Bench {
  claim plan_spec.are_given_up(bench, tests, result)

  var rest = copy bench
  for test in tests { rest.tests[test].status = :given_up }
  rest
}

// The runs that cost no other test a piece, and the bench that they leave. They can't be a mistake,
// so the tests that are then pending have a plan just if all of them did.
data HeadStart { steps: List<Step>, rest: Bench }

fn head_start(bench: Bench, barred: [Size] = []) -> HeadStart {
  claim every step in result.steps { step is :run(_) }
  claim leads_to(bench, result.steps, result.rest) and takes_no_piece(bench, result.rest)

  var start = HeadStart { steps: [], rest: bench }

  // allow(may-not-terminate): Each run leaves one test fewer pending.
  while harmless_run(start.rest, barred) is some(run) {
    // It's only refused if a test has no piece already, and then no step is safe.
    start.rest = start.rest.after_safe(:run(run)) catch _ { break }
    start.steps.push(:run(run))
  }

  start
}

fn harmless_run(bench: Bench, barred: [Size]) -> Run? {
  claim if result is some(run) { spoils_nothing(bench, run.test, run.piece) }

  pending = bench.pending()
  for test in pending {
    if harmless_piece(bench, pending, test, barred) is some(piece) { return Run { test, piece } }
  }

  none
}

// The shortest piece on which a test would spoil nothing for the others.
fn harmless_piece(bench: Bench, pending: [Size], test: Size, barred: [Size]) -> Size? {
  claim if result is some(piece) and pending == bench.pending() {
    spoils_nothing(bench, test, piece)
  }

  hurt = victims(bench, pending, test).map(it => copy bench.tests[it])
  shortest_first(bench, test, barred)
    .first_where(piece => not hurt.any(other => suits(bench.pieces[piece], other)))
}

fn shortest_first(bench: Bench, test: Size, barred: [Size]) -> List<Size> {
  bench.pieces_for(bench.tests[test])
    .filter(piece => not (barred.has(test) and bench.pieces[piece].has_face()))
    .sorted_by(piece => bench.pieces[piece].length)
}

type Search {
  start: Bench,
  saw: Saw,
  effort: Int,
  barred: List<Size>,
  is_thrifty: Bool,
  best: Plan,
}
  claim is_plan(@start, @saw, @best.steps, @best.left)

fn search(bench: Bench, saw: Saw, effort: Int, barred: [Size], is_thrifty: Bool) -> Plan {
  claim is_plan(bench, saw, result.steps, result.left)

  var state = Search {
    start: bench,
    saw,
    effort,
    barred,
    is_thrifty,
    best: Plan { steps: [], left: bench.pending() },
  }

  state.explore(bench, [])
  state.best
}

// allow(may-not-terminate): Each call goes one test deeper, and uses up some of the effort.
fn Search.explore(edit self, bench: Bench, steps: [Step]) {
  proved require leads_to(@start, steps, bench) and cuts_with(@saw, steps)
  claim identical(@start, old @start) and identical(@saw, old @saw)

  pending = bench.pending()
  proof plan_spec.leaves_what_it_does_not_run(@start, steps, bench)
  if pending.size < @best.left.size { @best = Plan { steps, left: pending } }

  for move in moves(bench, pending, @saw, @barred, @is_thrifty) {
    if @best.is_complete() or @effort <= 0 { return }
    @effort -= 1
    move_steps = move.steps(bench, @saw)
    next = after_all(bench, move_steps) catch _ { continue }
    proof plan_spec.joins_up(@start, steps, bench, move_steps, next)
    @explore(next, steps + move_steps)
  }
}

pub fn after_all(bench: Bench, steps: [Step]) -> Bench fails Refusal {
  claim if succeeds { leads_to(bench, steps, result) }

  var current = copy bench
  for step in steps { current = current.after_safe(step) }

  current
}

pub fn after_planned(bench: Bench, steps: [Step]) -> Bench {
  claim leads_to(bench, steps, result)

  after_all(bench, steps) catch _ { panic("a plan's steps are all safe") }
}

// The specimen may be all of the piece. Moves that use less `metal` are tried first.
data Move { test: Size, piece: Size, specimen: Stretch, metal: Mm }

fn on_whole(bench: Bench, test: Size, piece: Size) -> Move {
  whole = bench.pieces[piece]
  Move { test, piece, specimen: Stretch.of(whole), metal: whole.length }
}

fn Move.steps(self, bench: Bench, saw: Saw) -> List<Step> {
  claim cuts_with(saw, result)

  (cuts, piece) = specimens.cuts_for(bench, @piece, @specimen, bench.tests[@test], saw)
  cuts + [:run(Run { test: @test, piece })]
}

fn Move.destroys_face(self, bench: Bench) -> Bool {
  @specimen.start == bench.pieces[@piece].start
    and bench.destroys_face(Run { test: @test, piece: @piece })
}

// The moves worth trying, with the most promising first.
fn moves(bench: Bench, pending: [Size], saw: Saw, barred: [Size], is_thrifty: Bool) -> List<Move> {
  // Tests are only barred in order to keep the face, so the others mustn't destroy it either.
  keeps_face = not barred.is_empty()
  var all = List<Move>()

  // Tests with places go first, since the others can be fitted around them.
  for test in pending.sorted_by(
    it => (bench.tests[it].place is none, victims(bench, pending, it).size)
  ) {
    // A test that spoils nothing for the others can't be a mistake, so there's no need to choose.
    if harmless_piece(bench, pending, test, barred) is some(piece)
        and not (is_thrifty and is_wasteful(bench.tests[test], bench.pieces[piece].length, saw))
        and not (keeps_face and bench.destroys_face(Run { test, piece })) {
      return [on_whole(bench, test, piece)]
    }

    all.append(moves_for(bench, pending, test, saw, barred))
  }

  if keeps_face { all.retain(move => not move.destroys_face(bench)) }
  all
}

// One test's moves, starting with those that use the least metal.
fn moves_for(bench: Bench, pending: [Size], test: Size, saw: Saw, barred: [Size]) -> List<Move> {
  wanted = specimen_rooms(bench, pending, test, saw)
  shortest_first(bench, test, barred)
    .flat_map(piece => ways_to_use(bench, test, piece, wanted, saw))
    .sorted_by(move => move.metal)
}

// The other pending tests that need something which this one destroys.
fn victims(bench: Bench, pending: [Size], test: Size) -> List<Size> {
  pending.filter(other => {
    other != test and evidence.overlap(bench.tests[other].needs, bench.tests[test].destroys)
  })
}

// A specimen has room for its test, or also for another that could use it afterward. Or it's all of
// the test's place, which several may need.
fn specimen_rooms(bench: Bench, pending: [Size], position: Size, saw: Saw) -> List<Room> {
  test = bench.tests[position]
  var wanted: List<Room> = [Room.of(test)]
  for follower in pending {
    other = bench.tests[follower]
    if evidence.overlap(other.needs, test.destroys) { continue }
    room = wanted[0].shared_with(Room.of(other))
    saves_metal = room.length < test.length + saw.waste + other.length
    if saves_metal and not wanted.has(room) { wanted.push(room) }
  }

  if test.place is some(place) { wanted.push(Room.all_of(place)) }
  wanted
}

fn ways_to_use(bench: Bench, test: Size, piece: Size, wanted: [Room], saw: Saw) -> List<Move> {
  whole = Stretch.of(bench.pieces[piece])
  needs = bench.tests[test].needs
  var ways: List<Move> = [on_whole(bench, test, piece)]
  if evidence.overlap(needs, saw.destroys) { return ways }

  // The far end comes first, to spare the fracture face. With no face or places, the ends are
  // alike.
  ends_differ = bench.pieces[piece].has_face() or bench.heeds_places()
  for room in wanted.filter(it => it.fits(whole)) {
    choices: List<Stretch> = if needs.has(:fracture) {
      [specimens.with_face(room, whole, saw)]
    } else if ends_differ {
      [specimens.farthest(room, whole, saw), specimens.nearest(room, whole, saw)]
    } else {
      [specimens.farthest(room, whole, saw)]
    }

    for specimen in choices {
      if ways.any(way => way.specimen == specimen) { continue }
      ways.push(Move { test, piece, specimen, metal: room.length + saw.waste })
    }
  }

  ways
}

// ## Specimens around places

// Reworks a complete plan, if places have led it to waste a piece. The search only tries a few
// positions for each specimen, and the allotment cuts none that it needn't.
fn with_specimens(bench: Bench, saw: Saw, steps: [Step], barred: [Size]) -> List<Step> {
  claim if cuts_with(saw, steps) { cuts_with(saw, result) }

  if not (bench.heeds_places() and wastes_a_piece(bench, saw, steps)) { return steps }

  // A test that's taken to destroy everything is planned last on its piece, which can then be cut
  // down.
  var best: List<Step> = steps, apart = copy bench
  pending = bench.pending()
  for test in pending.sorted_by(it => bench.tests[it].place is none) {
    wanted = bench.tests[test]
    if not bench.pieces_for(wanted).any(piece => could_cut_down(bench, Run { test, piece }, saw)) {
      continue
    }

    var trial = copy apart
    trial.tests[test].destroys = Evidence.all
    if is_followed(best, test) {
      found = plan(trial, saw, 2 * pending.size, barred)
      if not found.is_complete() { continue }
      best = found.steps
    }

    apart = trial
  }

  trimmed(bench, saw, best)
}

fn wastes_a_piece(bench: Bench, saw: Saw, steps: [Step]) -> Bool {
  end = after_planned(bench, steps)
  steps.any(step => step is :run(run) and could_cut_down(end, run, saw))
}

// Whether a test would waste a piece, from which the saw could cut it a specimen.
fn could_cut_down(bench: Bench, run: Run, saw: Saw) -> Bool {
  (test, piece) = (bench.tests[run.test], bench.pieces[run.piece])
  is_wasteful(test, piece.length, saw) and not evidence.overlap(test.needs, saw.destroys)
}

// Whether a test's piece is used again after it.
fn is_followed(steps: [Step], test: Size) -> Bool {
  at = steps.find_where(step => step is :run(run) and run.test == test)
    else panic("the plan is complete")
  steps[at + 1..].any(step => step.piece() == steps[at].piece())
}

// ## Sparing the fracture face

// Reworks a complete plan, if one of its tests destroys the face.
fn sparing_face(bench: Bench, saw: Saw, steps: [Step]) -> List<Step> {
  claim if cuts_with(saw, steps) { cuts_with(saw, result) }

  (at, Run { test, .. }) = face_destroyer(bench, steps) else return steps

  // Starting afresh can free metal that the earlier steps used up. But it may be their cuts that
  // first make another piece.
  for count in Set.of([0, at]) {
    kept = steps[..count]
    start = after_planned(bench, kept)
    movable = could_spare_face(start)
    if not movable.has(test) { continue }

    // It's best to leave the face's piece alone, but another test may need a specimen from it.
    for barred in [movable, [test]] {
      rest = thrifty_steps(start, saw, usual_effort / 8, barred) else continue
      if face_destroyer(start, rest) is none { return kept + rest }
    }
  }

  moving_off_face(bench, saw, steps)
}

// Moves each test that would destroy the face to another piece, until one has nowhere else to go.
// allow(may-not-terminate): Each call has fewer tests pending.
fn moving_off_face(bench: Bench, saw: Saw, steps: [Step]) -> List<Step> {
  claim if cuts_with(saw, steps) { cuts_with(saw, result) }

  (at, Run { test, .. }) = face_destroyer(bench, steps) else return steps
  before = after_planned(bench, steps[..at])
  pending = before.pending()
  for move in moves_for(before, pending, test, saw, barred: [test]) {
    move_steps = move.steps(before, saw)
    next = after_all(before, move_steps) catch _ { continue }

    // There may be many of these searches, so each has few moves to spare.
    rest = thrifty_steps(next, saw, 2 * pending.size, barred: []) else continue
    return steps[..at] + move_steps + moving_off_face(next, saw, face_last(next, rest))
  }

  steps
}

// Puts the run that destroys the face last, unless its piece is used again. Otherwise tests that
// are alike would each be moved in turn, with a search for each.
fn face_last(bench: Bench, steps: [Step]) -> List<Step> {
  claim every step in result { steps.has(step) }

  (at, run) = face_destroyer(bench, steps) else return steps
  later = steps[at + 1..]
  if later.any(step => step.piece() == run.piece) {
    steps
  } else {
    steps[..at] + later + [:run(run)]
  }
}

// The run that destroys the face, and its position.
fn face_destroyer(bench: Bench, steps: [Step]) -> (Size, Run)? {
  var current = copy bench
  for at, step in steps {
    if step is :run(run) and current.destroys_face(run) { return (at, run) }
    current = after_planned(current, [step])
  }

  none
}

// The pending tests that would destroy the face, and that a piece without it suits.
fn could_spare_face(bench: Bench) -> List<Size> {
  bench.pending().filter(test => {
    bench.tests[test].destroys.has(:fracture)
      and not shortest_first(bench, test, barred: [test]).is_empty()
  })
}

// Lengths for the piece that keeps the face. A real break isn't flat, so a cut that's nearer to it
// than the margin may go through it.
const any_length: Length = 0.01
const face_margin: Length = 10

// Keeping the face is planned as one more test, which needs only that, and which nothing can
// follow.
fn face_keeper(length: Length) -> Test {
  Test { name: "Keeping the face", length, needs: [:fracture], destroys: Evidence.all }
}

fn leaves_face(bench: Bench, steps: [Step], length: Length) -> Bool {
  claim result == has_face_on(after_planned(bench, steps), length)

  after_planned(bench, steps).can_serve(face_keeper(length))
}

// Replaces a complete plan that doesn't leave the face on this length with one that does, even by
// an extra cut or a shared specimen. Within the allotment's limit this misses none, and so can't
// lose what an earlier order promised.
fn keeping_face(bench: Bench, saw: Saw, steps: [Step], length: Length) -> List<Step> {
  claim if cuts_with(saw, steps) { cuts_with(saw, result) }
  claim if has_face_on(after_planned(bench, steps), length) { result == steps }
  claim result == steps or has_face_on(after_planned(bench, result), length)

  if leaves_face(bench, steps, length) { return steps }
  var kept = copy bench

  // It's refused if the face has gone already, or is on less.
  keeper = kept.list(face_keeper(length)) catch _ { return steps }
  thrifty = search(kept, saw, usual_effort / 8, [], is_thrifty: true)
  found = if thrifty.is_complete() {
    thrifty.steps
  } else {
    start = head_start(kept)
    start.steps + (allotment.steps(start.rest, saw, extra: 1) else return steps)
  }

  other = trimmed(kept, saw, with_specimens(kept, saw, found, barred: []), keeper: keeper)
  if not leaves_face(bench, other, length) { panic("trimming leaves the keeper its piece") }
  other
}

// `is_harmless_start` makes a plan for each step, which would hold up the page with more tests.
const most_to_look_ahead = 20

// Replaces a complete plan that keeps the face on less than its margin, if another leaves it that.
fn with_margin(bench: Bench, saw: Saw, steps: [Step]) -> List<Step> {
  claim if cuts_with(saw, steps) { cuts_with(saw, result) }
  claim if has_face_on(after_planned(bench, steps), 10) { result == steps }
  claim result == steps or has_face_on(after_planned(bench, result), 10)

  if bench.pending().size > most_to_look_ahead or not leaves_face(bench, steps, any_length) {
    return steps
  }

  longer = keeping_face(bench, saw, steps, face_margin)
  if longer.first() == steps.first() or is_harmless_start(bench, saw, longer) {
    longer
  } else {
    steps
  }
}

// Whether a plan that keeps the face can be begun at no risk to that or to a test. The order is
// worked out afresh after each step, and past the allotment's limit it can miss the way on. So this
// follows the order that takes no account of the margin, which is what `with_margin` falls back on,
// until it's within that limit.
fn is_harmless_start(bench: Bench, saw: Saw, steps: [Step]) -> Bool {
  var current = after_planned(bench, steps[..1])

  // allow(may-not-terminate): Each step runs a test or cuts a piece into shorter ones.
  while current.pending().size > allotment.most_tests(current) {
    plain = plan(current, saw)
    if not plain.is_complete() { return false }
    order = reworked(current, saw, plain.steps)
    if not leaves_face(current, order, any_length) { return false }
    current = after_planned(current, order[..1])
  }

  true
}

// The steps of a complete plan, which is a thrifty one if the search finds that.
fn thrifty_steps(bench: Bench, saw: Saw, effort: Int, barred: [Size]) -> List<Step>? {
  claim if result is some(steps) { cuts_with(saw, steps) }

  thrifty = search(bench, saw, effort, barred, is_thrifty: true)
  found = if thrifty.is_complete() { thrifty } else { plan(bench, saw, effort, barred) }
  if found.is_complete() { with_specimens(bench, saw, found.steps, barred) } else { none }
}
