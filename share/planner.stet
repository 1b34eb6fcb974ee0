// Looks for an order of cuts and tests that gets every pending test done. A step can be safe and
// still lead nowhere, as when it leaves two destructive tests to share one short piece.
//
// The search is depth first. Each move runs one test, perhaps on a specimen that's cut for it just
// before. It doesn't try every place to cut, and stops after a fixed effort, so it can miss a plan.
// When it does, allotment.stet is asked, which misses none but only takes a few tests. So it's just
// given those that are left after a head start.
import ./allotment
import ./bench { suits, Bench, Refusal, Run, Step }
import ./evidence
import ./lengths { Length, Mm }
import ./pieces { Cut, Saw }
import ./plan_spec { cuts_with, is_pending, is_plan, leads_to, spoils_nothing, takes_no_piece }

// `left` is the tests that are still pending after the steps.
pub data Plan { steps: List<Step>, left: List<Size> }

pub fn Plan.is_complete(self) -> Bool { @left.is_empty() }

// How many moves a search may try, which keeps a page responsive.
const usual_effort = 1_500

// Returns a complete plan, or else the one that got furthest.
pub fn plan(bench: Bench, saw: Saw, effort: Int = usual_effort) -> Plan {
  claim is_plan(bench, saw, result.steps, result.left)
  claim if head_start(bench).rest.pending().is_empty() { result.is_complete() }

  searched = search(bench, saw, effort, is_thrifty: false)
  if searched.is_complete() { return searched }
  start = head_start(bench)
  proof plan_spec.leaves_what_it_does_not_run(bench, start.steps, start.rest)
  steps = start.steps + (allotment.steps(start.rest, saw) else return searched)
  end = after_all(bench, steps) catch _ { panic("an allotment's steps are all safe") }
  proof plan_spec.leaves_what_it_does_not_run(bench, steps, end)
  Plan { steps, left: end.pending() }
}

// The order to suggest. Where there's metal to spare, a destructive test gets a specimen of its
// own. That takes more cuts, and keeps the rest of the shaft for a question that nobody has asked
// yet. With no complete plan, it stops after the head start, since which test goes is the client's
// choice.
pub fn thrifty_plan(bench: Bench, saw: Saw) -> Plan {
  claim is_plan(bench, saw, result.steps, result.left)
  claim result.is_complete() == plan(bench, saw).is_complete()
  claim result.is_complete() or any end: Bench {
    leads_to(bench, result.steps, end) and takes_no_piece(bench, end)
  }

  plain = plan(bench, saw)
  if not plain.is_complete() {
    start = head_start(bench)
    proof plan_spec.leaves_what_it_does_not_run(bench, start.steps, start.rest)
    return Plan { steps: start.steps, left: start.rest.pending() }
  }

  thrifty = search(bench, saw, usual_effort / 4, is_thrifty: true)
  if thrifty.is_complete() { thrifty } else { plain }
}

// Whether it's certain that no order gets every pending test done. A search that fails doesn't show
// that, so this is false if too many tests compete for the allotment to settle it.
pub fn is_hopeless(bench: Bench, saw: Saw) -> Bool {
  start = head_start(bench)
  start.rest.pending().size <= allotment.most_tests and allotment.steps(start.rest, saw) is none
}

// How many tests have to go, at the fewest. It's none if too many compete to be sure.
pub fn fewest_to_go(bench: Bench, saw: Saw) -> Size? {
  claim if result is some(count) { is_enough(bench, saw, count) }

  going = try allotment.left_out(head_start(bench).rest, saw)
  rest = without(bench, going)
  if not plan(rest, saw, effort: 0).is_complete() { panic("the tests that stay have a plan") }
  going.size
}

// Whether the client could give up that many tests, and have a complete plan for all the others.
pub spec fn is_enough(bench: Bench, saw: Saw, count: Int) -> Bool {
  any going: List<Size> {
    going.size == count and any steps: List<Step> { is_plan(without(bench, going), saw, steps, []) }
  }
}

// The tests of which the client would only have to give up one, for the rest to have a plan. That's
// final, so there are none unless it's certain that a test has to go.
pub fn sacrifices(bench: Bench, saw: Saw) -> List<Size> {
  claim every test in result {
    is_pending(bench, test)
      and any steps: List<Step> { is_plan(without(bench, [test]), saw, steps, []) }
  }

  if not is_hopeless(bench, saw) { return [] }
  pending = bench.pending()
  pending.filter(
    test => plan(without(bench, [test]), saw, effort: 2 * usual_effort / pending.size).is_complete()
  )
}

fn without(bench: Bench, tests: [Size]) -> Bench {
  claim plan_spec.are_given_up(bench, tests, result)

  var rest = copy bench
  for test in tests { rest.tests[test].status = :given_up }
  rest
}

// The runs that cost no other test a piece, and the bench that they leave. They can't be a mistake,
// so the tests that are then pending have a plan just if all of them did.
data HeadStart { steps: List<Step>, rest: Bench }

fn head_start(bench: Bench) -> HeadStart {
  claim every step in result.steps { step is :run(_) }
  claim leads_to(bench, result.steps, result.rest) and takes_no_piece(bench, result.rest)

  var start = HeadStart { steps: [], rest: bench }

  // allow(may-not-terminate): Each run leaves one test fewer pending.
  while harmless_run(start.rest) is some(run) {
    // It's only refused if a test has no piece already, and then no step is safe.
    start.rest = start.rest.after_safe(:run(run)) catch _ { break }
    start.steps.push(:run(run))
  }

  start
}

fn harmless_run(bench: Bench) -> Run? {
  claim if result is some(run) { spoils_nothing(bench, run.test, run.piece) }

  pending = bench.pending()
  for test in pending {
    if harmless_piece(bench, pending, test) is some(piece) { return Run { test, piece } }
  }

  none
}

// The shortest piece on which a test would spoil nothing for the others.
fn harmless_piece(bench: Bench, pending: [Size], test: Size) -> Size? {
  claim if result is some(piece) and pending == bench.pending() {
    spoils_nothing(bench, test, piece)
  }

  hurt = victims(bench, pending, test).map(it => copy bench.tests[it])
  shortest_first(bench, test)
    .first_where(piece => not hurt.any(other => suits(bench.pieces[piece], other)))
}

fn shortest_first(bench: Bench, test: Size) -> List<Size> {
  bench.pieces_for(bench.tests[test]).sorted_by(piece => bench.pieces[piece].length)
}

type Search { start: Bench, saw: Saw, effort: Int, is_thrifty: Bool, best: Plan }
  claim is_plan(@start, @saw, @best.steps, @best.left)

fn search(bench: Bench, saw: Saw, effort: Int, is_thrifty: Bool) -> Plan {
  claim is_plan(bench, saw, result.steps, result.left)

  var state = Search {
    start: bench,
    saw,
    effort,
    is_thrifty,
    best: Plan { steps: [], left: bench.pending() },
  }

  state.explore(bench, [])
  state.best
}

// allow(may-not-terminate): Each call goes one test deeper, and uses up some of the effort.
fn Search.explore(edit self, bench: Bench, steps: [Step]) {
  proved require leads_to(@start, steps, bench) and cuts_with(@saw, steps)
  claim identical(@start, old @start) and identical(@saw, old @saw)

  pending = bench.pending()
  proof plan_spec.leaves_what_it_does_not_run(@start, steps, bench)
  if pending.size < @best.left.size { @best = Plan { steps, left: pending } }

  for move in moves(bench, pending, @saw, @is_thrifty) {
    if @best.is_complete() or @effort <= 0 { return }
    @effort -= 1
    move_steps = move.steps(bench, @saw)
    next = after_all(bench, move_steps) catch _ { continue }
    proof plan_spec.joins_up(@start, steps, bench, move_steps, next)
    @explore(next, steps + move_steps)
  }
}

pub fn after_all(bench: Bench, steps: [Step]) -> Bench fails Refusal {
  claim if succeeds { leads_to(bench, steps, result) }

  var current = copy bench
  for step in steps { current = current.after_safe(step) }

  current
}

// Where a test's specimen comes from.
type Source = whole | near_end(Length) | far_end(Length)

data Move { test: Size, piece: Size, source: Source }

fn Move.steps(self, bench: Bench, saw: Saw) -> List<Step> {
  claim cuts_with(saw, result)

  (near_length, specimen) = match @source {
    :whole => return [:run(Run { test: @test, piece: @piece })]
    :near_end(length) => (length, bench.pieces.size)
    :far_end(length) =>
      (Length(bench.pieces[@piece].length - length - saw.waste), bench.pieces.size + 1)
  }

  [:cut(Cut { piece: @piece, near_length, saw }), :run(Run { test: @test, piece: specimen })]
}

// The moves worth trying, with the most promising first.
fn moves(bench: Bench, pending: [Size], saw: Saw, is_thrifty: Bool) -> List<Move> {
  var all = List<Move>()
  for test in pending.sorted_by(it => victims(bench, pending, it).size) {
    // A test that spoils nothing for the others can't be a mistake, so there's no need to choose.
    if harmless_piece(bench, pending, test) is some(piece)
        and not (is_thrifty and is_wasteful(bench, test, piece, saw)) {
      return [Move { test, piece, source: :whole }]
    }

    lengths = specimen_lengths(bench, pending, test)
    var own =
      shortest_first(bench, test).flat_map(piece => ways_to_use(bench, test, piece, lengths, saw))
    own.sort_by(move => metal_used(bench, move, saw))
    all.append(own)
  }

  all
}

// Whether a test would do more than clean a piece, most of which could have been cut off and kept.
fn is_wasteful(bench: Bench, test: Size, piece: Size, saw: Saw) -> Bool {
  bench.tests[test].destroys.any(kind => kind != :deposits)
    and bench.tests[test].length * 2 + saw.waste < bench.pieces[piece].length
}

// The other pending tests that need something which this one destroys.
fn victims(bench: Bench, pending: [Size], test: Size) -> List<Size> {
  pending.filter(other => {
    other != test and evidence.overlap(bench.tests[other].needs, bench.tests[test].destroys)
  })
}

// A specimen is as long as its test requires, or as a longer test that could use it afterward.
fn specimen_lengths(bench: Bench, pending: [Size], position: Size) -> List<Length> {
  test = bench.tests[position]
  var lengths: List<Length> = [test.length]
  for other in pending.map(it => copy bench.tests[it]) {
    can_follow = other.length > test.length and not evidence.overlap(other.needs, test.destroys)
    if can_follow and not lengths.has(other.length) { lengths.push(other.length) }
  }

  lengths
}

fn ways_to_use(bench: Bench, test: Size, piece: Size, lengths: [Length], saw: Saw) -> List<Move> {
  whole = bench.pieces[piece]
  needs = bench.tests[test].needs
  var ways: List<Move> = [Move { test, piece, source: :whole }]
  if evidence.overlap(needs, saw.destroys) { return ways }

  for length in lengths.filter(it => it + saw.waste < whole.length) {
    // The far end comes first, to spare the fracture face. Without one, the ends are alike.
    if not needs.has(:fracture) { ways.push(Move { test, piece, source: :far_end(length) }) }
    if not whole.lost.has(:fracture) { ways.push(Move { test, piece, source: :near_end(length) }) }
  }

  ways
}

fn metal_used(bench: Bench, move: Move, saw: Saw) -> Mm {
  match move.source {
    :whole => bench.pieces[move.piece].length
    :near_end(length) | :far_end(length) => length + saw.waste
  }
}
