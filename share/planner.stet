// What the page asks of the planner: a plan, the order to suggest, and which tests have to go.
import ./allotment
import ./bans { Bans }
import ./bench { Bench, Step }
import ./face
import ./order
import ./pieces { Saw }
import ./plan_spec { is_pending, is_plan, leads_to, takes_no_piece }
import ./plans { after_planned, Plan }
import ./search { best_plan, head_start, usual_effort }

// A complete plan, or else the one that got furthest.
pub fn plan(bench: Bench, saw: Saw) -> Plan {
  claim is_plan(bench, saw, result.steps, result.left)

  best_plan(bench, saw)
}

// The order to suggest. Where there's metal to spare, a destructive test gets a specimen of its
// own. That takes more cuts, and keeps the rest of the shaft for a question that nobody has asked
// yet. It spares the fracture face for the same reason. With no complete plan, it stops after the
// head start, since which test goes is the client's choice.
pub fn thrifty_plan(bench: Bench, saw: Saw) -> Plan {
  claim is_plan(bench, saw, result.steps, result.left)
  claim result.is_complete() == plan(bench, saw).is_complete()
  claim result.is_complete() or any end: Bench {
    leads_to(bench, result.steps, end) and takes_no_piece(bench, end)
  }

  plain = plan(bench, saw)
  if not plain.is_complete() {
    start = head_start(bench, bans: Bans { off_face: face.movable_tests(bench) })
    left = start.rest.pending()
    if left.is_empty() {
      panic("a head start that does every test is a complete plan")
    }

    proof plan_spec.leaves_what_it_does_not_run(bench, start.steps, start.rest)
    return Plan { steps: start.steps, left }
  }

  steps = order.from_plan(bench, saw, plain.steps)
  end = after_planned(bench, steps)
  if not end.pending().is_empty() { panic("reworking a plan leaves no test undone") }
  proof plan_spec.leaves_what_it_does_not_run(bench, steps, end)
  Plan { steps, left: [] }
}

// Whether it's certain that no order gets every pending test done. A search that fails doesn't show
// that, so this is false if too many tests compete for the allotment to settle it.
pub fn is_hopeless(bench: Bench, saw: Saw) -> Bool {
  rest = head_start(bench).rest
  allotment.can_take(rest) and allotment.steps(rest, saw) is none
}

// How many of this bench's tests may compete, for the answers here to be sure.
pub fn most_competing(bench: Bench) -> Size { allotment.most_tests(head_start(bench).rest) }

// How many tests have to go, at the fewest. It's none if too many compete to be sure.
pub fn fewest_to_go(bench: Bench, saw: Saw) -> Size? {
  claim if result is some(count) { is_enough(bench, saw, count) }

  going = try allotment.left_out(head_start(bench).rest, saw)
  rest = without(bench, going)
  if not best_plan(rest, saw, effort: 0).is_complete() { panic("the tests that stay have a plan") }
  going.size
}

// Whether the client could give up that many tests, and have a complete plan for all the others.
pub spec fn is_enough(bench: Bench, saw: Saw, count: Int) -> Bool {
  any going: List<Size> {
    going.size == count and any steps: List<Step> { is_plan(without(bench, going), saw, steps, []) }
  }
}

// The tests of which the client would only have to give up one, for the rest to have a plan. That's
// final, so there are none unless it's certain that a test has to go.
pub fn sacrifices(bench: Bench, saw: Saw) -> List<Size> {
  claim every test in result {
    is_pending(bench, test)
      and any steps: List<Step> { is_plan(without(bench, [test]), saw, steps, []) }
  }

  if not is_hopeless(bench, saw) { return [] }
  pending = bench.pending()

  // The tests share two searches' effort, and the allotment finds whatever that misses.
  pending.filter(
    test => best_plan(without(bench, [test]), saw, effort: 2 * usual_effort / pending.size)
      .is_complete()
  )
}

// How many tests have to go, at the fewest, and how many would once the client had given one up.
pub type Shortage = no_test | tests(now: Size, after: Size) | unknown

pub fn shortage(bench: Bench, saw: Saw, test: Size) -> Shortage {
  claim if thrifty_plan(bench, saw) returns suggested {
    (result is :no_test) == suggested.is_complete()
  }

  claim if result is :tests(now, after) {
    fewest_to_go(bench, saw) == now and is_enough(without(bench, [test]), saw, after)
  }

  claim if result is :unknown { fewest_to_go(bench, saw) is none }

  if plan(bench, saw).is_complete() { return :no_test }
  now = fewest_to_go(bench, saw) else return :unknown
  after = fewest_to_go(without(bench, [test]), saw) else panic("no more tests compete without one")
  :tests(now, after)
}

fn without(bench: Bench, tests: [Size]) -> Bench {
  claim plan_spec.are_given_up(bench, tests, result)

  var rest = copy bench
  for test in tests { rest.tests[test].status = :given_up }
  rest
}
