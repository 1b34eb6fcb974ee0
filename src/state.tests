// These tests break each rule in `State.rules` on purpose. The mutations never do, so nothing else
// would notice if a rule were weakened or removed.

import ../share/bench { Step }
import ../share/events { Change }
import ../share/pieces { Cut, Piece }
import ../share/places { Place }
import ../share/samples { cut, deposits_and_cleaning, near_the_break, run, shaft, tied, wanted }

data Person { id: Str, role: Role }

const analyst = Person { id: "ann", role: :analyst }
const client = Person { id: "cy", role: :client }

fn case_with(bench: Bench) -> Case {
  Case {
    details: Details { title: "Pump", saw: Saw { waste: 2 } },
    opened_at: Moment.epoch(),
    bench,
  }
}

fn entry_by(person: Person, event: Event) -> Entry {
  Entry { at: Moment.epoch(), author_id: person.id, event, note: "" }
}

// Saves a case for a client, with a line in its log that this person may write.
fn save(edit db: State, person: Person, id: Str, client_id: Str, case: Case) {
  event: Event = if person.id == client_id { :gave_up(0) } else { :opened([]) }
  db.cases.put(id, Private(client_id, case))
  db.log.put((id, db.log.count_under(id)), Private(client_id, entry_by(person, event)))
}

fn a_case() -> Case { case_with(shaft(100, [])) }

// The name of the rule that an edit breaks, or "", starting from a State in which Cy has a case.
fn broken_rule(person: Person, start: Bench, make_edit: fn(edit State)) -> Text {
  broken_rule_from(person, case_with(start), make_edit)
}

fn broken_rule_from(person: Person, start: Case, make_edit: fn(edit State)) -> Text {
  var before = State {}
  before.cases.insert("1", Private(client.id, start))
  before.log.insert(("1", 0), Private(client.id, entry_by(analyst, :opened([]))))
  broken_rule_in(person, before, make_edit)
}

fn broken_rule_in(person: Person, before: State, make_edit: fn(edit State)) -> Text {
  var after = copy before, tx = saved_state.fake_tx(person.id, Moment.epoch(), person.role.rank())
  make_edit(edit after)
  saved_state.run_rules(before, after, edit tx)
  if tx.broken_rule is some(rule) { "{rule.text()}" } else { "" }
}

fn is_allowed(person: Person, make_edit: fn(edit State)) -> Bool {
  broken_rule(person, shaft(100, []), make_edit) == ""
}

fn bench_rule(person: Person, was: Bench, now: Bench) -> Text {
  broken_rule(person, was, db => save(edit db, person, "1", client.id, case_with(now)))
}

// The rule that's broken by changing Cy's case, and logging that as `event`.
fn logged_rule(person: Person, was: Case, now: Case, event: Event, note: Remark = "") -> Text {
  broken_rule_from(person, was, db => {
    if now != was { db.cases.put("1", Private(client.id, now)) }
    db.log.put(("1", 1), Private(client.id, Entry { ..entry_by(person, event), note }))
  })
}

fn logged(step: Step) -> Event {
  match step {
    :cut(cut) => :cut(cut)
    :run(run) => :ran(run)
  }
}

test "only staff can set someone else's name" {
  expect is_allowed(client, db => db.names.put("cy", "Cy"))
  expect not is_allowed(client, db => db.names.put("ann", "Ann"))
  expect is_allowed(analyst, db => db.names.put("cy", "Cy"))
}

test "only the lab opens a case, and never for the person who opens it" {
  expect is_allowed(analyst, db => save(edit db, analyst, "2", "cy", a_case()))
  (person, client_id) = each((analyst, "ann"), (client, "cy"), (client, "di"))
  expect broken_rule(person, shaft(100, []), db => save(edit db, person, "2", client_id, a_case()))
    .starts_with("only the lab opens")
}

test "a case's client never changes" {
  person = each(analyst, client)
  expect broken_rule(person, shaft(100, []), db => save(edit db, person, "1", "di", a_case()))
    == "a case's client never changes"
}

test "a case with tests can't be slipped in or deleted" {
  busy = deposits_and_cleaning()
  expect not is_allowed(analyst, db => save(edit db, analyst, "2", "cy", case_with(busy)))
  expect broken_rule(analyst, busy, db => db.cases.remove("1")).contains("no tests or cuts")
  expect is_allowed(analyst, db => db.cases.remove("1"))
  expect not is_allowed(client, db => db.cases.remove("1"))
}

test "no step takes a pending test's last piece, and none is listed without one" {
  was = deposits_and_cleaning()
  var impossible = copy was
  impossible.tests.push(wanted("Too long", 101, [:shape]))
  now = each(was.after(run(1, 0)), was.after(cut(0, 15)), impossible)
  expect bench_rule(analyst, was, now) == "a pending test keeps a suitable piece"
}

test "only the client can give up a test" {
  was = deposits_and_cleaning()
  var now = copy was
  now.give_up(0)
  expect bench_rule(client, was, now) == ""
  other = each(analyst, Person { id: "root", role: :admin }, Person { id: "di", role: :client })
  expect bench_rule(other, was, now) == "only the client can give up a test"
}

test "the client does none of the lab's work, even after joining the staff" {
  was = deposits_and_cleaning()
  var longer = copy was
  _ = longer.list(wanted("Runout", 100, [:shape]))
  (now, event) = each(
    (was.after(run(0, 0)), logged(run(0, 0))),
    (was.after(cut(0, 50)), logged(cut(0, 50))),
    (longer, Event.listed(2)),
    (Bench { ..was, places: [near_the_break] }, Event.marked(0)),
  )

  expect logged_rule(analyst, case_with(was), case_with(now), event) == ""
  expect bench_rule(Person { id: "cy", role: each(:client, :analyst) }, was, now)
    .contains("the lab")
}

test "a test can't be removed, weakened or brought back" {
  was = deposits_and_cleaning().after(run(0, 0))
  var now = copy was
  match each(0..7) {
    0 => _ = now.tests.pop()
    1 => now.tests[1].length = 1
    2 => now.tests[1].needs = []
    3 => now.tests[1].destroys = []
    4 => now.tests[1].name = "Something else"
    5 => now.tests[1].place = near_the_break
    else => now.tests[0].status = :pending
  }

  expect bench_rule(analyst, was, now) == "a listed test is never changed or removed"
}

const bad_place = "a place lies on the shaft, has its own name, and is never removed"

test "a place isn't removed, or marked off the shaft, under a taken name or as another changes" {
  was = Bench { ..shaft(100, []), places: [near_the_break] }
  collar = Place { name: "Collar", from: 20, to: 100 }
  honest = Bench { ..was, places: [near_the_break, collar] }
  expect logged_rule(analyst, case_with(was), case_with(honest), :marked(1)) == ""
  expect logged_rule(analyst, case_with(was), case_with(honest), :marked(0)) == untrue_line

  var now = copy honest
  match each(0..6) {
    0 => now.places = []
    1 => now.places[0].name = "Fillet"
    2 => now.places[0].to = 31
    3 => now.places[1].from = 100
    4 => now.places[1].to = 100.01
    else => now.places[1].name = "near  the BREAK"
  }

  expect bench_rule(analyst, was, now) == bad_place
}

// Two pieces meet at 70 mm, and Etch needs 20 mm of the second place.
fn bench_with_collar() -> Bench {
  collar = Place { name: "Collar", from: 40, to: 60 }
  tests = [tied(wanted("Etch", 20, [:surface]), collar), wanted("Bend", 5, [:strength])]
  Bench { ..shaft(100, tests), places: [near_the_break, collar] }.after(cut(0, 70))
}

fn with_collar_as(place: Place) -> Bench {
  var bench = Bench { ..bench_with_collar(), corrections: [1] }
  bench.set_place(1, place)
  bench
}

test "only the lab corrects a place, whose line has its old and new values and no other change" {
  (was, fillet) = (bench_with_collar(), Place { name: "Fillet", from: 45, to: 65 })
  (before, after) = (case_with(was), case_with(with_collar_as(fillet)))
  (collar, truth) = (was.places[1], Event.corrected(1, was.places[1], fillet))
  expect logged_rule(analyst, before, after, truth) == ""
  expect bench_rule(Person { id: "cy", role: :analyst }, was, after.bench).contains("the lab")

  other = Place { ..fillet, to: 66 }
  lies: List<Event> = [
    :corrected(0, collar, fillet),
    :corrected(1, other, fillet),
    :corrected(1, collar, other),
    :marked(1),
  ]
  for lie in lies {
    expect logged_rule(analyst, before, after, lie) == untrue_line
  }

  expect logged_rule(
    analyst,
    before,
    case_with(with_collar_as(collar)),
    :corrected(1, collar, collar),
  ) == untrue_line

  var washed = copy after, miscounted = copy after
  washed.bench.pieces[1].lost.push(:deposits)
  miscounted.bench.corrections = [0]
  for now in [washed, miscounted] {
    expect logged_rule(analyst, before, now, truth) == untrue_line
  }
}

test "a correction leaves a sound place, takes just its own tests along, and strands none" {
  (was, fillet) = (bench_with_collar(), Place { name: "Fillet", from: 45, to: 65 })
  for place in [Place { ..fillet, to: 100.01 }, Place { ..fillet, name: "near  the BREAK" }] {
    expect bench_rule(analyst, was, with_collar_as(place)) == bad_place
  }

  for place in [Place { ..fillet, to: 64.99 }, Place { ..fillet, from: 55, to: 85 }] {
    expect bench_rule(analyst, was, with_collar_as(place))
      == "a pending test keeps a suitable piece"
  }

  var left_behind = with_collar_as(fillet), dragged = copy left_behind, both = copy was
  left_behind.tests[0].place = was.places[1]
  dragged.tests[1].place = fillet
  for now in [left_behind, dragged] {
    expect bench_rule(analyst, was, now) == "a listed test is never changed or removed"
  }

  both.places[0].to = 31
  both.places[1].name = "Band"
  expect bench_rule(analyst, was, both) == bad_place
}

test "a test's place is a marked one, which it keeps, and is run and protected at" {
  collar = Place { name: "Collar", from: 40, to: 60 }
  unlisted = Bench { ..shaft(100, []), places: [collar] }
  listed = Bench { ..unlisted, tests: [tied(wanted("Etch", 20, [:surface]), collar)] }
  expect logged_rule(analyst, case_with(unlisted), case_with(listed), :listed(0)) == ""

  var moved = copy listed
  moved.tests[0].place = each(none, Place { ..collar, to: 61 })
  expect bench_rule(analyst, listed, moved) == "a listed test is never changed or removed"
  if moved.tests[0].place is not none {
    expect bench_rule(analyst, unlisted, moved) == "a listed test is never changed or removed"
  }

  expect bench_rule(analyst, listed, listed.after(cut(0, each(38.01, 59.99))))
    == "a pending test keeps a suitable piece"

  was = listed.after(cut(0, 38))
  var now = copy was
  now.tests[0].status = :done(1)
  expect bench_rule(analyst, was, now) == "a test uses a suitable piece, and marks its damage"
}

test "a test isn't done on an unsuitable piece, or without its damage" {
  was = deposits_and_cleaning().after(cut(0, 50))
  var now = copy was
  now.pieces[2].lost.push(:deposits)
  now.tests[1].status = :done(each(0, 1, 2, 9))
  expect bench_rule(analyst, was, now) == "a test uses a suitable piece, and marks its damage"
}

test "lost evidence doesn't come back, on a piece or on its parts" {
  was = Bench { pieces: [Piece { length: 100, lost: [:deposits] }] }
  var now = was.after(cut(0, 50))
  now.pieces[each(0, 1, 2)].lost = []
  expect bench_rule(analyst, was, now) == "lost evidence is inherited, and never comes back"
}

test "no metal appears or vanishes" {
  was = shaft(100, [])
  var now = was.after(cut(0, 50))
  match each(0..5) {
    0 => now.pieces[1].length = 50.01
    1 => now.pieces[2].length = 47.99
    2 => now.pieces[0].split = none
    3 => now.pieces.push(Piece { length: 5, parent: 0 })
    else => now = shaft(101, [])
  }

  expect bench_rule(analyst, was, now) == "cut pieces and the waste add up to their parent"
}

test "a change to a case has to be logged, and the log stays as it was written" {
  was = shaft(100, [])
  unlogged = Private(client.id, case_with(was.after(cut(0, 50))))
  expect broken_rule(analyst, was, db => db.cases.put("1", unlogged)).contains("is logged")

  rewritten = Private(client.id, entry_by(analyst, :listed(0)))
  expect broken_rule(analyst, was, db => db.log.put(("1", 0), rewritten)).contains("rewritten")
  expect broken_rule(analyst, was, db => db.log.remove(("1", 0))).contains("rewritten")
}

// The rule that's broken by adding a line to the log of a case whose first test has been run.
fn line_rule(person: Person, entry: Entry, owner: Str = client.id, number: Int = 1) -> Text {
  start = deposits_and_cleaning().after(run(0, 0))
  broken_rule(person, start, db => db.log.put(("1", number), Private(owner, entry)))
}

test "nobody logs in another's name, at another time, or on the other side's behalf" {
  finding = entry_by(analyst, :found(0))
  expect line_rule(analyst, finding) == ""

  rule = "people only log their own part, in their own name"
  expect line_rule(analyst, Entry { ..finding, author_id: "bo" }) == rule
  expect line_rule(analyst, Entry { ..finding, at: finding.at - 1s }) == rule
  expect line_rule(analyst, finding, owner: "di") == rule
  expect line_rule(analyst, entry_by(analyst, :gave_up(0))) == rule
  expect line_rule(client, entry_by(client, :found(0))) == rule
}

test "a case isn't closed while a test is pending" {
  was = deposits_and_cleaning()
  closed = Case { ..case_with(was), conclusion: "Fatigue" }
  expect broken_rule(analyst, was, db => save(edit db, analyst, "1", "cy", closed))
    == "a closed case has no pending test"
}

test "a case isn't closed until each test that was run has a finding of its own" {
  var bench = deposits_and_cleaning().after(run(0, 0))
  bench.give_up(1)
  closed = Case { ..case_with(bench), conclusion: "Fatigue" }
  (id, event, note, is_finding): (Str, Event, Remark, Bool) = each(
    ("1", logged(run(0, 0)), "Rust", true),
    ("1", :found(0), "Rust", true),
    ("1", logged(run(0, 0)), " \n\u{a0}", false),
    ("1", :found(1), "Rust", false),
    ("1", :asked(0), "Why", false),
    ("2", :found(0), "Rust", false),
  )

  var before = State {}
  before.cases.insert("1", Private(client.id, case_with(bench)))
  before.log.insert((id, 0), Private(client.id, Entry { ..entry_by(analyst, event), note }))
  rule = broken_rule_in(analyst, before, db => {
    db.cases.put("1", Private(client.id, closed))
    line = Entry { ..entry_by(analyst, :closed), note: "Fatigue" }
    db.log.put(("1", db.log.count_under("1")), Private(client.id, line))
  })

  expect rule
    == if is_finding {
      ""
    } else {
      "a case is only closed once each test that was run has a finding"
    }
}

test "a bench can't change without its revision going up" {
  was = shaft(100, [])
  var now = copy was
  now.pieces[0].lost = [:deposits]
  expect bench_rule(analyst, was, now) == "a bench's revision goes up with every change"
}

test "the far part of a cut piece can't keep the fracture face, or pass for the near one" {
  was = shaft(100, [])
  var now = was.after(cut(0, 30))
  match each(0..3) {
    0 => now.pieces[2].lost = []
    1 => (now.pieces[1].start, now.pieces[2].start) = (70, 0)
    else => now.pieces[2].start = 30
  }

  expect bench_rule(analyst, was, now)
    == "only the nearer of two cut pieces keeps the fracture face"
}

test "a closed case can be reopened, and nothing else" {
  closed = Case { ..a_case(), conclusion: "Fatigue" }
  expect logged_rule(analyst, closed, a_case(), :reopened) == ""

  rule = "a closed case takes no changes until it's reopened"
  changed = each(
    Case { ..closed, conclusion: "Overload" },
    Case { ..closed, details: Details { ..closed.details, title: "Axle" } },
    Case { ..closed, bench: closed.bench.after(cut(0, 50)) },
    case_with(closed.bench.after(cut(0, 50))),
  )

  expect logged_rule(analyst, closed, changed, :reopened) == rule
  expect logged_rule(analyst, closed, closed, :found(0)) == rule
  expect broken_rule_from(analyst, closed, db => db.cases.remove("1")) == rule
}

// ## What a line says

const untrue_line = "a new line comes last in its log, and describes its change"

// Three pieces are on the bench. The first test is done, and the client is asked about the second.
fn case_under_way() -> Case {
  runout = wanted("Runout", 10, [:shape])
  var bench = shaft(100, deposits_and_cleaning().tests + [runout])
  for step in [cut(0, 60), cut(1, 30), run(0, 2)] { bench = bench.after(step) }
  Case { ..case_with(bench), requests: [Request { test: 1, reason: "Why" }] }
}

// Each event, with the case as it leaves `case_under_way`.
fn true_lines() -> List<(Event, Case)> {
  was = case_under_way()
  var longer = copy was, given_up = copy was
  _ = longer.bench.list(wanted("Hardness", 10, [:strength]))
  given_up.bench.give_up(2)
  var lines: List<(Event, Case)> = [
    (:listed(3), longer),
    (:marked(0), Case { ..was, bench: Bench { ..was.bench, places: [near_the_break] } }),
    (:gave_up(2), given_up),
    (:found(0), was),
    (:asked(2), Case { ..was, requests: was.requests + [Request { test: 2, reason: "" }] }),
    (:withdrew(1), Case { ..was, requests: [] }),
    (
      :changed([:title("Pump", "Axle")]),
      Case { ..was, details: Details { ..was.details, title: "Axle" } },
    ),
    (logged(run(1, 3)), Case { ..was, bench: was.bench.after(run(1, 3)), requests: [] }),
  ]

  thin_saw = Step.cut(Cut { piece: 2, near_length: 10, saw: Saw { waste: 1 } })
  for step in [
    run(2, 3),
    run(2, 4),
    cut(2, 10),
    cut(2, 11),
    cut(4, 10),
    cut(2, 10, [:stress]),
    thin_saw,
  ] {
    lines.push((logged(step), Case { ..was, bench: was.bench.after(step) }))
  }

  lines
}

test "a line fits its own change, and no other" {
  (was, lines) = (case_under_way(), true_lines())
  for i, (event, _) in lines {
    for j, (_, now) in lines {
      // The other side's changes are refused sooner, by the rules about who does what.
      if event.is_clients() != lines[j].0.is_clients() { continue }
      person = if event.is_clients() { client } else { analyst }
      expect logged_rule(person, was, now, event) == if i == j { "" } else { untrue_line }
    }
  }
}

test "nothing else can be slipped in with a logged change" {
  (was, extra) = (case_under_way(), each(0..4))
  for (event, honest) in true_lines() {
    var now = copy honest
    match extra {
      0 => now.opened_at += 1s
      1 => now.requests.push(Request { test: 0, reason: "" })
      2 => now.bench.corrections.push(0)
      else => now.details.saw.waste = 0
    }

    person = if event.is_clients() { client } else { analyst }
    expect logged_rule(person, was, now, event) == untrue_line
  }
}

test "a place can't be slipped in with another of the lab's changes" {
  for (event, honest) in true_lines().filter(((event, _)) => not event.is_clients()) {
    var now = copy honest
    now.bench.places.push(Place { name: "Collar", from: 20, to: 40 })

    // Two places at once are refused sooner.
    expect logged_rule(analyst, case_under_way(), now, event)
      == if event is :marked(_) { bad_place } else { untrue_line }
  }
}

test "a step's pieces lose just what its saw or its test destroys, and the rest lose nothing" {
  was = case_under_way()
  step = each(cut(2, 10, [:stress]), run(2, 3))
  var now = Case { ..was, bench: was.bench.after(step) }
  now.bench.pieces[now.bench.pieces.size - each(1..=4)].lost.push(:chemistry)
  expect logged_rule(analyst, was, now, logged(step)) == untrue_line
}

test "both parts lose what the logged saw destroys, and the near one keeps its fracture face" {
  step = cut(0, 30, [:stress])
  var now = case_with(a_case().bench.after(step))
  match each(0..3) {
    0 => now.bench.pieces[1].lost = []
    1 => now.bench.pieces[2].lost = [:fracture]
    else => now.bench.pieces[1].lost = [:fracture, :stress]
  }

  expect logged_rule(analyst, a_case(), now, logged(step)) == untrue_line
}

test "a cut's line names just what the usual saw would also have destroyed" {
  var was = a_case()
  was.details.saw.destroys = [:shape, :stress]
  step = cut(0, 30, [:deposits, :stress])
  spared: List<Evidence> = each([:shape], [], [:shape, :stress], [:deposits, :shape])
  rule = broken_rule_from(analyst, was, db => {
    db.cases.put("1", Private(client.id, Case { ..was, bench: was.bench.after(step) }))
    db.log.put(("1", 1), Private(client.id, Entry { ..entry_by(analyst, logged(step)), spared }))
  })

  expect rule == if spared == [:shape] { "" } else { untrue_line }
}

test "an edit's line has the old and new value of each detail that changed, and no other" {
  was = a_case()
  saw = Saw { waste: 1, destroys: [:shape] }
  now = Case { ..was, details: Details { title: "Axle", background: "Bent", saw } }
  truth: List<Change> = [
    :title("Pump", "Axle"),
    :background("", "Bent"),
    :waste(2, 1),
    :destroys([], [:shape]),
  ]
  expect logged_rule(analyst, was, now, :changed(truth)) == ""
  expect logged_rule(analyst, was, now, :edited) == untrue_line

  wrong_old: List<Change> = [
    :title("Fan", "Axle"),
    :background("Hot", "Bent"),
    :waste(3, 1),
    :destroys([:stress], [:shape]),
  ]
  wrong_new: List<Change> = [
    :title("Pump", "Fan"),
    :background("", "Hot"),
    :waste(2, 3),
    :destroys([], [:stress]),
  ]
  detail = each(0..4)
  for instead in [wrong_old[detail..detail + 1], wrong_new[detail..detail + 1], []] {
    told = truth[..detail] + instead + truth[detail + 1..]
    expect logged_rule(analyst, was, now, :changed(told)) == untrue_line
  }

  renamed = Case { ..was, details: Details { ..was.details, title: "Axle" } }
  expect logged_rule(analyst, was, renamed, :changed([truth[0], :waste(2, 2)])) == untrue_line
}

test "a line can't tell of what didn't happen, or be out of its place" {
  was = case_under_way()
  event: Event = each(:opened([]), :found(1), :withdrew(2), :edited, :changed([]), :reopened)
  expect logged_rule(analyst, was, was, event) == untrue_line
  expect logged_rule(client, was, was, each(:kept(2), :gave_up(2))) == untrue_line
  expect line_rule(analyst, entry_by(analyst, :found(0)), number: each(-1, 2)) == untrue_line
}

test "the client is only asked about a pending test, and only once" {
  (was, test) = (case_under_way(), Size(each(0, 1, 3)))
  now = Case { ..was, requests: was.requests + [Request { test, reason: "" }] }
  expect logged_rule(analyst, was, now, :asked(test)) == untrue_line
}

test "the log has the conclusion that was saved, and what the shaft had lost when it came" {
  closed = Case { ..a_case(), conclusion: "Fatigue" }
  expect logged_rule(analyst, a_case(), closed, :closed, note: "Fatigue") == ""
  expect logged_rule(analyst, a_case(), closed, :closed, note: "Overload") == untrue_line

  washed = case_with(Bench { pieces: [Piece { length: 100, lost: [:deposits] }] })
  marked = case_with(Bench { ..shaft(100, []), places: [near_the_break] })
  new = each(washed, marked, closed, Case { ..a_case(), opened_at: Moment.epoch() - 1s })
  expect broken_rule(analyst, shaft(100, []), db => save(edit db, analyst, "2", "cy", new))
    == untrue_line
}
