// Two analysts and a client work on one case at the same time.
import calls { Seen }
import concurrency_check { Call, Timing }
import random
import tasks
import server/scenarios { TestClient }
import ../share/bench { Bench, NewTest, PlaceVersion, Run, Setup, Step }
import ../share/events { Event }
import ../share/lengths { Distance }
import ../share/pieces { Cut, Saw }
import ../share/places { Place }
import ../share/planner
import ../share/samples { wanted }
import ./account { signed_in }
import ./decisions { Choice, Question }
import ./findings
import ./lab { busy_lab, Lab }
import ./main { play }
import ./work
import ./cases
import ./closing { LogVersion }

with scenarios

// What the case's screen shows. It's also all that the model has to remember.
data Screen { bench: Bench, asked: List<Size>, is_closed: Bool, log: List<Event> }

fn screen_of(person: TestClient, id: Str) -> Screen {
  file = person.send(Server.cases.file(id))
  Screen {
    bench: file.bench,
    asked: file.requests.map(request => request.test),
    is_closed: file.conclusion is not none,
    log: file.log.map(line => copy line.event),
  }
}

fn Screen.question(self, test: Size) -> Question {
  request: Text? = if @asked.has(test) { "Why" } else { none }
  Question { test, request, place: @bench.tests[test].place }
}

// Nobody here edits it.
const usual_saw = Saw { waste: 2, destroys: [:shape, :stress] }

fn Screen.choice(self, test: Size) -> Choice {
  Choice { question: @question(test), shortage: planner.shortage(@bench, usual_saw, test) }
}

type Act =
  | look
  | step(revision: Int, Step)
  | mark(from: Distance)
  | correct(corrections: Int, from: Distance)
  | list(corrections: Int, place: Size?)
  | add_finding(test: Size)
  | ask(test: Size)
  | withdraw(Question)
  | keep(Question)
  | give_up(Choice)
  | close(lines: Int)
  | reopen(lines: Int)

type Answer = shown(Screen) | accepted | refused

// Something that a person might well do from this screen, which may be out of date by then.
fn choose(edit rng: random.Rng, screen: Screen, is_client: Bool) -> Act {
  (bench, lines) = (screen.bench, Int(screen.log.size))
  if screen.is_closed and not is_client { return :reopen(lines) }
  test = rng.choice(bench.pending()) else 0
  if is_client {
    is_kept = screen.asked.has(test) and rng.below(2) == 0
    return if is_kept { :keep(screen.question(test)) } else { :give_up(screen.choice(test)) }
  }

  if bench.pending().is_empty() and rng.below(2) == 0 { return :close(lines) }
  piece = rng.choice(bench.on_bench()) else panic("a cut always leaves pieces")
  wet_saw = Saw { waste: 2, destroys: [:deposits] }
  match rng.below(10) {
    0 => :list(bench.corrections.size, if rng.below(2) == 0 { some(0) } else { none })
    1 => :add_finding(Size(rng.below(2)))
    2 | 3 => if screen.asked.has(test) { :withdraw(screen.question(test)) } else { :ask(test) }
    4 => :step(bench.revision(), :cut(Cut { piece, near_length: 25, saw: wet_saw }))
    5 if bench.places.is_empty() or rng.below(4) == 0 => :mark(Distance(rng.below(10)))
    5 | 6 => :correct(bench.corrections.size, Distance(rng.below(3) * 10))
    else => :step(bench.revision(), :run(Run { test, piece }))
  }
}

// The first test is run with no finding, which holds up closing until one is added.
fn finding_of(run: Run) -> Text {
  if run.test == 0 { "" } else { "Rust" }
}

// They all have one name, so only the first can be marked. From 20 mm, it's too short for "More".
fn collar(from: Distance) -> Place { Place { name: "Collar", from, to: 45 } }

fn setup(revision: Int) -> Seen<Setup> { Seen.of(Setup { revision, saw: usual_saw }) }

fn perform(person: TestClient, id: Str, act: Act) -> Answer {
  reply = match act {
    :look => return :shown(screen_of(person, id))
    :step(revision, :cut(cut)) => person.post_call(Server.work.cut(id, setup(revision), cut))
    :step(revision, :run(run)) =>
      person.post_call(Server.work.run(id, setup(revision), run, finding_of(run)))
    :mark(from) => person.post_call(Server.work.mark_place(id, collar(from)))
    :correct(corrections, from) => {
      seen = Seen.of(PlaceVersion { position: 0, corrections })
      person.post_call(Server.work.correct_place(id, seen, collar(from)))
    }
    :list(corrections, place) => {
      seen = Seen.of(place.map(position => PlaceVersion { position, corrections }))
      new = NewTest { name: "More", length: 30, needs: [:deposits], place }
      person.post_call(Server.work.list_test(id, seen, new))
    }
    :add_finding(test) => person.post_call(Server.findings.add(id, test, "Rust"))
    :ask(test) => person.post_call(Server.decisions.ask(id, test, "Why"))
    :withdraw(seen) => person.post_call(Server.decisions.withdraw(id, Seen.of(seen)))
    :keep(seen) => person.post_call(Server.decisions.keep(id, Seen.of(seen)))
    :give_up(seen) => person.post_call(Server.decisions.give_up(id, Seen.of(seen)))
    :close(lines) =>
      person.post_call(Server.closing.close(id, Seen.of(LogVersion { lines }), "Fatigue"))
    :reopen(lines) => person.post_call(Server.closing.reopen(id, Seen.of(LogVersion { lines })))
  }

  // A 500 would mean that only `State.rules` had stopped it.
  expect reply.status() < 500
  if reply.status() < 300 { :accepted } else { :refused }
}

// ## The model, which takes one act at a time

fn Screen.answer(edit self, act: Act) -> Answer {
  if act is :look { return :shown(self) }
  if @is_closed != (act is :reopen(_)) { return :refused }
  if act is :correct(corrections, from) {
    if corrections != @log.count(event => event is :corrected(_, _, _)) { return :refused }
    if @bench.places.first() == collar(from) { return :accepted }
  }

  @log.push(@apply(act) else return :refused)
  @asked.retain(test => @bench.tests[test].status is :pending)
  :accepted
}

// Returns what's logged, or none if the act is refused. Benches have their own proofs.
fn Screen.apply(edit self, act: Act) -> Event? {
  match act {
    :look => none
    :step(revision, step) => {
      if revision != @bench.revision() { return none }
      @bench = @bench.after_safe(step) catch _ { return none }
      match step {
        :cut(cut) => :cut(cut)
        :run(run) => :ran(run)
      }
    }
    :mark(from) => :marked(@bench.mark(collar(from)) catch _ { return none })
    :correct(_, from) => {
      was = copy try @bench.places.first()
      @bench.correct(0, collar(from)) catch _ { return none }
      :corrected(0, was, collar(from))
    }
    :list(corrections, place) => {
      if place is not none and corrections != @bench.corrections.size { return none }
      var test = wanted("More", 30, [:deposits])
      if place is some(position) { test.place = try @bench.places.get(position) }
      :listed(@bench.list(test) catch _ { return none })
    }
    :add_finding(test) => if @bench.tests[test].status is :done(_) { :found(test) } else { none }
    :ask(test) => {
      if @asked.has(test) or not @bench.pending().has(test) { return none }
      @asked.push(test)
      :asked(test)
    }
    :withdraw(seen) | :keep(seen) => {
      if not @asked.has(seen.test) or seen != @question(seen.test) { return none }
      @asked.retain(test => test != seen.test)
      if act is :keep(_) { :kept(seen.test) } else { :withdrew(seen.test) }
    }
    :give_up(seen) => {
      test = seen.question.test
      if seen != @choice(test) { return none }
      @bench.give_up(test) catch _ { return none }
      :gave_up(test)
    }
    :close(lines) | :reopen(lines) => {
      if lines != @log.size or not @bench.pending().is_empty() { return none }

      lacks_finding = @log.any(event => {
        event is :ran(run) and finding_of(run) == "" and not @log.has(:found(run.test))
      })

      if lacks_finding { return none }
      @is_closed = not @is_closed
      if @is_closed { :closed } else { :reopened }
    }
  }
}

// ## The races

const pace = Timing { gaps: [0s, 0s, 1ms, 20ms] }

fn take_turns(person: TestClient, id: Str, seed: Int, number: Int) -> List<Call<Act, Answer>> {
  var rng = random.stream(seed, number), made = List<Call<Act, Answer>>()
  for _ in 0..6 {
    look = concurrency_check.call(Act.look, pace, act => perform(person, id, act))
    some(:shown(screen)) = look.result else panic("a look shows the screen")
    act = choose(edit rng, screen, is_client: number == 2)
    made.append([look, concurrency_check.call(act, pace, it => perform(person, id, it))])
  }

  made
}

test "whatever three people do at once, it's as if they had taken turns" (seed: Int) {
  set_time_limit(3m)
  play(() => {
    lab = busy_lab()
    lab.cut(0, 50)
    if each(false, true) {
      lab.mark(collar(0))
      lab.list(NewTest { name: "More", length: 30, needs: [:deposits], place: 0 })
    }

    (people, first) = ([copy lab.ann, signed_in("admin"), copy lab.cy], screen_of(lab.cy, lab.id))
    var calls = tasks.map_index(3, i => take_turns(people[i], lab.id, seed, i))
    calls.push([concurrency_check.call(Act.look, pace, act => perform(lab.cy, lab.id, act))])

    history = concurrency_check.merge(calls)
    expect history.all(call => call.result is not none)
    expect concurrency_check.find_violation(first, history, (edit model, call) => {
      call.result == model.answer(call.request)
    }) is none
  })
}

test "whatever fails, a cut and a decision are each saved once, with their lines" {
  set_time_limit(3m)
  play(() => {
    lab = busy_lab()
    lab.cut(0, 50)
    var model = screen_of(lab.cy, lab.id)
    cut = Cut { piece: 2, near_length: 20, saw: Saw { waste: 2 } }
    acts: List<Act> = [:step(model.bench.revision(), :cut(cut)), :give_up(model.choice(0))]
    requests = [
      lab.ann.with_header("idempotency-key", "cut")
        .new_call(Server.work.cut(lab.id, lab.seen(), cut)),
      lab.cy.with_header("idempotency-key", "give-up")
        .new_call(Server.decisions.give_up(lab.id, lab.choice(0))),
    ]

    early = simulate(() => tasks.map_index(2, i => requests[i].send()))
    late = tasks.map_index(2, i => requests[i].send())
    for i in 0..2 {
      if early[i].end is :status(200) { expect late[i].status() == 200 }
    }

    // The cut is out of date unless it came before the decision.
    is_cut = late[0].status() == 200
    expect late[1].status() == 200 and (is_cut or late[0].text_at("code") == "changed_elsewhere")
    for act in acts[if is_cut { 0 } else { 1 }..] { expect model.answer(act) is :accepted }
    expect screen_of(lab.cy, lab.id) == model
  })
}
