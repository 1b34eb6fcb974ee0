// What each line of a log says about its case, for `State.rules`. The family tree's reasons and the
// report are worked out from the log, so a line has to account for all of its change and no more.
import ../share/bench { Bench, Run, Test }
import ../share/events { Change }
import ../share/evidence { Evidence }
import ../share/pieces { Cut, Piece, Saw }
import ../share/places { Place }
import ./bench_rules { all_at }
import ./state { Case, Details, Entry, Request }

pub fn describes_opening(entry: Entry, case: Case) -> Bool {
  entry.event is :opened(lost)
    and case.bench.pieces.first()?.lost == lost
    and case.bench.places.is_empty()
    and case.bench.corrections.is_empty()
    and case.opened_at == entry.at
    and case.requests.is_empty()
    and case.conclusion is none
}

pub fn describes_change(entry: Entry, was: Case, now: Case) -> Bool {
  match entry.event {
    :opened(_) => false
    :marked(place) =>
      now == Case { ..was, bench: now.bench } and is_marking(was.bench, place, now.bench)
    :corrected(place, before, after) => now == Case { ..was, bench: now.bench }
      and is_correction(was.bench, place, before, after, now.bench)
    :listed(test) =>
      now == Case { ..was, bench: now.bench } and is_listing(was.bench, test, now.bench)
    :cut(cut) => now == Case { ..was, bench: now.bench }
      and is_cut(was.bench, cut, now.bench)
      and is_spared(entry.spared, was.details.saw, cut.saw)
    :ran(run) => now == Case { ..was, bench: now.bench, requests: others(was.requests, run.test) }
      and is_run(was.bench, run, now.bench)
    :gave_up(test) => now == Case { ..was, bench: now.bench, requests: others(was.requests, test) }
      and is_giving_up(was.bench, test, now.bench)
    :found(test) => now == was and was.bench.tests.get(test)?.status is some(:done(_))
    :asked(test) => now
        == Case { ..was, requests: was.requests + [Request { test, reason: entry.note }] }
      and was.bench.tests.get(test)?.status == :pending
      and not is_asked(was, test)
    :withdrew(test) | :kept(test) =>
      now == Case { ..was, requests: others(was.requests, test) } and is_asked(was, test)
    :edited => false
    :changed(changes) =>
      now == Case { ..was, details: now.details } and is_edit(was.details, changes, now.details)
    :closed => now == Case { ..was, conclusion: entry.note } and was.conclusion is none
    :reopened => now == Case { ..was, conclusion: none } and was.conclusion is not none
  }
}

pub fn is_finding(entry: Entry, test: Int) -> Bool {
  not entry.note.is_blank() and match entry.event {
    :ran(run) => run.test == test
    :found(other) => other == test
    else => false
  }
}

fn is_asked(case: Case, test: Size) -> Bool { case.requests.any(request => request.test == test) }

fn others(requests: [Request], test: Size) -> List<Request> {
  requests.filter(request => request.test != test)
}

// There's one change for each detail that differs, with its old and new values, and no other.
pub fn is_edit(was: Details, changes: [Change], now: Details) -> Bool {
  // A new detail won't compile until it's listed here.
  Details { title, background, saw: Saw { waste, destroys } } = now
  details: [(Bool, Change); 4] = [
    (title != was.title, :title(was.title, title)),
    (background != was.background, :background(was.background, background)),
    (waste != was.saw.waste, :waste(was.saw.waste, waste)),
    (destroys != was.saw.destroys, :destroys(was.saw.destroys, destroys)),
  ]

  now != was
    and changes.size == details.count(((differs, _)) => differs)
    and details.all(((differs, change)) => changes.has(change) == differs)
}

pub fn is_marking(was: Bench, place: Size, now: Bench) -> Bool {
  now.pieces == was.pieces
    and now.tests == was.tests
    and now.corrections == was.corrections
    and place == was.places.size
    and now.places.size == was.places.size + 1
    and is_same_but_for(was.places, now.places, place)
}

// The log's earlier lines are read by undoing this, so nothing else may change a place.
pub fn is_correction(was: Bench, place: Size, before: Place, after: Place, now: Bench) -> Bool {
  now.pieces == was.pieces
    and before != after
    and was.places.get(place) == before
    and now.places.get(place) == after
    and now.places.size == was.places.size
    and is_same_but_for(was.places, now.places, place)
    and now.corrections == was.corrections + [place]
    and now.tests.size == was.tests.size
    and all_at(was.tests, (position, test) => {
      now.tests[position] == if test.place == before { Test { ..test, place: after } } else { test }
    })
}

fn has_same_places(was: Bench, now: Bench) -> Bool {
  now.places == was.places and now.corrections == was.corrections
}

pub fn is_listing(was: Bench, test: Size, now: Bench) -> Bool {
  now.pieces == was.pieces
    and has_same_places(was, now)
    and test == was.tests.size
    and now.tests.size == was.tests.size + 1
    and is_same_but_for(was.tests, now.tests, test)
}

// Both parts lose what the logged saw destroys, and the far one loses the fracture face.
pub fn is_cut(was: Bench, cut: Cut, now: Bench) -> Bool {
  now.tests == was.tests
    and has_same_places(was, now)
    and now.pieces.size == was.pieces.size + 2
    and is_same_but_for(was.pieces, now.pieces, cut.piece)
    and was.pieces.get(cut.piece) is some(whole)
    and whole.split is none
    and now.pieces.get(cut.piece)?.split is some(split)
    and now.pieces[cut.piece] == Piece { ..whole, split }
    and split.waste == cut.saw.waste
    and now.pieces.get(split.near) is some(near)
    and now.pieces.get(split.far) is some(far)
    and near.length == cut.near_length
    and loses_just(whole, cut.saw.destroys, near)
    and loses_just(near, [:fracture], far)
}

fn is_spared(kinds: [Evidence], usual: Saw, used: Saw) -> Bool {
  Evidence.all.all(
    kind => kinds.has(kind) == (usual.destroys.has(kind) and not used.destroys.has(kind))
  )
}

pub fn is_run(was: Bench, run: Run, now: Bench) -> Bool {
  settles_just(was, run.test, :done(run.piece), now)
    and now.pieces.size == was.pieces.size
    and is_same_but_for(was.pieces, now.pieces, run.piece)
    and was.pieces.get(run.piece) is some(before)
    and now.pieces.get(run.piece) is some(after)
    and after == Piece { ..before, lost: after.lost }
    and loses_just(before, was.tests[run.test].destroys, after)
}

pub fn is_giving_up(was: Bench, test: Size, now: Bench) -> Bool {
  now.pieces == was.pieces and settles_just(was, test, :given_up, now)
}

fn settles_just(was: Bench, position: Size, status: bench.Status, now: Bench) -> Bool {
  has_same_places(was, now)
    and now.tests.size == was.tests.size
    and is_same_but_for(was.tests, now.tests, position)
    and was.tests.get(position) is some(test)
    and test.status is :pending
    and now.tests[position] == Test { ..test, status }
}

fn loses_just(before: Piece, kinds: [Evidence], after: Piece) -> Bool {
  Evidence.all.all(kind => after.lost.has(kind) == (before.lost.has(kind) or kinds.has(kind)))
}

// Whether `now` begins with the items of `was`, apart from the one at `changed`.
fn is_same_but_for<T: Equal>(was: [T], now: [T], changed: Size) -> Bool {
  all_at(
    was,
    (position, item) => position == changed or (position < now.size and now[position] == item),
  )
}
