// What the search can do next. Each move runs one test, perhaps on a specimen that's cut for it
// just before.
import ./bans { Bans }
import ./bench { suits, Bench, Run, Step }
import ./evidence
import ./lengths { Mm }
import ./pieces { Saw }
import ./plan_spec { cuts_with, spoils_nothing }
import ./rooms { Room, Stretch }
import ./specimens { is_wasteful }

// The specimen may be all of the piece. Moves that use less `metal` are tried first.
pub type Move { test: Size, piece: Size, specimen: Stretch, metal: Mm }

fn on_whole(bench: Bench, test: Size, piece: Size) -> Move {
  whole = bench.pieces[piece]
  Move { test, piece, specimen: Stretch.of(whole), metal: whole.length }
}

pub fn Move.steps(self, bench: Bench, saw: Saw) -> List<Step> {
  claim cuts_with(saw, result)

  (cuts, piece) = specimens.cuts_for(bench, @piece, @specimen, bench.tests[@test], saw)
  cuts + [:run(Run { test: @test, piece })]
}

fn Move.is_allowed(self, bench: Bench, bans: Bans) -> Bool {
  bans.allow_specimen(bench, Run { test: @test, piece: @piece }, @specimen)
}

// The moves worth trying, with the most promising first.
pub fn worth_trying(
  bench: Bench,
  pending: [Size],
  saw: Saw,
  bans: Bans,
  is_thrifty: Bool,
) -> List<Move> {
  var all = List<Move>()

  // Tests with places go first, since the others can be fitted around them.
  for test in pending.sorted_by(
    it => (bench.tests[it].place is none, victims(bench, pending, it).size)
  ) {
    // A test that spoils nothing for the others can't be a mistake, so there's no need to choose.
    if harmless_piece(bench, pending, test, bans) is some(piece)
        and not (is_thrifty and is_wasteful(bench.tests[test], bench.pieces[piece].length, saw))
        and on_whole(bench, test, piece).is_allowed(bench, bans) {
      return [on_whole(bench, test, piece)]
    }

    all.append(moves_for(bench, pending, test, saw, bans))
  }

  all.retain(move => move.is_allowed(bench, bans))
  all
}

// One test's moves, starting with those that use the least metal.
pub fn moves_for(bench: Bench, pending: [Size], test: Size, saw: Saw, bans: Bans) -> List<Move> {
  wanted = specimen_rooms(bench, pending, test, saw)
  shortest_first(bench, test, bans)
    .flat_map(piece => ways_to_use(bench, test, piece, wanted, saw))
    .sorted_by(move => move.metal)
}

// The shortest piece on which a test would spoil nothing for the others.
pub fn harmless_piece(bench: Bench, pending: [Size], test: Size, bans: Bans) -> Size? {
  claim if result is some(piece) and pending == bench.pending() {
    spoils_nothing(bench, test, piece)
  }

  hurt = victims(bench, pending, test).map(it => copy bench.tests[it])
  shortest_first(bench, test, bans)
    .first_where(piece => not hurt.any(other => suits(bench.pieces[piece], other)))
}

pub fn shortest_first(bench: Bench, test: Size, bans: Bans) -> List<Size> {
  bench.pieces_for(bench.tests[test])
    .filter(piece => bans.allow_piece(test, bench.pieces[piece]))
    .sorted_by(piece => bench.pieces[piece].length)
}

// The other pending tests that need something which this one destroys.
fn victims(bench: Bench, pending: [Size], test: Size) -> List<Size> {
  pending.filter(other => {
    other != test and evidence.overlap(bench.tests[other].needs, bench.tests[test].destroys)
  })
}

// A specimen has room for its test, or also for another that could use it afterward. Or it's all of
// the test's place, which several may need.
fn specimen_rooms(bench: Bench, pending: [Size], position: Size, saw: Saw) -> List<Room> {
  test = bench.tests[position]
  var wanted: List<Room> = [Room.of(test)]
  for follower in pending {
    other = bench.tests[follower]
    if evidence.overlap(other.needs, test.destroys) { continue }
    room = wanted[0].shared_with(Room.of(other))
    saves_metal = room.length < test.length + saw.waste + other.length
    if saves_metal and not wanted.has(room) { wanted.push(room) }
  }

  if test.place is some(place) { wanted.push(Room.all_of(place)) }
  wanted
}

fn ways_to_use(bench: Bench, test: Size, piece: Size, wanted: [Room], saw: Saw) -> List<Move> {
  whole = Stretch.of(bench.pieces[piece])
  needs = bench.tests[test].needs
  var ways: List<Move> = [on_whole(bench, test, piece)]
  if evidence.overlap(needs, saw.destroys) { return ways }

  // The far end comes first, to spare the fracture face. With no face or places, the ends are
  // alike.
  ends_differ = bench.pieces[piece].has_face() or bench.heeds_places()
  for room in wanted.filter(it => it.fits(whole)) {
    choices: List<Stretch> = if needs.has(:fracture) {
      [specimens.with_face(room, whole, saw)]
    } else if ends_differ {
      [specimens.farthest(room, whole, saw), specimens.nearest(room, whole, saw)]
    } else {
      [specimens.farthest(room, whole, saw)]
    }

    for specimen in choices {
      if ways.any(way => way.specimen == specimen) { continue }
      ways.push(Move { test, piece, specimen, metal: room.length + saw.waste })
    }
  }

  ways
}
