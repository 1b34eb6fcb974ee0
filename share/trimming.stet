// Cuts a plan's pieces down to what its tests need of them. The allotment only looks for a plan
// that fits, and would give a 15 mm test all of the shaft that's left.
import ./bench { positions, Bench, Run, Step }
import ./evidence { Evidence }
import ./pieces { Saw }
import ./plan_spec { cuts_with }
import ./plans { after_planned }
import ./rooms { Room, Stretch }
import ./specimens

// Rewrites a complete plan. The tests keep their order, and those that shared metal still do. A
// piece isn't cut down if what's needed of it `takes_spare_metal`.
pub fn trimmed(
  bench: Bench,
  saw: Saw,
  steps: [Step],
  takes_spare_metal: fn(Need) -> Bool,
) -> List<Step> {
  claim cuts_with(saw, result)

  end = after_planned(bench, steps)
  var new = Rewrite { bench, saw }

  // For each of the old plan's pieces, the one that takes its place, and the one that it came from.
  var stand_ins = positions(end.pieces, _ => true), origins = positions(end.pieces, _ => true)
  for at, step in steps {
    piece = step.piece()
    need = need_of(end, saw, steps[at..], piece) else continue
    if step is :run(run) {
      if specimens.is_wasteful(bench.tests[run.test], bench.pieces[origins[piece]].length, saw)
          and not takes_spare_metal(need) {
        stand_ins[piece] = new.cut_down(stand_ins[piece], need)
      }

      new.add([:run(Run { ..run, piece: stand_ins[piece] })])
      continue
    }

    split = end.pieces[piece].split else panic("the plan cuts this piece")
    (origins[split.near], origins[split.far]) = (origins[piece], origins[piece])
    (stand_ins[split.near], stand_ins[split.far]) = match (
      need_of(end, saw, steps[at..], split.near),
      need_of(end, saw, steps[at..], split.far),
    ) {
      (some(_), some(far)) => new.cut_before(stand_ins[piece], far.room)
      _ if takes_spare_metal(need) => (stand_ins[piece], stand_ins[piece])
      else => {
        used = new.cut_down(stand_ins[piece], need)
        (used, used)
      }
    }
  }

  new.steps
}

// What the tests that are run on a piece, or on its parts, need of it between them.
// `is_divided` is whether a cut lies between any of them.
pub data Need { first: Size, room: Room, kinds: List<Evidence>, is_divided: Bool = false }

// It's none if these steps run no test on the piece. `end` is the bench that they leave.
// allow(may-not-terminate): Each call has fewer steps.
fn need_of(end: Bench, saw: Saw, steps: [Step], piece: Size) -> Need? {
  at = try steps.find_where(step => step.piece() == piece)
  later = steps[at + 1..]
  if steps[at] is :run(run) {
    test = end.tests[run.test]
    own = Need { first: run.test, room: Room.of(test), kinds: test.needs }
    rest = need_of(end, saw, later, piece) else return own
    return Need {
      ..own,
      room: own.room.shared_with(rest.room),
      kinds: evidence.union(own.kinds, rest.kinds),
      is_divided: rest.is_divided,
    }
  }

  split = end.pieces[piece].split else panic("the plan cuts this piece")
  near = need_of(end, saw, later, split.near) else return need_of(end, saw, later, split.far)
  far = need_of(end, saw, later, split.far) else return near
  room = near.room.followed_by(saw.waste, far.room) else panic("the plan has them in this order")
  Need { ..near, room, kinds: evidence.union(near.kinds, far.kinds), is_divided: true }
}

// The new steps so far, and the bench that they leave.
type Rewrite { bench: Bench, saw: Saw, steps: List<Step> = [] }
  claim cuts_with(@saw, @steps)

fn Rewrite.add(edit self, steps: [Step]) {
  proved require cuts_with(@saw, steps)
  claim identical(@saw, old @saw)

  @bench = after_planned(@bench, steps)
  @steps.extend(steps)
}

// Cuts off what isn't needed of a piece, if the saw allows that. Returns the part that's needed.
fn Rewrite.cut_down(edit self, piece: Size, need: Need) -> Size {
  claim identical(@saw, old @saw)

  if evidence.overlap(need.kinds, @saw.destroys) { return piece }

  whole = Stretch.of(@bench.pieces[piece])
  specimen = if need.kinds.has(:fracture) {
    specimens.with_face(need.room, whole, @saw)
  } else {
    specimens.farthest(need.room, whole, @saw)
  }

  (cuts, part) = specimens.cuts_for(@bench, piece, specimen, @bench.tests[need.first], @saw)
  @add(cuts)
  part
}

// Cuts a piece as far along as leaves this room on the far part. Returns both parts.
fn Rewrite.cut_before(edit self, piece: Size, far: Room) -> (Size, Size) {
  claim identical(@saw, old @saw)

  whole = Stretch.of(@bench.pieces[piece])
  near_length = far.start_before(whole.end) - @saw.waste - whole.start
  @add([specimens.cut(piece, near_length, @saw)])
  (@bench.pieces.size - 2, @bench.pieces.size - 1)
}
