// Shares the pieces out among a few pending tests, and misses no way to do it.
//
// It first works out the least room in which each group of tests could all be done, and then
// gives each piece a group. That triples in cost with each test, so it's only for small cases.
import ./bans { no_bans, Bans }
import ./bench { positions, Bench, Run, Step, Test }
import ./evidence { Evidence }
import ./lengths { Length }
import ./pieces { Cut, Piece, Saw }
import ./plan_spec { cuts_with }
import ./rooms { Room, Stretch }

// With places, a group can have a recipe for each way of dividing its tests around them.
pub fn most_tests(bench: Bench) -> Size {
  if bench.heeds_places() { 8 } else { 10 }
}

// Whether few enough tests are pending for an answer not to hold up the page.
pub fn can_take(bench: Bench) -> Bool { bench.pending().size <= most_tests(bench) }

// Steps that get every pending test done, or none if there are no such steps. Ask `can_take` first.
pub fn steps(bench: Bench, saw: Saw, bans: Bans = no_bans) -> List<Step>? {
  proved require bench.pending().size <= 16  // A Group has no more bits.
  claim if result is some(found) { cuts_with(saw, found) }
  claim if bench.pending().is_empty() { result is not none }

  pending = bench.pending()
  book = Cookbook(pending.map(test => copy bench.tests[test]), saw)

  var writer = Writer { pending, saw, next_piece: bench.pieces.size }
  for share in try book.share_out(bench, bans) {
    writer.write(book, share.group, share.piece, Stretch.of(bench.pieces[share.piece]))
  }

  writer.steps
}

// As few pending tests as have to be left out, for the rest to have steps. Other choices of as many
// may do too. It's none if there are over `most_tests` tests.
pub fn left_out(bench: Bench, saw: Saw) -> List<Size>? {
  if not can_take(bench) { return none }
  pending = bench.pending()
  book = Cookbook(pending.map(test => copy bench.tests[test]), saw)

  served = positions(book.last_shares(bench, no_bans), share => share is not none)
  largest = u16(served.max_by(group => group.count_ones()) else 0)
  positions(pending, _ => true).filter(it => (largest & only(it)) == 0).map(it => pending[it])
}

// A set of pending tests, or of kinds of evidence, with a bit for each.
type Group = u16
type Kinds = u8

fn only(member: Size) -> Group { u16(1) << member }

fn bits(kinds: [Evidence]) -> Kinds {
  var all: Kinds = 0
  for kind in kinds { all |= u8(1) << Int(kind) }
  all
}

// The next smaller part of a group. Starting from the whole, this visits every part and ends at 0.
fn next_part(group: Group, part: Group) -> Group { (part - 1) & group }

// How to do a group's tests on a piece with this room, if it has all the evidence that they need.
data Recipe { room: Room, first: First }
type First = nothing | run(member: Size) | cut(near: Group)

// Both lists are by group. A group has no recipe if no piece would do. It only has several if its
// tests have places, since one order may then start later and another end sooner.
type Cookbook { needs: List<Kinds>, recipes: List<List<Recipe>> }

fn Cookbook.new(tests: [Test], saw: Saw) -> Cookbook {
  var book = Cookbook { needs: [0], recipes: [[Recipe { room: rooms.no_room, first: :nothing }]] }
  for test in tests {
    needed = bits(test.needs)
    book.needs.append(book.needs.map(others => others | needed))
  }

  destroys = tests.map(test => bits(test.destroys))
  for group in 1..book.needs.size {
    book.recipes.push(book.best_recipes(u16(group), tests, destroys, saw))
  }

  book
}

// Every smaller group already has its recipes.
fn Cookbook.best_recipes(
  self,
  group: Group,
  tests: [Test],
  destroys: [Kinds],
  saw: Saw,
) -> List<Recipe> {
  var best = List<Recipe>()

  // It never hurts to begin with a test that spoils nothing for the rest.
  for member, test in tests {
    rest = group & ~only(member)
    if rest != group and (destroys[member] & @needs[rest]) == 0 {
      for next in @recipes[rest] {
        consider(edit best, Room.of(test).shared_with(next.room), :run(member))
      }

      return best
    }
  }

  if (bits(saw.destroys) & @needs[group]) != 0 { return best }

  fracture = bits([:fracture])
  var near = next_part(group, group)
  while near != 0 {
    far = group ^ near
    if (@needs[far] & fracture) == 0 {
      for one in @recipes[near] {
        for other in @recipes[far] {
          room = one.room.followed_by(saw.waste, other.room) else continue
          consider(edit best, room, :cut(near))
        }
      }
    }

    near = next_part(group, near)
  }

  best
}

// Keeps only the recipes that might fit a piece which no other does.
fn consider(edit best: List<Recipe>, room: Room, first: First) {
  if best.any(known => known.room.is_within(room)) { return }
  best.retain(known => not room.is_within(known.room))
  best.push(Recipe { room, first })
}

data Share { piece: Size, group: Group }

// Gives each test to a piece, or returns none if they can't all have one.
fn Cookbook.share_out(self, bench: Bench, bans: Bans) -> List<Share>? {
  last_shares = @last_shares(bench, bans)
  var shares = List<Share>(), rest = u16(@recipes.size - 1)
  while rest != 0 {
    share = try last_shares[rest]
    rest ^= share.group
    shares.push(share)
  }

  shares.reversed()
}

// For each group that the pieces can serve, the share of the last piece that it uses.
fn Cookbook.last_shares(self, bench: Bench, bans: Bans) -> List<Share?> {
  (pending, everyone) = (bench.pending(), u16(@recipes.size - 1))
  var last_shares = List<Share?>.filled(@recipes.size, none)
  for piece in bench.on_bench() {
    banned = positions(pending, test => not bans.allow_piece(test, bench.pieces[piece]))
    fits = @groups_that_fit(bench.pieces[piece], Group(banned.sum(only)))

    // Larger groups go first, so that the rest of each is served by earlier pieces.
    for group in reverse 1..=everyone {
      var part = group
      while part != 0 and last_shares[group] is none {
        if fits[part] and (part == group or last_shares[group ^ part] is not none) {
          last_shares[group] = Share { piece, group: part }
        }

        part = next_part(group, part)
      }
    }
  }

  last_shares
}

fn Cookbook.groups_that_fit(self, piece: Piece, banned: Group) -> List<Bool> {
  lost = bits(piece.lost)
  List.filled_by(@recipes.size, group => {
    (@needs[group] & lost) == 0
      and (group & banned) == 0
      and @recipes[group].any(recipe => recipe.room.fits(Stretch.of(piece)))
  })
}

type Writer { pending: List<Size>, saw: Saw, next_piece: Size, steps: List<Step> = [] }
  claim cuts_with(@saw, @steps)

// allow(may-not-terminate): Each call is for a smaller group.
fn Writer.write(edit self, book: Cookbook, group: Group, piece: Size, stretch: Stretch) {
  claim identical(@saw, old @saw)

  match book.recipe(group, stretch).first {
    :nothing => {}
    :run(member) => {
      @steps.push(:run(Run { test: @pending[member], piece }))
      @write(book, group ^ only(member), piece, stretch)
    }
    :cut(near) => {
      end = book.recipe(near, stretch).room.end_from(stretch.start)
      @steps.push(:cut(Cut { piece, near_length: Length(end - stretch.start), saw: @saw }))
      near_piece = @next_piece
      @next_piece += 2
      @write(book, near, near_piece, Stretch { ..stretch, end })
      @write(book, group ^ near, near_piece + 1, Stretch { ..stretch, start: end + @saw.waste })
    }
  }
}

// The recipe that leaves the most of a stretch's far end.
fn Cookbook.recipe(self, group: Group, stretch: Stretch) -> Recipe {
  @recipes[group]
      .filter(recipe => recipe.room.fits(stretch))
      .min_by(recipe => recipe.room.end_from(stretch.start))
    else panic("each part of a group that fits has a recipe")
}
