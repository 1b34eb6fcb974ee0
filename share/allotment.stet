// Shares the pieces out among a few pending tests, and misses no way to do it.
//
// It first works out the shortest piece on which each group of tests could all be done, and then
// gives each piece a group. That triples in cost with each test, so it's only for small cases.
import ./bench { positions, Bench, Run, Step, Test }
import ./evidence { Evidence }
import ./lengths { Length, Mm }
import ./pieces { Cut, Piece, Saw }
import ./plan_spec { cuts_with }

pub const most_tests = 10

// Steps that get every pending test done. It's none if there are none, or over `most_tests` tests.
// A test that's `barred` gets no part of the piece that has the fracture face.
pub fn steps(bench: Bench, saw: Saw, barred: [Size] = []) -> List<Step>? {
  claim if result is some(found) { cuts_with(saw, found) }
  claim if bench.pending().is_empty() { result is not none }

  pending = bench.pending()
  if pending.size > most_tests { return none }
  book = Cookbook(pending.map(test => copy bench.tests[test]), saw)

  var writer = Writer { pending, saw, next_piece: bench.pieces.size }
  off_face = Group(positions(pending, test => barred.has(test)).sum(only))
  for share in try book.share_out(bench, off_face) { writer.write(book, share.group, share.piece) }
  writer.steps
}

// As few pending tests as have to be left out, for the rest to have steps. Other choices of as many
// may do too. It's none if there are over `most_tests` tests.
pub fn left_out(bench: Bench, saw: Saw) -> List<Size>? {
  pending = bench.pending()
  if pending.size > most_tests { return none }
  book = Cookbook(pending.map(test => copy bench.tests[test]), saw)

  served = positions(book.last_shares(bench, off_face: 0), share => share is not none)
  largest = u16(served.max_by(group => group.count_ones()) else 0)
  positions(pending, _ => true).filter(it => (largest & only(it)) == 0).map(it => pending[it])
}

// A set of pending tests, or of kinds of evidence, with a bit for each.
type Group = u16
type Kinds = u8

fn only(member: Size) -> Group { u16(1) << member }

fn bits(kinds: [Evidence]) -> Kinds {
  var all: Kinds = 0
  for kind in kinds { all |= u8(1) << Int(kind) }
  all
}

// The next smaller part of a group. Starting from the whole, this visits every part and ends at 0.
fn next_part(group: Group, part: Group) -> Group { (part - 1) & group }

// How to do a group's tests on the shortest piece, if that has all the evidence that they need.
data Recipe { length: Mm, first: First }
type First = nothing | run(member: Size) | cut(near: Group)

// Both lists are by group. A group has no recipe if no piece would be long enough.
type Cookbook { needs: List<Kinds>, recipes: List<Recipe?> }

fn Cookbook.new(tests: [Test], saw: Saw) -> Cookbook {
  var book = Cookbook { needs: [0], recipes: [Recipe { length: 0, first: :nothing }] }
  for test in tests {
    needed = bits(test.needs)
    book.needs.append(book.needs.map(others => others | needed))
  }

  destroys = tests.map(test => bits(test.destroys))
  for group in 1..book.needs.size {
    book.recipes.push(book.best_recipe(u16(group), tests, destroys, saw))
  }

  book
}

// Every smaller group already has its recipe.
fn Cookbook.best_recipe(self, group: Group, tests: [Test], destroys: [Kinds], saw: Saw) -> Recipe? {
  // It never hurts to begin with a test that spoils nothing for the rest.
  for member, test in tests {
    rest = group & ~only(member)
    if rest != group and (destroys[member] & @needs[rest]) == 0 {
      return Recipe { length: max(test.length, (try @recipes[rest]).length), first: :run(member) }
    }
  }

  if (bits(saw.destroys) & @needs[group]) != 0 { return none }

  fracture = bits([:fracture])
  var best: Recipe? = none, near = next_part(group, group)
  while near != 0 {
    far = group ^ near
    if (@needs[far] & fracture) == 0
        and @recipes[near] is some(one)
        and @recipes[far] is some(other) {
      length = one.length + saw.waste + other.length
      is_no_better = best is some(known) and known.length <= length
      if not is_no_better { best = Recipe { length, first: :cut(near) } }
    }

    near = next_part(group, near)
  }

  best
}

data Share { piece: Size, group: Group }

// Gives each test to a piece, or returns none if they can't all have one.
fn Cookbook.share_out(self, bench: Bench, off_face: Group) -> List<Share>? {
  last_shares = @last_shares(bench, off_face)
  var shares = List<Share>(), rest = u16(@recipes.size - 1)
  while rest != 0 {
    share = try last_shares[rest]
    rest ^= share.group
    shares.push(share)
  }

  shares.reversed()
}

// For each group that the pieces can serve, the share of the last piece that it uses.
fn Cookbook.last_shares(self, bench: Bench, off_face: Group) -> List<Share?> {
  everyone = u16(@recipes.size - 1)
  var last_shares = List<Share?>.filled(@recipes.size, none)
  for piece in bench.on_bench() {
    fits = @groups_that_fit(bench.pieces[piece], off_face)

    // Larger groups go first, so that the rest of each is served by earlier pieces.
    for group in reverse 1..=everyone {
      var part = group
      while part != 0 and last_shares[group] is none {
        if fits[part] and (part == group or last_shares[group ^ part] is not none) {
          last_shares[group] = Share { piece, group: part }
        }

        part = next_part(group, part)
      }
    }
  }

  last_shares
}

fn Cookbook.groups_that_fit(self, piece: Piece, off_face: Group) -> List<Bool> {
  lost = bits(piece.lost)
  barred = if piece.has_face() { off_face } else { 0 }
  List.filled_by(@recipes.size, group => {
    (@needs[group] & lost) == 0
      and (group & barred) == 0
      and @recipes[group] is some(recipe)
      and recipe.length <= piece.length
  })
}

type Writer { pending: List<Size>, saw: Saw, next_piece: Size, steps: List<Step> = [] }
  claim cuts_with(@saw, @steps)

// allow(may-not-terminate): Each call is for a smaller group.
fn Writer.write(edit self, book: Cookbook, group: Group, piece: Size) {
  claim identical(@saw, old @saw)

  match book.recipe(group).first {
    :nothing => {}
    :run(member) => {
      @steps.push(:run(Run { test: @pending[member], piece }))
      @write(book, group ^ only(member), piece)
    }
    :cut(near) => {
      @steps.push(:cut(Cut { piece, near_length: Length(book.recipe(near).length), saw: @saw }))
      near_piece = @next_piece
      @next_piece += 2
      @write(book, near, near_piece)
      @write(book, group ^ near, near_piece + 1)
    }
  }
}

fn Cookbook.recipe(self, group: Group) -> Recipe {
  @recipes[group] else panic("each part of a group that fits has a recipe")
}
