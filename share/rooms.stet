// The room that a test, or several that share a piece, take up on the shaft.
import ./bench { Test }
import ./bench_spec { has_room }
import ./lengths { Mm }
import ./pieces { Piece }
import ./places { Place }

// Where a piece lies, or would lie.
pub data Stretch { start: Mm, end: Mm }

pub fn Stretch.of(piece: Piece) -> Stretch { Stretch { start: piece.start, end: piece.end() } }

// A piece has this room if it's at least this long, starts no later and ends no earlier. For
// example, 15 mm between 140 and 180 is a piece that starts by 165 and reaches 155.
pub data Room { length: Mm, latest_start: Mm, earliest_end: Mm }

const longest_shaft: Mm = 100_000

pub fn Room.of(test: Test) -> Room {
  (from, to) = (Mm(test.place?.from else 0), Mm(test.place?.to else longest_shaft))
  Room { length: test.length, latest_start: to - test.length, earliest_end: from + test.length }
}

pub fn Room.all_of(place: Place) -> Room {
  Room { length: place.to - place.from, latest_start: place.from, earliest_end: place.to }
}

pub const no_room = Room { length: 0, latest_start: longest_shaft, earliest_end: 0 }

// A room says just what `suits` asks of where a piece lies.
pub proof fn fits_as_it_suits(test: Test, stretch: Stretch) {
  require 0 <= stretch.start and stretch.end <= longest_shaft
  require if test.place is some(place) { test.length <= place.to - place.from }
  claim Room.of(test).fits(stretch) == has_room(test, stretch.start.units, stretch.end.units)
}

pub fn Room.fits(self, stretch: Stretch) -> Bool {
  @length <= stretch.end - stretch.start
    and stretch.start <= @latest_start
    and @earliest_end <= stretch.end
}

// Whether this fits wherever the other does.
pub fn Room.is_within(self, other: Room) -> Bool {
  @length <= other.length
    and @latest_start >= other.latest_start
    and @earliest_end <= other.earliest_end
}

// The room for both on one piece, one after the other in time.
pub fn Room.shared_with(self, other: Room) -> Room {
  spanning(
    max(@length, other.length),
    min(@latest_start, other.latest_start),
    max(@earliest_end, other.earliest_end),
  )
}

// The room for this and for another further along, with a cut between them. It's none if their
// places don't allow that order.
pub fn Room.followed_by(self, waste: Mm, far: Room) -> Room? {
  if @earliest_end + waste > far.latest_start { return none }
  spanning(
    @length + waste + far.length,
    min(@latest_start, far.latest_start - waste - @length),
    max(@earliest_end + waste + far.length, far.earliest_end),
  )
}

// Counting the span in the length lets `is_within` tell more often that one room is the smaller.
fn spanning(length: Mm, latest_start: Mm, earliest_end: Mm) -> Room {
  Room { length: max(length, earliest_end - latest_start), latest_start, earliest_end }
}

// Where the shortest piece ends that starts there and has this room.
pub fn Room.end_from(self, start: Mm) -> Mm { max(start + @length, @earliest_end) }

// Where the shortest piece starts that ends there and has this room.
pub fn Room.start_before(self, end: Mm) -> Mm { min(end - @length, @latest_start) }
