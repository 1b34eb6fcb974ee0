// Works out from a case's log how a place was at an earlier time, since the bench and its tests
// only have it as it's been corrected.
import ../../share/lengths { mm }
import ../../share/places { Place }
import ../../share/wording { place_in_full }
import ../../src/cases { CaseFile }

// A place as it was when a line of the log was written, which is how its next correction found it.
pub fn place_at(file: CaseFile, position: Size, line: Int) -> Place {
  for later in file.log[line..] {
    if later.event is :corrected(corrected, was, _) and corrected == position { return was }
  }

  file.bench.places[position]
}

// The same for a test's place, if it has one.
pub fn test_place_at(file: CaseFile, test: Size, line: Int) -> Place? {
  position = file.bench.places.find(try file.bench.tests[test].place)
    else panic("a test's place is one of its case's")
  place_at(file, position, line)
}

// What a test's card and the report say of its place.
pub data Whereabouts {
  // "at “Keyway” (140 to 180 mm)", or if that has been corrected since the test was run, "ran at
  // “Keyway” (140 to 180 mm), which is now “Thread” (380 to 400 mm)".
  phrase: Text,

  // A sentence to add if that has left the test's piece short of the place, or else "".
  caveat: Text = "",
}

// It's none if the test has no place.
pub fn whereabouts(file: CaseFile, position: Size) -> Whereabouts? {
  test = file.bench.tests[position]
  now = try test.place
  unmoved = Whereabouts { phrase: "at {place_in_full(now)}" }
  :done(piece) = test.status else return unmoved
  line = file.log.find_where(it => it.event is :ran(run) and run.test == position)
    else panic("each run is logged")
  then = try test_place_at(file, position, line)
  if then == now { return unmoved }

  phrase = "ran at {place_in_full(then)}, which is now {place_in_full(now)}"
  inside = now.length_on(file.bench.pieces[piece])
  if inside >= test.length { return Whereabouts { phrase } }
  amount = if inside == 0 { "none" } else { "only {mm(inside)}" }
  Whereabouts {
    phrase,
    caveat: " The place has been corrected since, and {amount} of that piece lies inside it.",
  }
}
