// The sentences that both the server and the page use.
import unicode
import ./bench { Bench, Refusal, Test }
import ./evidence { Evidence }
import ./lengths { mm }
import ./pieces { letter, Piece }
import ./places { Place }

// Gives "a", "a and b" or "a, b and c".
pub fn listed(items: [Text], joiner: Str = "and") -> Text {
  if items.size < 2 { return items.join("") }
  "{items[..items.size - 1].join(", ")} {joiner} {items[items.size - 1]}"
}

pub fn kinds(all: [Evidence]) -> Text { listed(all.map(kind => Text(kind.label))) }

pub fn kinds_or_nothing(all: [Evidence]) -> Text {
  if all.is_empty() { "nothing" } else { kinds(all) }
}

// What people call a test, which no other test of its case is called. Show this, and not its
// `name`.
pub fn test_name(bench: Bench, test: Size) -> Text { distinct_names(bench.tests)[test] }

pub fn test_names(bench: Bench, tests: [Size], joiner: Str = "and") -> Text {
  names = distinct_names(bench.tests)
  listed(tests.map(test => "“{names[test]}”"), joiner: joiner)
}

// The same, with the place of each that has one.
pub fn tests_in_place(bench: Bench, tests: [Size]) -> Text {
  names = distinct_names(bench.tests)
  listed(tests.map(test => test_at(names[test], bench.tests[test].place)))
}

pub fn test_at(name: Str, place: Place?) -> Text {
  if place is some(at) { "“{name}” at “{at.name}”" } else { "“{name}”" }
}

// A name that an earlier test has gets the next free number, as in "Tensile (2)".
fn distinct_names(tests: [Test]) -> List<Text> {
  var names = List<Text>(), last_numbers = Map<Text, Int>()
  for test in tests {
    key = reading(test.name)
    var name = Text(test.name)

    // allow(may-not-terminate): Each try has a higher number, and only so many are taken.
    while last_numbers.has(reading(name)) {
      last_numbers[key] += 1
      name = "{test.name} ({last_numbers[key]})"
    }

    last_numbers[reading(name)] = 1
    names.push(name)
  }

  names
}

// A page shows a run of spaces as one.
fn reading(name: Str) -> Text { unicode.name_key(name.words().list().join(" ")) }

pub fn place_names(all: [Place]) -> Text { listed(all.map(place => "“{place.name}”")) }

// Gives "“Keyway” (140 to 180 mm)".
pub fn place_in_full(place: Place) -> Text {
  "“{place.name}” ({lengths.stretch(place.from, place.to)})"
}

// The two parts of a piece that has been cut, as in "B (20 mm) and C (78 mm)".
pub fn parts(bench: Bench, piece: Size) -> Text {
  split = bench.pieces[piece].split else panic("the piece hasn't been cut")
  listed([split.near, split.far].map(part => "{letter(part)} ({mm(bench.pieces[part].length)})"))
}

pub fn explain(bench: Bench, refusal: Refusal) -> Text {
  match refusal {
    :unknown => "This case has no such piece or test."
    :already_cut(piece) => "Piece {letter(piece)} has already been cut up."
    :too_short_to_cut(piece) => "Piece {letter(piece)} is {mm(bench.pieces[piece].length)} long, so that cut would leave nothing on the far side of the saw."
    :not_pending(test) => if bench.tests[test].status is :given_up {
      "The client has given up {test_names(bench, [test])}."
    } else {
      "{test_names(bench, [test])} has already been run."
    }
    :unsuitable(run) =>
      "Piece {letter(run.piece)} {shortfall(bench.pieces[run.piece], bench.tests[run.test])}."
    :no_piece_suits =>
      "No piece is both long enough for this test and still has the evidence that it needs."
    :too_little_at(place) => "No piece that has the evidence for this test has enough of its length inside {place_in_full(place)}."
    :strands(tests) => "That would leave no suitable piece for {tests_in_place(bench, tests)}."
    :backward_place => "A place has to end further from the broken end than it begins."
    :place_beyond_shaft => "The shaft was only {mm(bench.pieces[0].length)} long when it arrived."
    :name_taken(place) => "This case already has a place called “{bench.places[place].name}”."
  }
}

pub fn missing_findings(bench: Bench, tests: [Size]) -> Text {
  "A case can't be closed while a test that was run has no finding: {test_names(bench, tests)}."
}

// Why a piece on the bench doesn't suit a test.
pub fn shortfall(piece: Piece, test: Test) -> Text {
  usable = test.usable_length(piece)
  if test.place is some(place) and usable < test.length and usable < piece.length {
    if usable == 0 { return "lies outside {place_in_full(place)}" }
    return "has only {mm(usable)} inside {place_in_full(place)}, and the test requires {mm(test.length)}"
  }

  if piece.length < test.length { return "is shorter than {mm(test.length)}" }
  "has no {listed(evidence.common(test.needs, piece.lost).map(kind => Text(kind.label)), joiner: "or")}"
}

expect [listed([]), listed(["a"]), listed(["a", "b", "c"])] == ["", "a", "a, b and c"]
