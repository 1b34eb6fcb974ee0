// The sentences that both the server and the page use.
import ./bench { Bench, Refusal, Test }
import ./evidence { Evidence }
import ./lengths { mm }
import ./pieces { letter, Piece }

// Gives "a", "a and b" or "a, b and c".
pub fn listed(items: [Text], joiner: Str = "and") -> Text {
  if items.size < 2 { return items.join("") }
  "{items[..items.size - 1].join(", ")} {joiner} {items[items.size - 1]}"
}

pub fn kinds(all: [Evidence]) -> Text { listed(all.map(kind => Text(kind.label))) }

pub fn test_names(bench: Bench, tests: [Size], joiner: Str = "and") -> Text {
  listed(tests.map(test => "“{bench.tests[test].name}”"), joiner: joiner)
}

// The two parts of a piece that has been cut, as in "B (20 mm) and C (78 mm)".
pub fn parts(bench: Bench, piece: Size) -> Text {
  split = bench.pieces[piece].split else panic("the piece hasn't been cut")
  listed([split.near, split.far].map(part => "{letter(part)} ({mm(bench.pieces[part].length)})"))
}

pub fn explain(bench: Bench, refusal: Refusal) -> Text {
  match refusal {
    :unknown => "This case has no such piece or test."
    :already_cut(piece) => "Piece {letter(piece)} has already been cut up."
    :too_short_to_cut(piece) => "Piece {letter(piece)} is {mm(bench.pieces[piece].length)} long, so that cut would leave nothing on the far side of the saw."
    :not_pending(test) => if bench.tests[test].status is :given_up {
      "The client has given up {test_names(bench, [test])}."
    } else {
      "{test_names(bench, [test])} has already been run."
    }
    :unsuitable(run) =>
      "Piece {letter(run.piece)} {shortfall(bench.pieces[run.piece], bench.tests[run.test])}."
    :no_piece_suits =>
      "No piece is both long enough for this test and still has the evidence that it needs."
    :strands(tests) => "That would leave no suitable piece for {test_names(bench, tests)}."
  }
}

// Why a piece on the bench doesn't suit a test.
pub fn shortfall(piece: Piece, test: Test) -> Text {
  if piece.length < test.length { return "is shorter than {mm(test.length)}" }
  "has no {listed(evidence.common(test.needs, piece.lost).map(kind => Text(kind.label)), joiner: "or")}"
}

expect [listed([]), listed(["a"]), listed(["a", "b", "c"])] == ["", "a", "a, b and c"]
