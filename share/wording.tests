import ./bench { Run }
import ./samples { cut, keyway, shaft, tied, wanted }

// Names that are alike, that look alike on a page, or that look as if they'd been told apart.
const look_alikes: List<Text> = ["A b", "A b ", " A  b", "a B", "A b (2)", "A b (3)", "A b (2) (2)"]
type Choice = Size where it < 7

fn bench_of(choices: [Choice]) -> Bench {
  shaft(100, choices.map(choice => wanted(look_alikes[choice], 10, [:strength])))
}

fn as_read(bench: Bench, test: Size) -> Text {
  test_names(bench, [test]).lower_ascii().replace(" ", "")
}

test "no two tests read the same, and listing another renames none" (choices: [Choice; 10]) {
  bench = bench_of(choices)
  var read = Set<Text>()
  for test in 0..choices.size {
    expect read.add(as_read(bench, test))
    expect as_read(bench_of(choices[..test + 1]), test) == as_read(bench, test)
  }
}

test "a reason names the place when that's why a piece won't do" {
  var bench =
    shaft(400, [tied(wanted("Etch", 15, [:surface]), keyway), wanted("Bend", 5, [:strength])])

  // This leaves B (0 to 50), D (52 to 150), F (152 to 162) and G (164 to 400).
  for step in [cut(0, 50), cut(2, 98), cut(4, 10, [:surface])] { bench = bench.after(step) }
  expect [1, 3, 5, 6].map(piece => explain(bench, :unsuitable(Run { test: 0, piece: Size(piece) })))
    == [
      "Piece B lies outside “Keyway” (140 to 180 mm).",
      "Piece D has only 10 mm inside “Keyway” (140 to 180 mm), and the test requires 15 mm.",
      "Piece F is shorter than 15 mm.",
      "Piece G has no surface marks.",
    ]

  expect explain(bench, :strands([0, 1]))
    == "That would leave no suitable piece for “Etch” at “Keyway” and “Bend”."
}
