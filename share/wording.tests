import ./bench { shaft, wanted }

// Names that are alike, that look alike on a page, or that look as if they'd been told apart.
const look_alikes: List<Text> = ["A b", "A b ", " A  b", "a B", "A b (2)", "A b (3)", "A b (2) (2)"]
type Choice = Size where it < 7

fn bench_of(choices: [Choice]) -> Bench {
  shaft(100, choices.map(choice => wanted(look_alikes[choice], 10, [:strength])))
}

fn as_read(bench: Bench, test: Size) -> Text {
  test_names(bench, [test]).lower_ascii().replace(" ", "")
}

test "no two tests read the same, and listing another renames none" (choices: [Choice; 10]) {
  bench = bench_of(choices)
  var read = Set<Text>()
  for test in 0..choices.size {
    expect read.add(as_read(bench, test))
    expect as_read(bench_of(choices[..test + 1]), test) == as_read(bench, test)
  }
}
