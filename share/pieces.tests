const washed = Piece { start: 10, length: 100, lost: [:deposits] }

test "a cut's parts add up, inherit what was lost, and lose what the saw destroys" {
  cut = Cut { piece: 2, near_length: 30.25, saw: Saw { waste: 1.5, destroys: [:stress] } }
  (near, far) = cut.parts(washed) else panic("it fits")
  expect near == Piece { start: 10, length: 30.25, lost: [:deposits, :stress], parent: 2 }
  expect far
    == Piece { start: 41.75, length: 68.25, lost: [:fracture, :deposits, :stress], parent: 2 }
}

test "a cut has to leave something on the far side of the saw" {
  saw = Saw { waste: 2 }
  expect Cut { piece: 0, near_length: 97.99, saw }.parts(washed)?.1.length == 0.01
  expect Cut { piece: 0, near_length: each(98, 100, 500), saw }.parts(washed) is none
}

expect [letter(0), letter(25), letter(26), letter(27), letter(702)] == ["A", "Z", "AA", "AB", "AAA"]
