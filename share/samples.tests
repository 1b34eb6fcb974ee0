// Builds the benches, tests, places and steps that the tests are written with.
import ./bench { Bench, Run, Step, Test }
import ./evidence { Evidence }
import ./lengths { Distance, Length }
import ./pieces { Cut, Piece, Saw }
import ./places { Place }
import ./texts { Title }

pub const clean_saw = Saw { waste: 2 }

pub fn wanted(name: Title, length: Length, needs: [Evidence], destroys: [Evidence] = []) -> Test {
  Test { name, length, needs, destroys }
}

pub fn destructive(name: texts.Title, length: Length) -> Test {
  wanted(name, length, [:strength], Evidence.all)
}

pub fn section(length: Length) -> Test {
  wanted("Section", length, [:structure], [:fracture, :surface])
}

pub const near_the_break = Place { name: "Near the break", from: 0, to: 30 }
pub const keyway = Place { name: "Keyway", from: 140, to: 180 }
pub const moved_keyway = Place { name: "Keyway", from: 145, to: 185 }

pub fn place(from: Distance, to: Length) -> Place { Place { name: "A place", from, to } }

pub fn tied(test: Test, place: Place) -> Test { Test { ..test, place } }

pub fn shaft(length: Length, tests: [Test]) -> Bench { Bench { pieces: [Piece { length }], tests } }

pub fn faceless(length: Length, tests: [Test]) -> Bench {
  Bench { pieces: [Piece { length, lost: [:fracture] }], tests }
}

// The face is on piece 0, and piece 1 has lost it.
pub fn face_aside(near: Length, far: Length, tests: [Test]) -> Bench {
  Bench { pieces: [Piece { length: near }, Piece { length: far, lost: [:fracture] }], tests }
}

pub fn loose_pieces(lengths: [Length], tests: [Test]) -> Bench {
  Bench { pieces: lengths.map(length => Piece { length }), tests }
}

// The brief's example: looking at the fracture means cleaning off what the other test needs.
pub fn deposits_and_cleaning() -> Bench {
  shaft(100, [wanted("Deposits", 10, [:deposits]), wanted("SEM", 20, [:fracture], [:deposits])])
}

pub fn cut(piece: Size, near_length: Length, destroys: [Evidence] = []) -> Step {
  :cut(Cut { piece, near_length, saw: Saw { waste: 2, destroys } })
}

pub fn run(test: Size, piece: Size) -> Step { :run(Run { test, piece }) }
