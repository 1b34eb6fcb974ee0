// Cases and tests for the page's scenes, beyond those in src/lab.tests.
import random
import server/scenarios
import ../../share/bench { NewTest }
import ../../share/drawn_cases { some_test }
import ../../share/lengths { Distance, Length }
import ../../share/places { Place }
import ../../src/lab { empty_lab, Lab }
import ./catalog { common_tests }

with scenarios

pub fn common_test(name: Str) -> NewTest {
  common_tests.first_where(test => test.name == name) else panic("it's a common test")
}

pub const deposits = common_test("Deposit analysis (EDS)")
pub const sem = common_test("SEM fractography")
pub const metallography = common_test("Metallography")
pub const chemistry = common_test("Chemical analysis (OES)")
pub const tensile = common_test("Tensile test")
pub const charpy = common_test("Charpy impact test")

// A shaft with these places, which may have been cut with the usual saw, and these tests pending.
pub fn lab_with(
  tests: [NewTest],
  length: Length = 400,
  cut_at: Length? = none,
  places: [Place] = [],
) -> Lab {
  lab = empty_lab(length: length)
  for place in places { lab.mark(place) }
  if cut_at is some(near) { lab.cut(0, near, [:shape, :stress]) }
  for test in tests { lab.list(test) }
  lab
}

pub fn list_destructive(lab: Lab, name: Str, length: Length) {
  lab.list(NewTest { name: Text(name), length, needs: [:strength], destroys: [:strength] })
}

// One of these four tests has to go, and only the loss of Tensile would be enough.
pub fn short_lab() -> Lab {
  lab = empty_lab(length: 220)
  for (name, length) in [("Tensile", 110), ("Bend", 70), ("Impact", 50), ("Torsion", 70)] {
    list_destructive(lab, name, Length(length))
  }

  lab
}

// Five tests of up to 6 mm, on a shaft that's seldom long enough for them. With places, three are
// tied to stretches of 6 to 8 mm.
pub fn drawn_lab(edit rng: random.Rng, has_places: Bool) -> Lab {
  length = 10 + rng.below(10)
  lab = empty_lab(length: Length(length))
  for i in 1..=5 {
    test = some_test(edit rng, longest: 6)
    place: Size? = if has_places and i <= 3 { Size(i - 1) } else { none }
    if place is not none {
      from = rng.below(length - 7)
      lab.mark(Place {
        name: "Place {i}",
        from: Distance(from),
        to: Length(from + 6 + rng.below(3)),
      })
    }

    lab.list(NewTest {
      name: "Test {i}",
      length: test.length,
      needs: test.needs,
      destroys: test.destroys,
      place,
    })
  }

  lab
}
