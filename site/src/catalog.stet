// Common tests, with typical lengths and damage. They only fill in a form, which the analyst
// checks.
import ../../share/bench { NewTest }
import ../../share/evidence { Evidence }

pub const common_tests: List<NewTest> = [
  NewTest {
    name: "Deposit analysis (EDS)",
    question: "Did something corrosive reach the shaft?",
    length: 15,
    needs: [:deposits],
  },
  NewTest {
    name: "SEM fractography",
    question: "Where did the crack start, and how did it grow?",
    length: 20,
    needs: [:fracture],
    destroys: [:deposits],
  },
  NewTest {
    name: "Runout check",
    question: "Was the shaft bent or out of round?",
    length: 200,
    needs: [:shape],
  },
  NewTest {
    name: "Magnetic particle inspection",
    question: "Are there other cracks?",
    length: 100,
    needs: [:surface],
    destroys: [:deposits],
  },
  NewTest {
    name: "Residual stress (XRD)",
    question: "Did machining or straightening leave the surface in tension?",
    length: 40,
    needs: [:surface, :stress],
    destroys: [:deposits],
  },
  NewTest {
    name: "Metallography",
    question: "Was the steel clean, and properly heat treated?",
    length: 15,
    needs: [:structure],
    destroys: [:fracture, :deposits, :surface, :shape, :stress],
  },
  NewTest {
    name: "Hardness traverse",
    question: "Is it as hard as the drawing asks, all the way through?",
    length: 15,
    needs: [:structure, :strength],
    destroys: [:fracture, :deposits, :surface, :stress],
  },
  NewTest {
    name: "Chemical analysis (OES)",
    question: "Is it the grade that was ordered?",
    length: 10,
    needs: [:chemistry],
    destroys: [:fracture, :deposits, :surface, :structure, :strength],
  },
  NewTest {
    name: "Tensile test",
    question: "Is the steel as strong as its specification says?",
    length: 120,
    needs: [:strength],
    destroys: Evidence.all,
  },
  NewTest {
    name: "Charpy impact test",
    question: "Was the steel brittle at its working temperature?",
    length: 60,
    needs: [:strength],
    destroys: Evidence.all,
  },
]
