// Sets up cases for a scene, and works on them by the calls that the page would send.
import calls { Edit, Seen }
import codec
import test_tabs { BrowserTab }
import server/scenarios { TestClient }
import ../share/bench { Bench, NewTest, PlaceVersion, Run, Setup }
import ../share/evidence { Evidence }
import ../share/lengths { Length }
import ../share/pieces { Cut, Saw }
import ../share/places { Place }
import ../share/planner
import ../share/samples { keyway, near_the_break }
import ../share/texts { Remark, Statement }
import ./account { joined }
import ./cases { CaseFile, NewCase }
import ./closing { LogVersion }
import ./decisions { Choice, Question }
import ./findings
import ./people { id_of, invited }
import ./state { Details }
import ./work

with scenarios

// Ann is an analyst, and Cy is the client of the case `id`.
pub data Lab { ann: TestClient, cy: TestClient, id: Text }

// Opens a case for a client who has an account, and returns its id.
pub fn open_case(analyst: TestClient, client: Str, length: Length = 100) -> Text {
  analyst.send(Server.cases.open(NewCase {
    client_id: id_of(analyst, client),
    title: "Pump shaft for {client}",
    length,
  }))
}

pub fn empty_lab(length: Length = 100) -> Lab {
  ((ann, _), cy) = (invited("ann", :analyst), joined("cy"))
  Lab { ann, cy, id: open_case(ann, "cy", length: length) }
}

// The same, where running the second test would destroy what the first needs.
pub fn busy_lab() -> Lab {
  lab = empty_lab()
  list_both_tests(lab.ann, lab.id)
  lab
}

// A 400 mm shaft, whose places are Near the break (0 to 30 mm) and Keyway (140 to 180 mm).
pub fn marked_lab() -> Lab {
  lab = empty_lab(length: 400)
  for place in [near_the_break, keyway] { lab.mark(place) }
  lab
}

// The first test was run with no finding and the second with a blank one. The third was given up.
pub fn lab_without_findings() -> Lab {
  lab = busy_lab()
  lab.list(NewTest { name: "Runout", length: 10, needs: [:shape] })
  lab.ask(0, "This is a reason, and no finding")
  lab.run(0, 0)
  lab.run(1, 0, "   ")
  lab.give_up(lab.cy, 2)
  lab
}

pub const no_finding = "A case can't be closed while a test that was run has no finding:"

pub fn list_both_tests(analyst: TestClient, id: Str) {
  deposits = NewTest { name: "Deposits", length: 10, needs: [:deposits] }
  cleaning = NewTest { name: "SEM", length: 20, needs: [:fracture], destroys: [:deposits] }
  for test in [deposits, cleaning] { analyst.send(Server.work.list_test(id, Seen.of(none), test)) }
}

// Opens the case's screen in a new tab. A `query` such as "show=log" goes in its address.
pub fn Lab.open_as(self, person: TestClient, query: Str? = none) -> BrowserTab {
  person.open_tab(if query is some(given) { "/cases/{@id}?{given}" } else { "/cases/{@id}" })
}

pub fn Lab.second_case(self) -> Lab { Lab { ..self, id: open_case(@ann, "cy") } }

pub fn Lab.file(self) -> CaseFile { @ann.send(Server.cases.file(@id)) }

pub fn Lab.bench(self) -> Bench { copy @file().bench }

pub fn Lab.mark(self, place: Place) { @ann.send(Server.work.mark_place(@id, place)) }

pub fn Lab.correct(self, position: Size, place: Place) {
  @ann.send(Server.work.correct_place(@id, @version(position), place))
}

pub fn Lab.version(self, place: Size) -> Seen<PlaceVersion> { Seen.of(@bench().version_of(place)) }

pub fn Lab.list(self, test: NewTest) {
  version = test.place.map(place => @bench().version_of(place))
  @ann.send(Server.work.list_test(@id, Seen.of(version), test))
}

pub fn Lab.lines_seen(self) -> Seen<LogVersion> { Seen.of(LogVersion { lines: @file().log.size }) }

pub fn Lab.seen(self) -> Seen<Setup> {
  file = @file()
  Seen.of(file.bench.setup(file.details.saw))
}

pub fn Lab.cut(self, piece: Size, near_length: Length, destroys: [Evidence] = []) {
  saw = Saw { waste: 2, destroys }
  @ann.send(Server.work.cut(@id, @seen(), Cut { piece, near_length, saw }))
}

pub fn Lab.run(self, test: Size, piece: Size, finding: Remark = "") {
  @ann.send(Server.work.run(@id, @seen(), Run { test, piece }, finding))
}

pub fn Lab.add_finding(self, test: Size, finding: Statement) {
  @ann.send(Server.findings.add(@id, test, finding))
}

pub fn Lab.set_details(self, details: Details) {
  _ = @ann.send(Server.cases.update(@id, Edit.of(@file().details, details)))
}

pub fn Lab.set_saw(self, saw: Saw) { @set_details(Details { ..@file().details, saw }) }

pub fn Lab.question(self, test: Size) -> Seen<Question> {
  file = @file()
  request = file.requests.first_where(it => it.test == test)?.reason
  Seen.of(Question { test, request, place: file.bench.tests.get(test)?.place })
}

pub fn Lab.choice(self, test: Size) -> Seen<Choice> {
  file = @file()
  shortage = planner.shortage(file.bench, file.details.saw, test)
  Seen.of(Choice { question: @question(test).value, shortage })
}

pub fn Lab.ask(self, test: Size, reason: Statement) {
  @ann.send(Server.decisions.ask(@id, test, reason))
}

pub fn Lab.give_up(self, by: TestClient, test: Size) {
  by.send(Server.decisions.give_up(@id, @choice(test)))
}

// One pixel.
pub fn png() -> List<u8> {
  text = "iVBORw0KGgoAAAANSUhEUgAAAAEAAAABCAYAAAAfFcSJAAAADUlEQVR42mNk+M9QDwADhgGAWjR9awAAAABJRU5ErkJggg=="
  codec.from_base64(text) else panic("it's base64")
}
