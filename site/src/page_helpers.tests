// What a person does on a case's screen, for the page's scenes.
import test_tabs { css, BrowserTab }
import server/scenarios
import ../../share/bench { Bench, Run }
import ../../share/lengths
import ../../share/pieces { Cut, Saw }
import ../../src/lab { Lab }
import ./dialogs { Job }

with scenarios, test_tabs

// The names of the tests under one heading, such as "safe".
pub fn names_in(tab: BrowserTab, group: Str) -> List<Text> { tab.texts(css(".is-{group} h3")) }

// The name and the stretch of each place under one piece of a drawing. The first piece is 1.
pub fn labels_on(tab: BrowserTab, drawing: Str, piece: Int) -> List<Text> {
  tab.texts(css("{drawing} .piece:nth-child({piece}) .place-label > *"))
}

// Each step of the order, as in "Cut piece A into B (1 mm) and C (120 mm)".
pub fn order_on(tab: BrowserTab) -> List<Text> {
  (actions, details) = (tab.texts(css(".plan li span")), tab.texts(css(".plan li small")))
  List.filled_by(actions.size, i => "{actions[i]} {details[i]}")
}

// Follows the order, and returns where the report then says that each test was run.
pub fn report_after_order(tab: BrowserTab) -> List<Text> {
  _ = follow_order(tab)
  tab.click("Report")
  tab.texts(css(".outcome")).map(text => text.replace(" No finding has been written.", ""))
}

// Takes the order's first step until there's none, and returns what each form said it would lead
// to.
pub fn follow_order(tab: BrowserTab) -> List<Text> {
  var outlooks = List<Text>()
  for _ in 0..=20 {
    if not tab.is_visible("Start step 1…") { return outlooks }
    tab.click("Start step 1…")
    outlooks.push(tab.texts(css(".outlook")).join(" "))
    tab.click(css("dialog .primary"))
  }

  panic("the order took over twenty steps")
}

// ## Forms

// A form that's added has to be given a row here. A cut or a run opens as its button has it.
fn way_to(job: Job, bench: Bench) -> List<Text> {
  match job {
    :mark_place => ["Mark a place"]
    :correct_place(position) => {
      place = bench.places[position]
      ["Correct a place", "{place.name}, {lengths.stretch(place.from, place.to)}"]
    }
    :list_test => ["List a test"]
    :cut(_) => ["Cut a piece"]
    :run(run) => ["Run {bench.tests[run.test].name}"]
    :add_finding(test) => ["Add a finding to {bench.tests[test].name}"]
    :ask(test) => ["Ask to give up {bench.tests[test].name}"]
    :keep(test) => ["Keep {bench.tests[test].name}"]
    :give_up(test) => ["Give up {bench.tests[test].name}"]
    :edit_details => ["More", "Edit the details and the saw"]
    :close => ["Close the case"]
  }
}

pub fn open_form(tab: BrowserTab, lab: Lab, job: Job) {
  for target in way_to(job, lab.bench()) { tab.click(target) }
}

pub const a_cut = Job.cut(Cut { piece: 0, near_length: 1, saw: Saw { waste: 0 } })
pub const a_run = Job.run(Run { test: 0, piece: 0 })

pub fn ask_to_delete(tab: BrowserTab) {
  for target in ["More", "Delete the case"] { tab.click(target) }
}

pub const at_break = "Near the break, 0 to 30 mm"
pub const at_keyway = "Keyway, 140 to 180 mm"

// The place is chosen first, so the common test mustn't reset it.
pub fn list_by_form(tab: BrowserTab, common: Str, place: Str? = none, length: Str? = none) {
  tab.click("List a test")
  if place is some(choice) { tab.type("Place", choice) }
  tab.type("Start from a common test", common)
  if length is some(typed) { tab.type("Length required (mm)", typed) }
  tab.click("List this test")
}

pub fn mark_by_form(tab: BrowserTab, name: Str, from: Str, to: Str) {
  if not tab.is_visible("Mark this place") { tab.click("Mark a place") }
  tab.type("Name", name)
  tab.type("From (mm)", from)
  tab.type("To (mm)", to)
  tab.click("Mark this place")
}

pub const place_fields: [Str] = ["Name", "From (mm)", "To (mm)"]

// Fills in a correction's open form, and saves it.
pub fn save_place(tab: BrowserTab, name: Str, from: Str, to: Str) {
  for i, text in [name, from, to] { tab.type(place_fields[i], text) }
  tab.click("Save")
}

// Corrects the Keyway of a `marked_lab`.
pub fn correct_keyway(tab: BrowserTab, lab: Lab, name: Str, from: Str, to: Str) {
  open_form(tab, lab, :correct_place(1))
  save_place(tab, name, from, to)
}
