// Forms that are open while someone else changes the case.
import test_tabs { becomes_true, css, wait, BrowserTab }
import server/scenarios
import ../../share/bench { NewTest }
import ../../share/evidence { Evidence }
import ../../share/lengths { digits, Length, Waste }
import ../../share/pieces { Saw }
import ../../share/places { Place }
import ../../share/samples { keyway, moved_keyway, near_the_break }
import ../../src/account { signed_in, while_signed_out }
import ../../src/lab { busy_lab, empty_lab, marked_lab, no_finding, Lab }
import ../../src/main { play }
import ../../src/old_stores { play_saved_case, store_before_corrections }
import ../../src/state { Details }
import ./dialogs { Job }
import ./page_helpers {
  a_cut, a_run, ask_to_delete, at_keyway, correct_keyway, open_form, save_place,
}
import ./sample_labs { deposits, lab_with, sem, tensile }

with scenarios, test_tabs

// ## Every form, whenever the change comes

// Deleting asks a question, and has no Job.
table Form | job: Job?         | person: Str | button: Str {
  correct  | :correct_place(1) | "admin"     | "Save"
  list     | :list_test        | "admin"     | "List this test"
  cut      | a_cut             | "admin"     | "Record the cut"
  run      | a_run             | "admin"     | "Record the test"
  keep     | :keep(0)          | "cy"        | "Keep this test"
  give_up  | :give_up(0)       | "cy"        | "Give up this test"
  close    | :close            | "admin"     | "Close with this conclusion"
  delete   | none              | "admin"     | "Delete"
}

// Fills in a form that goes by Keyway, or by the whole case.
fn filled_in(lab: Lab, form: Form) -> BrowserTab {
  if form is not (:close | :delete) {
    lab.list(NewTest { name: "Etch", length: 15, needs: [:structure], place: 1 })
    lab.ask(0, "We're short of metal")
  }

  if form is :close { lab.cut(0, 50) }
  tab = lab.open_as(signed_in(form.person))
  if form.job is some(job) { open_form(tab, lab, job) } else { ask_to_delete(tab) }
  match form {
    :correct => tab.type("To (mm)", "181")
    :list => {
      tab.type("Start from a common test", "Metallography")
      tab.type("Place", at_keyway)
    }
    :close => tab.type("Conclusion: why did the shaft break?", "Fatigue")
    else => {}
  }

  tab
}

// What the person is doing when the case changes.
type Timing = watching | signed_out | pressing

// Presses a form's button until its dialog goes, and returns how many presses that took.
fn presses_to_save(lab: Lab, tab: BrowserTab, form: Form, timing: Timing, change: fn()) -> Int {
  match timing {
    :watching => change()
    :signed_out => while_signed_out(form.person, tab, change)
    :pressing => tab.set_network(:late_request(5s))
  }

  wait(15s)
  for presses in 1..=3 {
    var lines = lab.file().log.size
    tab.click(form.button)
    if timing is :pressing and presses == 1 {
      change()
      lines = lab.file().log.size
      tab.set_network(:ok)
    }

    wait(30s)
    if tab.address() == "/" or lab.file().log.size > lines { return presses }
    expect tab.screen().contains("since you")

    // A question isn't left open by a refusal, as a form is.
    if form is :delete { ask_to_delete(tab) }
  }

  panic("the form is refused for ever")
}

test "a form is refused just once if what it goes by has changed since it was opened" {
  set_time_limit(3m)
  play(() => {
    (lab, form, timing) = (marked_lab(), each(Form.all), each(Timing.all))
    tab = filled_in(lab, form)
    expect presses_to_save(lab, tab, form, timing, () => lab.correct(1, moved_keyway)) == 2
  })
}

test "signing in again doesn't hold up a form if nothing has changed" {
  play(() => {
    (lab, form) = (marked_lab(), each(Form.all))
    expect presses_to_save(lab, filled_in(lab, form), form, :signed_out, () => {}) == 1
  })
}

test "a change that's taken back while the person watches still stops their form once" {
  play(() => {
    (lab, form) = (marked_lab(), each(Form.all))
    expect presses_to_save(lab, filled_in(lab, form), form, :watching, () => {
      lab.correct(1, moved_keyway)
      wait(15s)
      lab.correct(1, keyway)
    }) == 2
  })
}

test "a listing isn't held up by the correction of another place" {
  play(() => {
    (lab, timing) = (marked_lab(), each(Timing.all))
    expect presses_to_save(lab, filled_in(lab, :list), :list, timing, () => {
      lab.correct(0, Place { ..near_the_break, to: 35 })
    }) == 1
  })
}

test "a listing goes by the place that's chosen when it's sent, as that was when the form opened" {
  play(() => {
    lab = marked_lab()
    tab = lab.open_as(signed_in("admin"))
    tab.click("List a test")
    tab.type("Start from a common test", "Metallography")
    (first, last, presses) = each(
      (at_keyway, "Anywhere", 1),
      ("Anywhere", "Keyway, 145 to 185 mm", 2),
      ("Anywhere", "Thread, 380 to 400 mm", 1),
    )

    tab.type("Place", first)
    expect presses_to_save(lab, tab, :list, :watching, () => {
      if last.starts_with("Thread") {
        lab.mark(Place { name: "Thread", from: 380, to: 400 })
      } else {
        lab.correct(1, moved_keyway)
      }

      wait(15s)
      tab.type("Place", last)
    }) == presses

    expect last.starts_with(lab.bench().tests[0].place?.name else "Anywhere")
  })
}

test "a finding that's added under the form for closing ends its warning, and stops it once" {
  play(() => {
    lab = lab_with([deposits, sem, tensile])
    lab.run(0, 0, "  ")
    lab.run(1, 0, "Beach marks")
    lab.give_up(lab.cy, 2)
    tab = lab.open_as(signed_in("admin"))
    tab.click("Close the case")
    tab.type("Conclusion: why did the shaft break?", "Fatigue")
    expect tab.texts(css("dialog .alert")) == ["{no_finding} “Deposit analysis (EDS)”."]
    expect presses_to_save(lab, tab, :close, :watching, () => {
      lab.add_finding(0, "Chlorides")
      wait(15s)
      expect tab.count(css("dialog .alert")) == 0
    }) == 2

    expect lab.file().conclusion == "Fatigue"
  })
}

// ## A correction's form

test "a correction that was typed before signing in again doesn't overwrite a colleague's" {
  play(() => {
    lab = marked_lab()
    tab = lab.open_as(signed_in("admin"))
    open_form(tab, lab, :correct_place(1))
    tab.type("From (mm)", "141")
    tab.type("To (mm)", "181")
    while_signed_out("admin", tab, () => lab.correct(1, moved_keyway))

    tab.click("Save")
    expect lab.bench().places[1] == moved_keyway
    tab.click("Save")
    expect lab.bench().places[1] == Place { name: "Keyway", from: 141, to: 181 }
  })
}

// When the other analyst's correction reaches the slower one's page.
type Arrival = before_typing | before_saving | after_saving

test "of two analysts who correct a place of an older case, the slower one is refused once" {
  play_saved_case(store_before_corrections, lab => {
    (arrival, lines) = (each(Arrival.all), lab.file().log.size)
    faster = lab.open_as(lab.ann)
    slower = lab.open_as(signed_in("admin"))
    for tab in [faster, slower] { open_form(tab, lab, :correct_place(1)) }

    for moment in Arrival.all {
      if moment is :before_saving {
        slower.type("From (mm)", "141")
        slower.type("To (mm)", "181")
      }

      if moment is :after_saving {
        if arrival is :after_saving { slower.set_network(:late_request(5s)) }
        slower.click("Save")
      }

      if moment == arrival { save_place(faster, "Keyway", "145", "185") }
      wait(15s)
    }

    slower.set_network(:ok)
    wait(15s)
    expect slower.has_text(css(".form-error"), "since you")
    expect slower.has_text(css("dialog .warning"), "corrected to “Keyway” (145 to 185 mm).")
    expect lab.bench().places[1] == moved_keyway and lab.file().log.size == lines + 1

    slower.click("Save")
    expect lab.bench().tests[0].place == Place { name: "Keyway", from: 141, to: 181 }
  })
}

test "saving again keeps the other analyst's correction of a field that wasn't touched" {
  play(() => {
    lab = marked_lab()
    tab = lab.open_as(signed_in("admin"))
    open_form(tab, lab, :correct_place(1))
    tab.type("Name", "Drive keyway")
    lab.correct(1, moved_keyway)
    wait(15s)
    for _ in 0..2 { tab.click("Save") }
    expect lab.bench().places[1] == Place { ..moved_keyway, name: "Drive keyway" }
  })
}

test "a save is only held up by a correction of its own place, even one that was taken back" {
  play(() => {
    (lab, other) = (marked_lab(), Size(each(0, 1)))
    tab = lab.open_as(signed_in("admin"))
    open_form(tab, lab, :correct_place(1))
    was = copy lab.bench().places[other]
    for place in [Place { ..was, to: 190 }, was] { lab.correct(other, place) }
    wait(15s)
    save_place(tab, "Keyway", "145", "185")
    expect (lab.bench().places[1] == moved_keyway) == (other == 0)
  })
}

// ## A step or a decision

test "a cut, a test run or giving up is stopped once if the place is corrected under its form" {
  play(() => {
    lab = marked_lab()
    lab.list(NewTest { name: "Etch", length: 10, needs: [:surface], place: 1 })
    (person, job, send) = each(
      (copy lab.ann, a_cut, "Record the cut"),
      (copy lab.ann, a_run, "Record the test"),
      (copy lab.cy, Job.give_up(0), "Give up this test"),
    )

    tab = lab.open_as(person)
    open_form(tab, lab, job)
    lab.correct(1, moved_keyway)
    wait(15s)
    for lines in [5, 6] {
      tab.click(send)
      expect lab.file().log.size == lines
    }
  })
}

test "of two analysts who cut the same piece, the slower one is told" {
  play(() => {
    lab = busy_lab()
    slower = lab.open_as(signed_in("admin"))
    slower.click("Cut a piece")
    slower.set_network(:late_request(2s))
    slower.click("Record the cut")
    lab.cut(0, 30)
    expect becomes_true(15s, () => slower.has_text(css("dialog"), "changed since you saw it"))
    expect lab.bench().pieces.map(it => it.length) == [100, 30, 68]
  })
}

test "a client who is stopped by a correction can see the test's place in their form" {
  play(() => {
    lab = marked_lab()
    tab = filled_in(lab, :give_up)
    while_signed_out("cy", tab, () => lab.correct(1, moved_keyway))
    tab.click("Give up this test")
    expect tab.has_text(css(".form-error"), "This test's place")
    expect tab.is_visible("Its place is “Keyway” (145 to 185 mm).")
  })
}

test "a client who gives up a test that has just been run is told so" {
  play(() => {
    lab = busy_lab()
    client = lab.open_as(lab.cy)
    client.click("Give up Deposits")
    lab.run(0, 0)
    client.click("Give up this test")
    expect client.is_visible("“Deposits” has already been run.")
  })
}

test "an analyst's own correction doesn't stop her from withdrawing a request" {
  play(() => {
    lab = marked_lab()
    lab.list(NewTest { name: "Etch", length: 10, needs: [:surface], place: 1 })
    lab.ask(0, "We're short of metal")
    tab = lab.open_as(lab.ann)
    correct_keyway(tab, lab, "Keyway", "145", "185")
    tab.click("Withdraw the request about Etch")
    expect lab.file().requests.is_empty()
  })
}

// ## The usual saw

test "a cut isn't recorded with the old saw after a colleague edits the usual one" {
  play(() => {
    lab = empty_lab(length: 400)
    lab.list(deposits)
    tab = lab.open_as(signed_in("admin"))
    tab.click("Cut a piece")
    tab.type("Near part (mm)", "100")
    lab.set_saw(Saw { waste: 5, destroys: [:deposits, :shape, :stress] })
    wait(15s)

    expect tab.value("Saw's waste (mm)") == "5.00" and tab.is_checked("The saw destroys: deposits")
    expect tab.has_text(
      css("dialog"),
      "Since you opened this form, the usual saw has been changed.",
    )
    expect tab.texts(css(".outlook"))
      == ["That would leave no suitable piece for “Deposit analysis (EDS)”."]
    expect tab.is_disabled("Record the cut") and lab.bench().pieces.size == 1
  })
}

test "a step is refused once after an edit of the usual saw, and not after any other edit" {
  set_time_limit(3m)
  play(() => {
    (lab, form, timing) = (marked_lab(), each(Form.cut, Form.run), each(Timing.all))
    was = copy lab.file().details
    edited = each(
      Details { ..was, title: "Axle", background: "It broke at start-up" },
      Details { ..was, saw: Saw { ..was.saw, waste: 5 } },
      Details { ..was, saw: Saw { ..was.saw, destroys: [:shape] } },
    )

    expect presses_to_save(lab, filled_in(lab, form), form, timing, () => lab.set_details(edited))
      == if edited.saw == was.saw { 1 } else { 2 }
  })
}

test "a cut is refused for a correction, and then again for a later edit of the usual saw" {
  play(() => {
    lab = marked_lab()
    tab = lab.open_as(signed_in("admin"))
    tab.click("Cut a piece")
    tab.type("Near part (mm)", "100")
    lab.correct(1, moved_keyway)
    wait(15s)
    tab.click("Record the cut")
    expect tab.has_text(css(".form-error"), "This case has changed since you saw it.")

    lab.set_saw(Saw { ..lab.file().details.saw, waste: 5 })
    wait(15s)
    tab.click("Record the cut")
    expect tab.has_text(css(".form-error"), "The usual saw has changed since you saw it.")

    tab.click("Record the cut")
    expect lab.bench().pieces.map(it => it.length) == [400, 100, 295]
  })
}

test "an edit of the saw that's taken back stops a cut once, before its fields are checked" {
  play(() => {
    lab = marked_lab()
    (tab, usual) = (filled_in(lab, :cut), copy lab.file().details.saw)
    for saw in [Saw { waste: 5 }, usual] {
      lab.set_saw(saw)
      wait(15s)
    }

    tab.type("Near part (mm)", "0")
    tab.click("Record the cut")
    expect tab.has_text(css(".form-error"), "This has changed since you opened it.")
    tab.type("Near part (mm)", "100")
    tab.click("Record the cut")
    expect lab.bench().pieces.size == 3
  })
}

// The usual saw starts out wasting 2 mm, and destroying shape and residual stress.
test "a cut is recorded with what the analyst entered, and with the usual saw for all the rest" {
  set_time_limit(3m)
  play(() => {
    lab = empty_lab(length: 400)
    tab = lab.open_as(signed_in("admin"))
    tab.click("Cut a piece")
    tab.type("Near part (mm)", "100")
    typed = each(none, some(Waste(2)), some(Waste(3)))
    if typed is some(waste) { tab.type("Saw's waste (mm)", digits(waste)) }
    clicked: List<Evidence> = each([], [:shape, :stress], [:surface], [:deposits, :deposits])
    for kind in clicked { tab.click("The saw destroys: {kind.label}") }
    entered = Evidence.all.filter(kind => tab.is_checked("The saw destroys: {kind.label}"))

    usual = Saw { waste: 5, destroys: [:deposits, :shape] }
    expect presses_to_save(lab, tab, :cut, :watching, () => lab.set_saw(usual)) == 2
    some(:cut(cut)) = lab.file().log.last()?.event else panic("the cut was saved")
    expect cut.saw.waste == (typed else usual.waste)
    for kind in Evidence.all {
      expect cut.saw.destroys.has(kind)
        == if clicked.has(kind) { entered.has(kind) } else { usual.destroys.has(kind) }
    }

    expect lab.bench().pieces.map(it => it.length) == [400, 100, Length(300 - cut.saw.waste)]
  })
}

// ## The need to give up a test

// Two 19 mm specimens can't both come from a keyway of 39 mm.
test "giving up is refused once if the count of tests that have to go changes, and only then" {
  set_time_limit(3m)
  play(() => {
    (lab, timing) = (marked_lab(), each(Timing.all))
    lab.correct(1, Place { ..keyway, to: 179 })
    tab = filled_in(lab, :give_up)
    length = each(Length(19), Length(15))
    bend = NewTest { name: "Bend", length, needs: [:strength], destroys: [:strength], place: 1 }
    presses = presses_to_save(lab, tab, :give_up, timing, () => for _ in 0..2 { lab.list(bend) })
    expect presses == if length == 19 { 2 } else { 1 }
  })
}
