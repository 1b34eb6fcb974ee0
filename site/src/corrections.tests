// Correcting a place through the page, and what follows from that.
import random
import test_tabs { css, wait, BrowserTab }
import server/scenarios { kill, start }
import ../../share/bench { NewTest }
import ../../share/samples { keyway, moved_keyway, near_the_break }
import ../../src/account { signed_in }
import ../../src/lab { empty_lab, marked_lab }
import ../../src/main { play }
import ../../src/old_stores { play_saved_case, store_before_corrections }
import ./dialogs { Job }
import ./page_helpers {
  a_cut, a_run, ask_to_delete, at_keyway, correct_keyway, list_by_form, mark_by_form, open_form,
  place_fields, report_after_order, save_place,
}
import ./sample_labs { chemistry, common_test, metallography }

with scenarios, test_tabs

fn fields_of(tab: BrowserTab) -> List<Text> { place_fields.map(label => tab.value(label)) }

test "the form opens on the present values, and the client sees the correction" {
  play(() => {
    lab = marked_lab()
    analyst = lab.open_as(lab.ann)
    open_form(analyst, lab, :correct_place(0))
    analyst.type("To (mm)", "31")
    analyst.click("Cancel")
    open_form(analyst, lab, :correct_place(1))
    expect fields_of(analyst) == ["Keyway", "140", "180"]
    save_place(analyst, "Keyway", "145", "185")
    open_form(analyst, lab, :correct_place(1))
    analyst.click("Save")
    expect analyst.count(css("dialog")) == 0
    analyst.click("Correct a place")
    expect analyst.texts(css(".places-menu [role=menuitem]"))
      == ["Near the break, 0 to 30 mm", "Keyway, 145 to 185 mm"]
    analyst.press("escape")

    client = lab.open_as(lab.cy, query: "show=log")
    expect client.texts(css(".place-label > *"))
      == ["Near the break", "0 to 30 mm", "Keyway", "145 to 185 mm"]
    expect client.count(css(".log li")) == 4
      and client.texts(css(".log b"))[0] == "Corrected “Keyway”"
    expect client.texts(css(".change span, .change dd"))
      == ["From", "140 mm", "145 mm", "To", "180 mm", "185 mm"]
    expect not client.is_visible("Correct a place")

    ask_to_delete(analyst)
    analyst.click("Delete")
    expect analyst.is_visible("No cases yet")
  })
}

test "a place is renamed, its old name is used again, and a mistake is explained" {
  play(() => {
    lab = marked_lab()
    tab = lab.open_as(lab.ann)
    correct_keyway(tab, lab, "Key way", "140", "180")
    open_form(tab, lab, :correct_place(1))
    save_place(tab, "Drive keyway", "140", "180")
    mark_by_form(tab, "Keyway", "140", "180")

    open_form(tab, lab, :correct_place(1))
    for (name, from, to, reason) in [
      ("near the BREAK", "140", "180", "already has a place called “Near the break”"),
      (" ", "140", "180", "Enter up to 120 characters."),
      ("Drive keyway", "180", "180", "has to end further from the broken end"),
      ("Drive keyway", "140", "400.01", "only 400 mm long"),
    ] {
      save_place(tab, name, from, to)
      expect tab.has_text(css(".field-error"), reason) and fields_of(tab) == [name, from, to]
    }

    expect lab.bench().places == [near_the_break, Place { ..keyway, name: "Drive keyway" }, keyway]
  })
}

test "any marked place can be corrected, even one that the saw has taken, and none removed" {
  play(() => {
    lab = empty_lab()
    lab.cut(0, 50)
    tab = lab.open_as(lab.ann)
    expect not tab.is_visible("Correct a place")
    tab.click("Mark a place")
    expect tab.has_text(css("dialog"), "Once it's marked, a place can't be removed.")
    mark_by_form(tab, "Groove", "50", "52")
    open_form(tab, lab, :correct_place(0))
    save_place(tab, "Groove", "55", "57")
    expect tab.texts(css(".place-name")) == ["Groove"] and tab.count(css(".gone")) == 0
  })
}

test "a long name can be read in the menu of places, on a phone too" {
  play(() => {
    lab = marked_lab()
    lab.correct(1, Place { ..keyway, name: "Keyway".repeat(20) })
    tab = lab.open_as(lab.ann)
    tab.resize(390, 800)
    tab.click("Correct a place")
    expect not tab.overflows_horizontally(css("html, .places-menu, [role=menuitem]"))
    (menu, items) =
      (tab.bounding_box(css(".places-menu")), tab.bounding_boxes(css("[role=menuitem]")))
    expect menu.x + menu.width <= 390.0 and items[1].height > 2.0 * items[0].height
  })
}

test "a test's card and the cut's form go by the corrected place" {
  play(() => {
    lab = marked_lab()
    tab = lab.open_as(lab.ann)
    list_by_form(tab, "Magnetic particle inspection", place: at_keyway, length: "40")
    expect safe_cuts(tab, ["143", "180"], "Keyway") == ["180"]

    correct_keyway(tab, lab, "Drive keyway", "145", "184.99")
    expect tab.has_text(css("dialog"), "no suitable piece for “Magnetic particle inspection”")
    save_place(tab, "Drive keyway", "145", "185")
    expect tab.texts(css(".test-place")) == ["At “Drive keyway” (145 to 185 mm)"]
    expect safe_cuts(tab, ["143", "180", "185"], "Drive keyway") == ["143", "185"]
    expect lab.cut(0, 180) fails e and e.message.ends_with("at “Drive keyway”.")
    lab.cut(0, each(143, 185))
  })
}

// Which of these near parts the cut's form allows. It has to refuse the others for this place.
fn safe_cuts(tab: BrowserTab, near_parts: [Str], place: Str) -> List<Text> {
  tab.click("Cut a piece")
  var safe = List<Text>()
  for near in near_parts {
    tab.type("Near part (mm)", near)
    if tab.is_enabled("Record the cut") { safe.push(near) }
    expect tab.has_text(css(".outlook"), "at “{place}”") == tab.is_disabled("Record the cut")
  }

  tab.click("Cancel")
  safe
}

test "the order takes its specimen from the corrected place" {
  play(() => {
    lab = marked_lab()
    tab = lab.open_as(lab.ann)
    list_by_form(tab, "Metallography", place: at_keyway)
    correct_keyway(tab, lab, "Keyway", "145", "185")
    expect report_after_order(tab)
      == ["Metallography at “Keyway” (145 to 185 mm), on piece E (170 to 185 mm)."]
  })
}

test "a correction changes which pieces are safe, and outlasts a restart" {
  play(() => {
    lab = marked_lab()
    lab.cut(0, 155, [:shape, :stress])
    tab = lab.open_as(lab.ann)
    list_by_form(tab, "Metallography", place: at_keyway)
    expect tab.texts(css(".verdict")) == ["Safe on piece B or C."]
    correct_keyway(tab, lab, "Keyway", "150", "190")
    expect tab.texts(css(".verdict")) == ["Safe on piece C."]

    kill()
    start([])
    tab.reload()
    expect tab.texts(css(".verdict")) == ["Safe on piece C."]
  })
}

test "a hundredth more of the keyway lets both tests be done" {
  play(() => {
    lab = marked_lab()
    tab = lab.open_as(lab.ann)
    for length in ["19", "19.01"] {
      list_by_form(tab, "Charpy impact test", place: at_keyway, length: length)
    }

    expect tab.has_text(css(".plan"), "1 test has to go.")
    correct_keyway(tab, lab, "Keyway", "140", "180.01")
    expect tab.is_visible("Every pending test can be done.")
  })
}

test "a test that was run says so if its piece is short of the corrected place" {
  play(() => {
    lab = marked_lab()
    lab.list(NewTest { name: "Etch", length: 15, needs: [:surface], place: 1 })
    lab.cut(0, 160)
    lab.run(0, 1, "Cracked")
    tab = lab.open_as(lab.ann)
    since = " The place has been corrected since, and"
    (from, told) = each(
      ("145", ""),
      ("145.01", "{since} only 14.99 mm of that piece lies inside it."),
      ("160", "{since} none of that piece lies inside it."),
    )

    correct_keyway(tab, lab, "Slot", from, "185")
    expect tab.texts(css(".verdict")) == ["Run on piece B.{told}"]
    tab.click("Report")
    expect tab.texts(css(".outcome")) == [
      "Etch ran at “Keyway” (140 to 180 mm), which is now “Slot” ({from} to 185 mm), on piece B (0 to 160 mm).{told}",
    ]
  })
}

// When the other analyst's correction reaches the slower one's page.
type Arrival = before_typing | before_saving | after_saving

test "of two analysts who correct a place of an older case, the slower one is refused once" {
  play_saved_case(store_before_corrections, lab => {
    (arrival, lines) = (each(Arrival.all), lab.file().log.size)
    faster = lab.open_as(lab.ann)
    slower = lab.open_as(signed_in("admin"))
    for tab in [faster, slower] { open_form(tab, lab, :correct_place(1)) }

    for moment in Arrival.all {
      if moment is :before_saving {
        slower.type("From (mm)", "141")
        slower.type("To (mm)", "181")
      }

      if moment is :after_saving {
        if arrival is :after_saving { slower.set_network(:late_request(5s)) }
        slower.click("Save")
      }

      if moment == arrival { save_place(faster, "Keyway", "145", "185") }
      wait(15s)
    }

    slower.set_network(:ok)
    wait(15s)
    expect slower.has_text(css(".form-error"), "since you")
    expect slower.has_text(css("dialog .warning"), "corrected to “Keyway” (145 to 185 mm).")
    expect lab.bench().places[1] == moved_keyway and lab.file().log.size == lines + 1

    slower.click("Save")
    expect lab.bench().tests[0].place == Place { name: "Keyway", from: 141, to: 181 }
  })
}

test "saving again keeps the other analyst's correction of a field that wasn't touched" {
  play(() => {
    lab = marked_lab()
    tab = lab.open_as(signed_in("admin"))
    open_form(tab, lab, :correct_place(1))
    tab.type("Name", "Drive keyway")
    lab.correct(1, moved_keyway)
    wait(15s)
    for _ in 0..2 { tab.click("Save") }
    expect lab.bench().places[1] == Place { ..moved_keyway, name: "Drive keyway" }
  })
}

test "a save is only held up by a correction of its own place, even one that was taken back" {
  play(() => {
    (lab, other) = (marked_lab(), Size(each(0, 1)))
    tab = lab.open_as(signed_in("admin"))
    open_form(tab, lab, :correct_place(1))
    was = copy lab.bench().places[other]
    for place in [Place { ..was, to: 190 }, was] { lab.correct(other, place) }
    wait(15s)
    save_place(tab, "Keyway", "145", "185")
    expect (lab.bench().places[1] == moved_keyway) == (other == 0)
  })
}

test "a correction whose reply is lost is saved once, and isn't taken for someone else's" {
  play(() => {
    lab = marked_lab()
    tab = lab.open_as(lab.ann)
    open_form(tab, lab, :correct_place(1))
    tab.set_network(:lost_reply(1))
    save_place(tab, "Keyway", "145", "185")
    wait(45s)
    expect lab.file().log.size == 4 and tab.count(css("dialog")) == 0
  })
}

test "a cut, a test run or giving up is stopped once if the place is corrected under its form" {
  play(() => {
    lab = marked_lab()
    lab.list(NewTest { name: "Etch", length: 10, needs: [:surface], place: 1 })
    (person, job, send) = each(
      (copy lab.ann, a_cut, "Record the cut"),
      (copy lab.ann, a_run, "Record the test"),
      (copy lab.cy, Job.give_up(0), "Give up this test"),
    )

    tab = lab.open_as(person)
    open_form(tab, lab, job)
    lab.correct(1, moved_keyway)
    wait(15s)
    for lines in [5, 6] {
      tab.click(send)
      expect lab.file().log.size == lines
    }
  })
}

test "an analyst's own correction doesn't stop her from withdrawing a request" {
  play(() => {
    lab = marked_lab()
    lab.list(NewTest { name: "Etch", length: 10, needs: [:surface], place: 1 })
    lab.ask(0, "We're short of metal")
    tab = lab.open_as(lab.ann)
    correct_keyway(tab, lab, "Keyway", "145", "185")
    tab.click("Withdraw the request about Etch")
    expect lab.file().requests.is_empty()
  })
}

// ## Where a finished test ran

test "the card and the report don't move a finished test along with its place" {
  play(() => {
    lab = marked_lab()
    lab.list(NewTest { ..metallography, place: 1 })
    lab.run(0, 0, "Clean")
    lab.correct(1, Place { name: "Thread", from: 380, to: 400 })
    kill()
    start([])

    tab = lab.open_as(lab.cy)
    both = "at “Keyway” (140 to 180 mm), which is now “Thread” (380 to 400 mm)"
    expect tab.texts(css(".test-place")) == ["Ran {both}"]
    tab.click("Report")
    expect tab.texts(css(".outcome")) == ["Metallography ran {both}, on piece A (0 to 400 mm)."]

    lab.correct(1, keyway)
    wait(15s)
    expect tab.texts(css(".outcome"))
      == ["Metallography at “Keyway” (140 to 180 mm), on piece A (0 to 400 mm)."]
    tab.click("Tests")
    expect tab.texts(css(".test-place")) == ["At “Keyway” (140 to 180 mm)"]
  })
}

test "a correction from before a test was run isn't mentioned" {
  play(() => {
    lab = marked_lab()
    lab.list(NewTest { ..metallography, place: 1 })
    lab.correct(1, moved_keyway)
    lab.run(0, 0, "Clean")
    tab = lab.open_as(lab.cy)
    expect tab.texts(css(".test-place, .verdict"))
      == ["At “Keyway” (145 to 185 mm)", "Run on piece A."]
    tab.click("Report")
    expect tab.texts(css(".outcome"))
      == ["Metallography at “Keyway” (145 to 185 mm), on piece A (0 to 400 mm)."]
  })
}

test "a test that an earlier release ran is told where it ran" {
  play_saved_case(store_before_corrections, lab => {
    lab.correct(0, Place { ..near_the_break, to: 35 })
    tab = lab.open_as(lab.cy)
    both = "at “Near the break” (0 to 30 mm), which is now “Near the break” (0 to 35 mm)"
    expect tab.is_visible("Ran {both}")
    tab.click("Report")
    expect tab.texts(css(".outcome"))[1].starts_with("Deposits ran {both}, on piece A")
  })
}

test "when two places swap their names and ends, the report and the log keep where each test ran" {
  play(() => {
    lab = marked_lab()
    lab.list(NewTest { ..metallography, place: 1 })
    lab.list(NewTest { ..common_test("Hardness traverse"), place: 0 })
    lab.list(NewTest { ..chemistry, place: 1 })
    lab.give_up(lab.cy, 2)
    lab.cut(0, 100, [:shape, :stress])
    lab.run(0, 2, "Clean")
    lab.run(1, 1, "Hard enough")
    lab.correct(1, Place { ..keyway, name: "Slot" })
    lab.correct(0, keyway)
    lab.correct(1, near_the_break)

    tab = lab.open_as(lab.cy, query: "show=report")
    (near, far) = ("“Near the break” (0 to 30 mm)", "“Keyway” (140 to 180 mm)")
    outside = "The place has been corrected since, and none of that piece lies inside it."
    expect tab.texts(css(".outcome")) == [
      "Metallography ran at {far}, which is now {near}, on piece C (102 to 400 mm). {outside}",
      "Hardness traverse ran at {near}, which is now {far}, on piece B (0 to 100 mm). {outside}",
      "Chemical analysis (OES) at {near}: given up by cy.",
    ]
    tab.click("Log")
    expect tab.is_visible("Ran “Metallography” at “Keyway” on piece C")
  })
}

fn in_full(place: Place) -> Text {
  "“{place.name}” ({place.from.units / 100} to {place.to.units / 100} mm)"
}

// There are few names and ends, so places often swap them or get their own back.
test "whatever is corrected before and after, each finished test is told where it ran" (seed: Int) {
  set_time_limit(3m)
  play(() => {
    var rng = random.new(seed), ran_at = List<Place>()
    lab = marked_lab()
    for test in 0..4 {
      lab.list(NewTest {
        name: "Look {test}",
        length: 10,
        needs: [:surface],
        place: Size(test % 2),
      })
    }

    for test in 0..4 {
      ran_at.push(lab.bench().places[test % 2])
      lab.run(Size(test), 0, "Nothing")
      for _ in 0..rng.below(3) {
        names = [copy near_the_break.name, copy keyway.name, "Thread"]
        place = Place { ..[keyway, moved_keyway][rng.below(2)], name: names[rng.below(3)] }
        lab.correct(Size(rng.below(2)), place) catch error {
          expect error.message.contains("already has a place called")
        }
      }
    }

    tab = lab.open_as(lab.cy)
    cards = tab.texts(css(".test-place"))
    tab.click("Report")
    for test, then in ran_at {
      now = lab.bench().places[test % 2]
      told = if now == then {
        "at {in_full(then)}"
      } else {
        "ran at {in_full(then)}, which is now {in_full(now)}"
      }

      expect cards[test].equals_no_case_ascii(told)
      expect tab.texts(css(".outcome"))[test] == "Look {test} {told}, on piece A (0 to 400 mm)."
    }
  })
}
