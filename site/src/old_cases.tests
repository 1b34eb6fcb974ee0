// Cases that earlier releases saved.
import test_tabs { css }
import server/scenarios { kill, start }
import ../../share/places { Place }
import ../../share/samples { near_the_break }
import ../../src/old_stores {
  play_saved_case, store_before_corrections, store_before_detailed_log, store_before_places,
}
import ./page_helpers { at_keyway, list_by_form, mark_by_form }

with scenarios, test_tabs

test "a cut that an earlier release saved says what its saw destroyed, and an edit reads as it did" {
  play_saved_case(store_before_detailed_log, lab => {
    tab = lab.open_as(lab.cy, query: "show=log")
    expect tab.texts(css(".saw")) == ["The saw destroyed residual stress."]
    expect tab.texts(css(".log li:nth-child(4) div > :not(small)")) == ["Edited the case's details"]
  })
}

test "a case that an earlier release closed with no finding still has its final report" {
  play_saved_case(store_before_detailed_log, lab => {
    tab = lab.open_as(lab.cy)
    expect tab.is_visible("Closed") and tab.is_visible("Final report")
    expect tab.texts(css(".outcome")) == [
      "Deposits, on piece C (32 to 100 mm).",
      "SEM, on piece B (0 to 30 mm). No finding has been written.",
    ]
  })
}

test "a case that was saved before there were places has the same tests, order and log" {
  play_saved_case(store_before_places, lab => {
    tab = lab.open_as(lab.cy)
    expect tab.texts(css(".verdict")) == ["Safe on piece B.", "Safe on piece C.", "Run on piece C."]
    expect tab.texts(css(".plan li span")) == ["SEM fractography", "Cut piece C", "Tensile test"]
    expect tab.texts(css(".plan li small"))
      == ["on piece B", "into D (226 mm) and E (120 mm)", "on piece E"]

    tab.click("Log")
    expect tab.texts(css(".log b")) == [
      "Ran “Deposit analysis (EDS)” on piece C",
      "Cut piece A into B (50 mm) and C (348 mm), with 2 mm of waste",
      "Listed “Tensile test”",
      "Listed “SEM fractography”",
      "Listed “Deposit analysis (EDS)”",
      "Took in a shaft of 400 mm",
    ]
  })
}

test "a case from before there were places can be given one, which outlasts a restart" {
  play_saved_case(store_before_places, lab => {
    tab = lab.open_as(lab.ann)
    expect tab.count(css(".place, .test-place")) == 0
    mark_by_form(tab, "Keyway", "140", "180")
    list_by_form(tab, "Magnetic particle inspection", place: at_keyway, length: "40")

    kill()
    start([])
    tab.reload()
    expect tab.texts(css(".place-name")) == ["Keyway"]
    expect tab.texts(css(".test-place")) == ["At “Keyway” (140 to 180 mm)"]
    expect lab.cut(2, 100) fails e
      and e.message.contains("“Magnetic particle inspection” at “Keyway”")
  })
}

test "a case that was saved before there were corrections has the same places and log" {
  play_saved_case(store_before_corrections, lab => {
    tab = lab.open_as(lab.cy, query: "show=log")
    expect tab.texts(css(".place-label > *"))
      == ["Near the break", "0 to 30 mm", "Keyway", "140 to 180 mm"]
    expect tab.texts(css(".log b")) == [
      "Ran “Deposits” at “Near the break” on piece A",
      "Listed “Deposits” at “Near the break”",
      "Listed “Cracks” at “Keyway”",
      "Marked “Keyway”, 140 to 180 mm from the broken end",
      "Marked “Near the break”, 0 to 30 mm from the broken end",
      "Took in a shaft of 400 mm",
    ]
  })
}

test "a test that an earlier release ran is told where it ran" {
  play_saved_case(store_before_corrections, lab => {
    lab.correct(0, Place { ..near_the_break, to: 35 })
    tab = lab.open_as(lab.cy)
    both = "at “Near the break” (0 to 30 mm), which is now “Near the break” (0 to 35 mm)"
    expect tab.is_visible("Ran {both}")
    tab.click("Report")
    expect tab.texts(css(".outcome"))[1].starts_with("Deposits ran {both}, on piece A")
  })
}
