import test_tabs { css, wait, BrowserTab }
import server/scenarios { kill, start }
import ../../share/bench { NewTest }
import ../../share/lengths { Length }
import ../../src/lab { empty_lab, marked_lab, Lab }
import ../../src/main { play }
import ../../src/old_stores { play_saved_case, store_before_places }
import ./page_helpers {
  at_break, at_keyway, list_by_form, mark_by_form, names_in, report_after_order,
}
import ./sample_labs { list_destructive }

with scenarios, test_tabs

// ## Tests that were listed under the same name, as repeats and corrections are

test "a client can tell which of two tests with one name they're advised to give up" {
  play(() => {
    lab = empty_lab()
    for (name, length) in [("Tensile", 20), ("Tensile", 70), ("Impact", 40), ("Bend", 30)] {
      list_destructive(lab, name, Length(length))
    }

    tab = lab.open_as(lab.cy)
    expect tab.has_text(css(".plan"), "if the client gave up “Tensile (2)”.")
    expect names_in(tab, "held") == ["Tensile", "Tensile (2)", "Impact", "Bend"]
    tab.click("Give up Tensile (2)")
    tab.click("Give up this test")
    expect lab.bench().pending() == [0, 2, 3] and tab.is_visible("Every pending test can be done.")
  })
}

// Returns the analyst's tab and the client's, on a case with four pieces and two requests.
fn open_tabs(lab: Lab, names: [Str]) -> [BrowserTab; 2] {
  for name in names { list_destructive(lab, name, 20) }
  for piece in [0, 2, 4] { lab.cut(Size(piece), 20) }
  for test in [2, 3] { lab.ask(Size(test), "We're short of metal") }
  [lab.open_as(lab.ann), lab.open_as(lab.cy)]
}

test "every screen shows repeats just as if they'd been listed with numbers" {
  set_time_limit(2m)
  play(() => {
    lab = empty_lab()
    twin = lab.second_case()
    repeated = open_tabs(lab, ["Bend", "Bend", "Bend", "Bend", "Bend"])
    numbered = open_tabs(twin, ["Bend", "Bend (2)", "Bend (3)", "Bend (4)", "Bend (5)"])

    (analyst, client) = (0, 1)
    for (who, target) in [
      (analyst, css(".test:nth-child(2) button:not(.ghost)")),
      (analyst, "Record the test"),
      (analyst, css(".is-done button")),
      (analyst, "Cancel"),
      (analyst, css(".is-safe .test:last-child .ghost")),
      (analyst, "Cancel"),
      (client, css(".request:nth-of-type(1) button:first-of-type")),
      (client, "Keep this test"),
      (client, css(".request button:last-of-type")),
      (client, "Give up this test"),
      (client, "Piece B"),
      (client, "Piece D"),
      (client, "Report"),
      (client, "Log"),
    ] {
      for tabs in [repeated, numbered] { tabs[who].click(target) }
      expect repeated[who].screen().replace(lab.id, "")
        == numbered[who].screen().replace(twin.id, "")
      wait(15s)  // for the other person's screen to follow
    }
  })
}

// ## Tests with places

test "deposits on the far piece are no spare for those at the break" {
  play(() => {
    lab = marked_lab()
    tab = lab.open_as(lab.ann)
    list_by_form(tab, "Deposit analysis (EDS)", place: at_break)
    list_by_form(tab, "SEM fractography")
    lab.cut(0, 50, [:shape, :stress])
    tab.reload()
    victim = "“Deposit analysis (EDS)” at “Near the break”"
    expect tab.texts(css(".test-place")) == ["At “Near the break” (0 to 30 mm)"]
    expect tab.texts(css(".verdict")) == [
      "Safe on piece B.",
      "It would destroy the deposits of piece B, the last piece for {victim}.",
    ]
    expect lab.run(1, 1) fails e and e.message == "That would leave no suitable piece for {victim}."
    expect lab.run(0, 2) fails e
      and e.message == "Piece C lies outside “Near the break” (0 to 30 mm)."

    tab.click("Run Deposit analysis (EDS)")
    expect tab.texts(css(".choices b")) == ["Piece B, 50 mm"]
    expect tab.is_visible("It has to have 15 mm inside “Near the break” (0 to 30 mm).")
    is_run = each(true, false)
    if is_run { tab.click("Record the test") } else { lab.give_up(lab.cy, 0) }
    lab.run(1, 1)

    client = lab.open_as(lab.cy)
    expect client.texts(css(".test-place")) == ["At “Near the break” (0 to 30 mm)"]
    client.click("Log")
    expect client.is_visible("Listed {victim}") and client.is_visible("Listed “SEM fractography”")
    expect client.is_visible("Ran {victim} on piece B") == is_run
    client.click("Report")
    expect client.texts(css(".outcome"))[0]
      .starts_with("Deposit analysis (EDS) at “Near the break” (0 to 30 mm)")
  })
}

test "a cut into the keyway is refused while a test needs all of it, and only named after that" {
  play(() => {
    lab = marked_lab()
    tab = lab.open_as(lab.ann)
    list_by_form(tab, "Magnetic particle inspection", place: at_keyway, length: "40")
    tab.click("Cut a piece")
    for (near, waste, is_safe) in [
      ("138", "2", true),
      ("180", "2", true),
      ("140", "0", true),
      ("138.01", "2", false),
      ("179.99", "2", false),
      ("160", "2", false),
    ] {
      tab.type("Near part (mm)", near)
      tab.type("Saw's waste (mm)", waste)
      expect tab.is_enabled("Record the cut") == is_safe
      expect tab.texts(css(".crossed")).join("").contains("“Keyway”") != is_safe
      expect tab.has_text(css(".outlook"), "at “Keyway”") != is_safe
    }

    lab.give_up(lab.cy, 0)
    wait(15s)
    tab.click("Cancel")
    tab.click("Cut a piece")
    tab.type("Near part (mm)", "160")
    expect tab.is_visible("This cut would divide “Keyway”.")
    tab.click("Record the cut")
    expect lab.bench().pieces.map(it => it.length) == [400, 160, 238]
  })
}

test "a test can use either part of a divided place, if there's enough of it" {
  play(() => {
    lab = marked_lab()
    lab.cut(0, 155, [:shape, :stress])
    tab = lab.open_as(lab.ann)
    for length in ["15", "15.01", "23", "23.01"] {
      list_by_form(tab, "Metallography", place: at_keyway, length: length)
    }

    expect tab.has_text(css("dialog"), "enough of its length inside “Keyway”")
    expect tab.texts(css(".verdict"))
      == ["Safe on piece B or C.", "Safe on piece C.", "Safe on piece C."]
  })
}

test "the order takes a specimen from the place, and the report says where it lay" {
  play(() => {
    lab = marked_lab()
    tab = lab.open_as(lab.ann)
    (place, told, with_face) = each(
      (at_keyway, "“Keyway” (140 to 180 mm), on piece E (165 to 180 mm)", "163.00"),
      (at_break, "“Near the break” (0 to 30 mm), on piece D (15 to 30 mm)", "13.00"),
    )

    list_by_form(tab, "Metallography", place: place)
    expect tab.count(css(".plan li")) == 3 and tab.count(css(".plan .is-cut")) == 2
    expect report_after_order(tab) == ["Metallography at {told}."]
    faces = lab.bench().pieces.filter(it => it.is_on_bench() and it.has_face())
    expect faces.map(it => "{it.length}") == [with_face]
  })
}

test "two specimens just fit the keyway, and a hundredth more costs one of them" {
  play(() => {
    lab = marked_lab()
    tab = lab.open_as(lab.ann)
    second = each("19", "19.01")
    for length in ["19", second] {
      list_by_form(tab, "Charpy impact test", place: at_keyway, length: length)
    }

    (one, other) = ("“Charpy impact test”", "“Charpy impact test (2)”")
    if second == "19.01" {
      expect tab.has_text(
        css(".plan"),
        "1 test has to go. The rest would fit if the client gave up {one} or {other}.",
      )
      return
    }

    expect tab.is_visible("Every pending test can be done.")
    tab.click("Cut a piece")
    tab.type("Near part (mm)", "160")
    expect tab.has_text(css(".outlook .warning"), "finds no way to do {one} and {other}.")
    expect tab.is_enabled("Record the cut")
    tab.click("Cancel")
    expect report_after_order(tab).map(text => Text(text.cut_last('(').1 else ""))
      == ["161 to 180 mm).", "140 to 159 mm)."]
  })
}

test "other tests are fitted on both sides of a place, if it leaves them room" {
  play(() => {
    (lab, from) = (empty_lab(length: 199), each(62, 61))
    tab = lab.open_as(lab.ann)
    mark_by_form(tab, "Shoulder", "{from}", "{from + 15}")
    for common in ["Tensile test", "Charpy impact test"] { list_by_form(tab, common) }
    list_by_form(
      tab,
      "Charpy impact test",
      place: "Shoulder, {from} to {from + 15} mm",
      length: "15",
    )
    if from == 61 {
      choice = "“Tensile test”, “Charpy impact test” or “Charpy impact test (2)”"
      expect tab.has_text(
        css(".plan"),
        "1 test has to go. The rest would fit if the client gave up {choice}.",
      )
      return
    }

    expect tab.is_visible("Every pending test can be done.")
    expect report_after_order(tab).map(text => Text(text.cut_last('(').1 else ""))
      == ["79 to 199 mm).", "0 to 60 mm).", "62 to 77 mm)."]
  })
}

test "with nine tests competing around a place, the page says that it isn't sure" {
  play(() => {
    lab = marked_lab()
    for i in 1..=9 {
      lab.list(NewTest {
        name: "Slice {i}",
        length: 15,
        needs: [:strength],
        destroys: [:strength],
        place: 1,
      })
    }

    tab = lab.open_as(lab.cy)
    expect tab.has_text(
      css(".plan"),
      "There may still be a way, since it can't try them all when more than 8 tests compete.",
    )
    lab.give_up(lab.cy, 8)
    tab.reload()
    expect tab.has_text(css(".plan"), "At the fewest, 6 tests have to go.")
  })
}

test "a case from before there were places can be given one, which outlasts a restart" {
  play_saved_case(store_before_places, lab => {
    tab = lab.open_as(lab.ann)
    expect tab.count(css(".place, .test-place")) == 0
    mark_by_form(tab, "Keyway", "140", "180")
    list_by_form(tab, "Magnetic particle inspection", place: at_keyway, length: "40")

    kill()
    start([])
    tab.reload()
    expect tab.texts(css(".place-name")) == ["Keyway"]
    expect tab.texts(css(".test-place")) == ["At “Keyway” (140 to 180 mm)"]
    expect lab.cut(2, 100) fails e
      and e.message.contains("“Magnetic particle inspection” at “Keyway”")
  })
}
