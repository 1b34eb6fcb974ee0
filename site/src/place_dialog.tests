import test_tabs { css, wait, BrowserTab }
import server/scenarios { kill, start }
import ../../share/samples { keyway, near_the_break }
import ../../src/lab { empty_lab, marked_lab }
import ../../src/main { play }
import ./page_helpers {
  ask_to_delete, at_keyway, correct_keyway, list_by_form, mark_by_form, open_form, place_fields,
  report_after_order, save_place,
}

with scenarios, test_tabs

// ## Marking a place

test "the client sees each place that the analyst marks, on the drawing and in the log" {
  play(() => {
    lab = marked_lab()
    analyst = lab.open_as(lab.ann)
    for (name, from, to, reason) in [
      ("Groove", "200", "200", "has to end further from the broken end"),
      ("Thread", "390", "400.01", "only 400 mm long"),
      (" ", "390", "400", "Enter up to 120 characters."),
      ("keyway", "390", "400", "already has a place called “Keyway”"),
    ] {
      mark_by_form(analyst, name, from, to)
      expect analyst.has_text(css("dialog"), reason)
    }

    mark_by_form(analyst, "Thread", "390", "400")
    mark_by_form(analyst, "Shoulder", "170", "190")
    analyst.click("More")
    expect analyst.is_visible("Delete the case")

    client = lab.open_as(lab.cy, query: "show=log")
    expect client.texts(css(".place-name")) == ["Near the break", "Keyway", "Shoulder", "Thread"]
    expect client.texts(css(".log b"))[..4] == [
      "Marked “Shoulder”, 170 to 190 mm from the broken end",
      "Marked “Thread”, 390 to 400 mm from the broken end",
      "Marked “Keyway”, 140 to 180 mm from the broken end",
      "Marked “Near the break”, 0 to 30 mm from the broken end",
    ]
    expect not client.is_visible("Mark a place")
  })
}

// ## Correcting a place

fn fields_of(tab: BrowserTab) -> List<Text> { place_fields.map(label => tab.value(label)) }

test "the form opens on the present values, and the client sees the correction" {
  play(() => {
    lab = marked_lab()
    analyst = lab.open_as(lab.ann)
    open_form(analyst, lab, :correct_place(0))
    analyst.type("To (mm)", "31")
    analyst.click("Cancel")
    open_form(analyst, lab, :correct_place(1))
    expect fields_of(analyst) == ["Keyway", "140", "180"]
    save_place(analyst, "Keyway", "145", "185")
    open_form(analyst, lab, :correct_place(1))
    analyst.click("Save")
    expect analyst.count(css("dialog")) == 0
    analyst.click("Correct a place")
    expect analyst.texts(css(".places-menu [role=menuitem]"))
      == ["Near the break, 0 to 30 mm", "Keyway, 145 to 185 mm"]
    analyst.press("escape")

    client = lab.open_as(lab.cy, query: "show=log")
    expect client.texts(css(".place-label > *"))
      == ["Near the break", "0 to 30 mm", "Keyway", "145 to 185 mm"]
    expect client.count(css(".log li")) == 4
      and client.texts(css(".log b"))[0] == "Corrected “Keyway”"
    expect client.texts(css(".change span, .change dd"))
      == ["From", "140 mm", "145 mm", "To", "180 mm", "185 mm"]
    expect not client.is_visible("Correct a place")

    ask_to_delete(analyst)
    analyst.click("Delete")
    expect analyst.is_visible("No cases yet")
  })
}

test "a place is renamed, its old name is used again, and a mistake is explained" {
  play(() => {
    lab = marked_lab()
    tab = lab.open_as(lab.ann)
    correct_keyway(tab, lab, "Key way", "140", "180")
    open_form(tab, lab, :correct_place(1))
    save_place(tab, "Drive keyway", "140", "180")
    mark_by_form(tab, "Keyway", "140", "180")

    open_form(tab, lab, :correct_place(1))
    for (name, from, to, reason) in [
      ("near the BREAK", "140", "180", "already has a place called “Near the break”"),
      (" ", "140", "180", "Enter up to 120 characters."),
      ("Drive keyway", "180", "180", "has to end further from the broken end"),
      ("Drive keyway", "140", "400.01", "only 400 mm long"),
    ] {
      save_place(tab, name, from, to)
      expect tab.has_text(css(".field-error"), reason) and fields_of(tab) == [name, from, to]
    }

    expect lab.bench().places == [near_the_break, Place { ..keyway, name: "Drive keyway" }, keyway]
  })
}

test "any marked place can be corrected, even one that the saw has taken, and none removed" {
  play(() => {
    lab = empty_lab()
    lab.cut(0, 50)
    tab = lab.open_as(lab.ann)
    expect not tab.is_visible("Correct a place")
    tab.click("Mark a place")
    expect tab.has_text(css("dialog"), "Once it's marked, a place can't be removed.")
    mark_by_form(tab, "Groove", "50", "52")
    open_form(tab, lab, :correct_place(0))
    save_place(tab, "Groove", "55", "57")
    expect tab.texts(css(".place-name")) == ["Groove"] and tab.count(css(".gone")) == 0
  })
}

test "a correction whose reply is lost is saved once, and isn't taken for someone else's" {
  play(() => {
    lab = marked_lab()
    tab = lab.open_as(lab.ann)
    open_form(tab, lab, :correct_place(1))
    tab.set_network(:lost_reply(1))
    save_place(tab, "Keyway", "145", "185")
    wait(45s)
    expect lab.file().log.size == 4 and tab.count(css("dialog")) == 0
  })
}

// ## What follows from a correction

test "a test's card and the cut's form go by the corrected place" {
  play(() => {
    lab = marked_lab()
    tab = lab.open_as(lab.ann)
    list_by_form(tab, "Magnetic particle inspection", place: at_keyway, length: "40")
    expect safe_cuts(tab, ["143", "180"], "Keyway") == ["180"]

    correct_keyway(tab, lab, "Drive keyway", "145", "184.99")
    expect tab.has_text(css("dialog"), "no suitable piece for “Magnetic particle inspection”")
    save_place(tab, "Drive keyway", "145", "185")
    expect tab.texts(css(".test-place")) == ["At “Drive keyway” (145 to 185 mm)"]
    expect safe_cuts(tab, ["143", "180", "185"], "Drive keyway") == ["143", "185"]
    expect lab.cut(0, 180) fails e and e.message.ends_with("at “Drive keyway”.")
    lab.cut(0, each(143, 185))
  })
}

// Which of these near parts the cut's form allows. It has to refuse the others for this place.
fn safe_cuts(tab: BrowserTab, near_parts: [Str], place: Str) -> List<Text> {
  tab.click("Cut a piece")
  var safe = List<Text>()
  for near in near_parts {
    tab.type("Near part (mm)", near)
    if tab.is_enabled("Record the cut") { safe.push(near) }
    expect tab.has_text(css(".outlook"), "at “{place}”") == tab.is_disabled("Record the cut")
  }

  tab.click("Cancel")
  safe
}

test "the order takes its specimen from the corrected place" {
  play(() => {
    lab = marked_lab()
    tab = lab.open_as(lab.ann)
    list_by_form(tab, "Metallography", place: at_keyway)
    correct_keyway(tab, lab, "Keyway", "145", "185")
    expect report_after_order(tab)
      == ["Metallography at “Keyway” (145 to 185 mm), on piece E (170 to 185 mm)."]
  })
}

test "a correction changes which pieces are safe, and outlasts a restart" {
  play(() => {
    lab = marked_lab()
    lab.cut(0, 155, [:shape, :stress])
    tab = lab.open_as(lab.ann)
    list_by_form(tab, "Metallography", place: at_keyway)
    expect tab.texts(css(".verdict")) == ["Safe on piece B or C."]
    correct_keyway(tab, lab, "Keyway", "150", "190")
    expect tab.texts(css(".verdict")) == ["Safe on piece C."]

    kill()
    start([])
    tab.reload()
    expect tab.texts(css(".verdict")) == ["Safe on piece C."]
  })
}

test "a hundredth more of the keyway lets both tests be done" {
  play(() => {
    lab = marked_lab()
    tab = lab.open_as(lab.ann)
    for length in ["19", "19.01"] {
      list_by_form(tab, "Charpy impact test", place: at_keyway, length: length)
    }

    expect tab.has_text(css(".plan"), "1 test has to go.")
    correct_keyway(tab, lab, "Keyway", "140", "180.01")
    expect tab.is_visible("Every pending test can be done.")
  })
}
