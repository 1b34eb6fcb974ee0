// Tests that were listed under the same name, as repeats and corrections are.
import test_tabs { css, wait, BrowserTab }
import server/scenarios
import ../../share/lengths { Length }
import ../../src/lab { empty_lab, Lab }
import ../../src/main { play }
import ./page_helpers { names_in }
import ./sample_labs { list_destructive }

with scenarios, test_tabs

test "a client can tell which of two tests with one name they're advised to give up" {
  play(() => {
    lab = empty_lab()
    for (name, length) in [("Tensile", 20), ("Tensile", 70), ("Impact", 40), ("Bend", 30)] {
      list_destructive(lab, name, Length(length))
    }

    tab = lab.open_as(lab.cy)
    expect tab.has_text(css(".plan"), "if the client gave up “Tensile (2)”.")
    expect names_in(tab, "held") == ["Tensile", "Tensile (2)", "Impact", "Bend"]
    tab.click("Give up Tensile (2)")
    tab.click("Give up this test")
    expect lab.bench().pending() == [0, 2, 3] and tab.is_visible("Every pending test can be done.")
  })
}

// Returns the analyst's tab and the client's, on a case with four pieces and two requests.
fn open_tabs(lab: Lab, names: [Str]) -> [BrowserTab; 2] {
  for name in names { list_destructive(lab, name, 20) }
  for piece in [0, 2, 4] { lab.cut(Size(piece), 20) }
  for test in [2, 3] { lab.ask(Size(test), "We're short of metal") }
  [lab.open_as(lab.ann), lab.open_as(lab.cy)]
}

test "every screen shows repeats just as if they'd been listed with numbers" {
  set_time_limit(2m)
  play(() => {
    lab = empty_lab()
    twin = lab.second_case()
    repeated = open_tabs(lab, ["Bend", "Bend", "Bend", "Bend", "Bend"])
    numbered = open_tabs(twin, ["Bend", "Bend (2)", "Bend (3)", "Bend (4)", "Bend (5)"])

    (analyst, client) = (0, 1)
    for (who, target) in [
      (analyst, css(".test:nth-child(2) button:not(.ghost)")),
      (analyst, "Record the test"),
      (analyst, css(".is-done button")),
      (analyst, "Cancel"),
      (analyst, css(".is-safe .test:last-child .ghost")),
      (analyst, "Cancel"),
      (client, css(".request:nth-of-type(1) button:first-of-type")),
      (client, "Keep this test"),
      (client, css(".request button:last-of-type")),
      (client, "Give up this test"),
      (client, "Piece B"),
      (client, "Piece D"),
      (client, "Report"),
      (client, "Log"),
    ] {
      for tabs in [repeated, numbered] { tabs[who].click(target) }
      expect repeated[who].screen().replace(lab.id, "")
        == numbered[who].screen().replace(twin.id, "")
      wait(15s)  // for the other person's screen to follow
    }
  })
}
