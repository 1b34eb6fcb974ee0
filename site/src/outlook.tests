// What the forms say that a step would cost, when the tests can't all be done.
import test_tabs { css }
import server/scenarios
import ../../src/main { play }
import ./plan_panel { short_lab }

with scenarios, test_tabs

const safe = "Safe: every pending test keeps a suitable piece."
const one_to_two = "This is allowed, but it raises the number of tests that have to go from 1 to 2."

test "a cut that costs the client a second test gets a warning, and can still be recorded" {
  play(() => {
    lab = short_lab()
    tab = lab.ann.open_tab("/cases/{lab.id}")
    tab.click("Cut a piece")
    tab.type("Near part (mm)", "100")
    expect tab.texts(css(".outlook .warning")) == [one_to_two]
    expect tab.has_text(css(".plan"), "At the fewest, 1 test has to go.")
    expect tab.has_text(css(".plan"), "The rest would fit if the client gave up “Tensile”.")

    tab.click("Record the cut")
    expect tab.has_text(css(".plan"), "At the fewest, 2 tests have to go.")
    expect not tab.has_text(css(".plan"), "gave up")
  })
}

test "the warning begins at the hundredth that costs a test, and a test's form has it too" {
  play(() => {
    lab = short_lab()
    tab = lab.ann.open_tab("/cases/{lab.id}")
    tab.click("Cut a piece")
    tab.type("Near part (mm)", "96.01")
    expect tab.texts(css(".outlook")) == [one_to_two]
    tab.type("Near part (mm)", "96")
    expect tab.texts(css(".outlook")) == [safe]
    tab.click("Record the cut")
    expect lab.bench().pieces.map(it => it.length) == [220, 96, 122]

    tab.click("Run Impact")
    expect tab.is_checked("On piece B") and tab.texts(css(".outlook")) == [one_to_two]
    expect tab.is_enabled("Record the test")
    tab.click("Cancel")
    tab.click("Run Bend")
    expect tab.is_checked("On piece B") and tab.texts(css(".outlook")) == [safe]
  })
}
