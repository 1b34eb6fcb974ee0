// Tests that were listed under the same name, as repeats and corrections are.
import test_tabs { css }
import server/scenarios
import ../../src/main { play }
import ../../src/work { empty_lab }
import ./plan_panel { list_destructive }
import ./tests_panel { names_in }
import ../../share/lengths { Length }

with scenarios, test_tabs

test "a client can tell which of two tests with one name they're advised to give up" {
  play(() => {
    lab = empty_lab()
    for (name, length) in [("Tensile", 20), ("Tensile", 70), ("Impact", 40), ("Bend", 30)] {
      list_destructive(lab, name, Length(length))
    }

    tab = lab.cy.open_tab("/cases/{lab.id}")
    expect tab.has_text(css(".plan"), "if the client gave up “Tensile (2)”.")
    expect names_in(tab, "held") == ["Tensile", "Tensile (2)", "Impact", "Bend"]
    tab.click("Give up Tensile (2)")
    tab.click("Give up this test")
    expect lab.bench().pending() == [0, 2, 3] and tab.is_visible("Every pending test can be done.")
  })
}
