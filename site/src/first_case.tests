// The example in README.md, step by step. If this has to change, so does that.
import test_tabs { css }
import server/scenarios
import ../../src/account { signed_in }
import ../../src/main { play }
import ./page_helpers { follow_order, list_by_form, names_in, order_on }

with scenarios, test_tabs

test "a newcomer opens a case, lists three tests and follows the order" {
  play(() => {
    tab = signed_in("admin").open_tab("/")
    tab.click("People")
    tab.type("Their name", "Cy")
    tab.type("Their email", "cy@example.com")
    tab.click("Invite")

    tab.click("Cases")
    tab.click("Open a case")
    tab.type("Title", "Pump shaft")
    tab.type("Client", "Cy (cy@example.com)")
    tab.type("Length of the shaft (mm)", "400")
    tab.click("Open the case")

    tests = ["Deposit analysis (EDS)", "SEM fractography", "Tensile test"]
    for test in tests { list_by_form(tab, test) }
    expect names_in(tab, "safe") == ["Deposit analysis (EDS)"]
    expect order_on(tab) == [
      "Deposit analysis (EDS) on piece A",
      "SEM fractography on piece A",
      "Cut piece A into B (278 mm) and C (120 mm)",
      "Tensile test on piece C",
    ]
    expect follow_order(tab).size == 4 and names_in(tab, "done").size == 3

    for test in tests {
      tab.click("Add a finding to {test}")
      tab.type("Finding", "Nothing unusual")
      tab.click("Add this finding")
    }

    tab.click("Close the case")
    tab.type("Conclusion: why did the shaft break?", "Overload")
    tab.click("Close with this conclusion")
    expect tab.is_visible("Final report")
    expect tab.texts(css("td"))[..3]
      == ["B", "278 mm", "fracture face, surface marks, microstructure, strength and chemistry"]
  })
}
