import test_tabs { css }
import server/scenarios
import ../../src/lab { busy_lab, lab_without_findings, no_finding }
import ../../src/main { play }

with scenarios, test_tabs

test "a change of saw reaches the planner and the next cut" {
  play(() => {
    lab = busy_lab()
    tab = lab.open_as(lab.ann)
    tab.click("More")
    expect not tab.is_visible("Delete the case")
    tab.click("Edit the details and the saw")
    tab.type("The usual saw's waste (mm)", "0.5")
    tab.click("The usual saw destroys: shape")
    tab.click("Save")
    expect tab.has_text(css(".plan"), "waste 0.5 mm and destroy residual stress.")
    tab.click("Cut a piece")
    expect tab.texts(css(".preview .length")) == ["50 mm", "49.5 mm"]
  })
}

test "the form for closing names each test that lacks a finding, until none does" {
  play(() => {
    lab = lab_without_findings()
    tab = lab.open_as(lab.ann)
    for (test, lacking) in [("Deposits", "“Deposits” and “SEM”"), ("SEM", "“SEM”")] {
      tab.click("Close the case")
      expect tab.texts(css("dialog .alert")) == ["{no_finding} {lacking}."]
      expect tab.is_disabled("Close with this conclusion")
      tab.click("Cancel")
      tab.click("Add a finding to {test}")
      tab.type("Finding", "Nothing unusual")
      tab.click("Add this finding")
    }

    tab.click("Close the case")
    expect tab.count(css("dialog .alert")) == 0
    tab.type("Conclusion: why did the shaft break?", "Overload")
    tab.click("Close with this conclusion")
    expect tab.is_visible("Closed")
  })
}
