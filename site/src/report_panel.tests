import test_tabs { becomes_true, css }
import server/scenarios
import ../../src/lab { busy_lab, empty_lab, lab_without_findings, no_finding }
import ../../src/main { play }
import ../../src/old_stores { play_saved_case, store_before_detailed_log }
import ./page_helpers { ask_to_delete }

with scenarios, test_tabs

test "the lab closes a finished case, and the client lands on its report" {
  play(() => {
    lab = busy_lab()
    lab.cut(0, 30, [:shape, :stress, :surface, :strength])
    analyst = lab.open_as(lab.ann)
    expect not analyst.is_visible("Close the case")
    lab.run(1, 1, "Beach marks")
    lab.give_up(lab.cy, 0)
    expect becomes_true(15s, () => analyst.is_visible("Close the case"))
    analyst.click("Close the case")
    analyst.type("Conclusion: why did the shaft break?", "Fatigue from the keyway")
    analyst.click("Close with this conclusion")
    expect analyst.is_visible("Closed") and not analyst.is_visible("Cut a piece")

    client = lab.open_as(lab.cy)
    expect client.is_visible("Final report") and not client.is_visible("Reopen")
    expect client.texts(css(".conclusion p")) == ["Fatigue from the keyway"]
    expect client.texts(css(".outcome"))
      == ["Deposits: given up by cy.", "SEM, on piece B (0 to 30 mm)."]
    expect client.texts(css("td")) == [
      "B",
      "30 mm",
      "fracture face, microstructure and chemistry",
      "C",
      "68 mm",
      "deposits, microstructure and chemistry",
    ]

    analyst.click("Reopen")
    expect analyst.is_visible("Cut a piece")
  })
}

test "the form for closing names each test that lacks a finding, until none does" {
  play(() => {
    lab = lab_without_findings()
    tab = lab.open_as(lab.ann)
    for (test, lacking) in [("Deposits", "“Deposits” and “SEM”"), ("SEM", "“SEM”")] {
      tab.click("Close the case")
      expect tab.texts(css("dialog .alert")) == ["{no_finding} {lacking}."]
      expect tab.is_disabled("Close with this conclusion")
      tab.click("Cancel")
      tab.click("Add a finding to {test}")
      tab.type("Finding", "Nothing unusual")
      tab.click("Add this finding")
    }

    tab.click("Close the case")
    expect tab.count(css("dialog .alert")) == 0
    tab.type("Conclusion: why did the shaft break?", "Overload")
    tab.click("Close with this conclusion")
    expect tab.is_visible("Closed")
  })
}

test "a case that an earlier release closed with no finding still has its final report" {
  play_saved_case(store_before_detailed_log, lab => {
    tab = lab.open_as(lab.cy)
    expect tab.is_visible("Closed") and tab.is_visible("Final report")
    expect tab.texts(css(".outcome")) == [
      "Deposits, on piece C (32 to 100 mm).",
      "SEM, on piece B (0 to 30 mm). No finding has been written.",
    ]
  })
}

test "a change of saw reaches the planner and the next cut" {
  play(() => {
    lab = busy_lab()
    tab = lab.open_as(lab.ann)
    tab.click("More")
    expect not tab.is_visible("Delete the case")
    tab.click("Edit the details and the saw")
    tab.type("The usual saw's waste (mm)", "0.5")
    tab.click("The usual saw destroys: shape")
    tab.click("Save")
    expect tab.has_text(css(".plan"), "waste 0.5 mm and destroy residual stress.")
    tab.click("Cut a piece")
    expect tab.texts(css(".preview .length")) == ["50 mm", "49.5 mm"]
  })
}

test "a new case is deleted once that's confirmed" {
  play(() => {
    lab = empty_lab()
    tab = lab.open_as(lab.ann)
    ask_to_delete(tab)
    tab.click("Delete")
    expect tab.address() == "/" and tab.is_visible("No cases yet")
  })
}
