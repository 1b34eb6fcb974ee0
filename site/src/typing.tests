// Leaving a form by a click beside it, by Escape and by Cancel.
import test_tabs { BrowserTab, css }
import server/scenarios
import ../../src/main { play }
import ../../src/work { busy_lab }

with scenarios, test_tabs

fn click_beside(tab: BrowserTab) {
  tab.point_at(css("dialog.job"), -5.0, -5.0)
  tab.pointer_down()
  tab.pointer_up()
}

const fatigue = "Fatigue from the keyway corner."

test "a conclusion or a finding outlasts a click beside its form, and Escape asks first" {
  play(() => {
    lab = busy_lab()
    for test in 0..2 { lab.run(Size(test), 0, "Nothing unusual") }
    tab = lab.ann.open_tab("/cases/{lab.id}")
    (open, field, send) = each(
      ("Close the case", "Conclusion: why did the shaft break?", "Close with this conclusion"),
      ("Add a finding to SEM", "Finding", "Add this finding"),
    )

    tab.click(open)
    tab.type(field, fatigue)
    click_beside(tab)
    expect tab.count(css("dialog")) == 1 and tab.value(field) == fatigue

    tab.press("escape")
    tab.click("Keep editing")
    tab.click(send)
    expect lab.file().log.last()?.note == fatigue
  })
}
