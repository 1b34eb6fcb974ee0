// Forms that are open while someone else changes the case.
import test_tabs { BrowserTab, css, wait }
import server/scenarios
import ../../share/bench { NewTest }
import ../../share/places { Place }
import ../../src/account { signed_in, while_signed_out }
import ../../src/main { play }
import ../../src/work { marked_lab, moved_keyway }
import ./case_screen { at_keyway }

with scenarios, test_tabs

test "a correction that was typed before signing in again doesn't overwrite a colleague's" {
  play(() => {
    lab = marked_lab()
    tab = signed_in("admin").open_tab("/cases/{lab.id}")
    for target in ["Correct a place", at_keyway] { tab.click(target) }
    tab.type("From (mm)", "141")
    tab.type("To (mm)", "181")
    while_signed_out("admin", tab, () => lab.correct(1, moved_keyway))

    tab.click("Save")
    expect lab.bench().places[1] == moved_keyway
    tab.click("Save")
    expect lab.bench().places[1] == Place { name: "Keyway", from: 141, to: 181 }
  })
}
