import test_tabs { css }
import server/scenarios
import ../../src/lab { empty_lab, marked_lab }
import ../../src/main { play }
import ./page_helpers { at_keyway, list_by_form, names_in }

with scenarios, test_tabs

test "an analyst lists a common test, with her own changes" {
  play(() => {
    lab = empty_lab()
    tab = lab.open_as(lab.ann)
    expect tab.is_visible("No tests yet")
    tab.click("List a test")
    tab.type("Start from a common test", "SEM fractography")
    tab.type("Length required (mm)", "12.5")
    tab.click("Destroys: surface marks")
    tab.click("List this test")
    expect tab.texts(css(".kind-chip")) == ["12.5 mm", "fracture face", "deposits", "surface marks"]
    expect not lab.open_as(lab.cy).is_visible("List a test")
  })
}

test "a mistake in a test is explained, and what was typed stays" {
  play(() => {
    lab = empty_lab()
    tab = lab.open_as(lab.ann)
    tab.click("List a test")
    tab.type("Name", "Bend test")
    tab.type("Length required (mm)", "0")
    tab.click("List this test")
    expect tab.is_visible("Enter a length from 0.01 to 100,000 mm.")
    tab.type("Length required (mm)", "101")
    tab.click("List this test")
    expect tab.is_visible("Tick at least one kind of evidence.")
    tab.click("Needs: strength")
    tab.click("List this test")
    expect tab.has_text(css("dialog"), "No piece is both long enough")
    expect tab.value("Name") == "Bend test" and lab.bench().tests.is_empty()
  })
}

test "a test is listed once, whatever the network does" {
  play(() => {
    lab = empty_lab()
    tab = lab.open_as(lab.ann)
    tab.click("List a test")
    tab.type("Start from a common test", "Metallography")
    tab.set_network(each(:lost_request(1), :lost_reply(1), :repeat(5s)))
    tab.click("List this test")
    test_tabs.wait(45s)
    expect lab.bench().tests.size == 1 and names_in(tab, "safe") == ["Metallography"]
  })
}

test "a test can use either part of a divided place, if there's enough of it" {
  play(() => {
    lab = marked_lab()
    lab.cut(0, 155, [:shape, :stress])
    tab = lab.open_as(lab.ann)
    for length in ["15", "15.01", "23", "23.01"] {
      list_by_form(tab, "Metallography", place: at_keyway, length: length)
    }

    expect tab.has_text(css("dialog"), "enough of its length inside “Keyway”")
    expect tab.texts(css(".verdict"))
      == ["Safe on piece B or C.", "Safe on piece C.", "Safe on piece C."]
  })
}
