import test_tabs { css }
import server/scenarios
import ../../share/bench { NewTest }
import ../../share/evidence { Evidence }
import ../../src/lab { busy_lab, empty_lab }
import ../../src/main { play }
import ./page_helpers { names_in }

with scenarios, test_tabs

test "each test is shown as safe or on hold, with the reason" {
  play(() => {
    lab = busy_lab()
    tab = lab.open_as(lab.ann)
    expect names_in(tab, "safe") == ["Deposits"] and names_in(tab, "held") == ["SEM"]
    expect tab.texts(css(".verdict")) == [
      "Safe on piece A.",
      "It would destroy the deposits of piece A, the last piece for “Deposits”.",
    ]
    expect tab.texts(css(".is-held .kind-chip")) == ["20 mm", "fracture face", "deposits"]

    lab.cut(0, 30)
    tab.reload()
    expect tab.texts(css(".is-safe .verdict")) == ["Safe on piece B or C.", "Safe on piece B."]

    lab.run(1, 1)
    lab.give_up(lab.cy, 0)
    tab.reload()
    expect names_in(tab, "done") == ["SEM"] and names_in(tab, "given_up") == ["Deposits"]
    expect tab.texts(css(".verdict")) == ["Run on piece B.", "cy gave this up."]
  })
}

test "a test that holds up many others says how many, and each heading counts its own" {
  play(() => {
    lab = empty_lab()
    for kind in Evidence.all[..4] {
      lab.list(NewTest { name: Text(kind.label), length: 5, needs: [kind] })
    }

    lab.list(NewTest { name: "Melt", length: 5, needs: [:chemistry], destroys: Evidence.all })
    tab = lab.open_as(lab.ann)
    expect tab.texts(css(".standing h2 span")) == ["4", "1"]
    expect tab.is_visible(
      "It would destroy the evidence of piece A, the last piece for 4 other tests."
    )
  })
}

test "each test shows its own finding, or the client's reason, and not the lab's request" {
  play(() => {
    lab = busy_lab()
    lab.ask(0, "Is it still needed?")
    client = lab.open_as(lab.cy)
    client.click("Give up Deposits")
    client.type("A note for the lab, if you like", "We know the water is salty")
    client.click("Give up this test")
    lab.run(1, 0, "Beach marks")
    client.reload()
    expect client.texts(css(".is-done .finding p")) == ["Beach marks"]
    expect client.texts(css(".is-given_up .finding p")) == ["We know the water is salty"]
  })
}

test "an analyst lists a common test, with her own changes" {
  play(() => {
    lab = empty_lab()
    tab = lab.open_as(lab.ann)
    expect tab.is_visible("No tests yet")
    tab.click("List a test")
    tab.type("Start from a common test", "SEM fractography")
    tab.type("Length required (mm)", "12.5")
    tab.click("Destroys: surface marks")
    tab.click("List this test")
    expect tab.texts(css(".kind-chip")) == ["12.5 mm", "fracture face", "deposits", "surface marks"]
    expect not lab.open_as(lab.cy).is_visible("List a test")
  })
}

test "a mistake in a test is explained, and what was typed stays" {
  play(() => {
    lab = empty_lab()
    tab = lab.open_as(lab.ann)
    tab.click("List a test")
    tab.type("Name", "Bend test")
    tab.type("Length required (mm)", "0")
    tab.click("List this test")
    expect tab.is_visible("Enter a length from 0.01 to 100,000 mm.")
    tab.type("Length required (mm)", "101")
    tab.click("List this test")
    expect tab.is_visible("Tick at least one kind of evidence.")
    tab.click("Needs: strength")
    tab.click("List this test")
    expect tab.has_text(css("dialog"), "No piece is both long enough")
    expect tab.value("Name") == "Bend test" and lab.bench().tests.is_empty()
  })
}

test "a test is listed once, whatever the network does" {
  play(() => {
    lab = empty_lab()
    tab = lab.open_as(lab.ann)
    tab.click("List a test")
    tab.type("Start from a common test", "Metallography")
    tab.set_network(each(:lost_request(1), :lost_reply(1), :repeat(5s)))
    tab.click("List this test")
    test_tabs.wait(45s)
    expect lab.bench().tests.size == 1 and names_in(tab, "safe") == ["Metallography"]
  })
}
