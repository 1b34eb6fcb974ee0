import test_tabs { css }
import server/scenarios
import ../../src/main { play }
import ../../src/work { busy_lab, png }

with scenarios, test_tabs

test "a finding and its photo are shown to the client under the right test" {
  play(() => {
    lab = busy_lab()
    lab.run(0, 0)
    lab.run(1, 0)
    analyst = lab.ann.open_tab("/cases/{lab.id}")
    analyst.click("Add a finding to SEM")
    analyst.type("Finding", "Beach marks start at the keyway")
    analyst.add_file("face.png", "image/png", png())
    analyst.type("A photo, of up to 10 MB", "face.png")
    analyst.click("Add this finding")

    client = lab.cy.open_tab("/cases/{lab.id}")
    expect client.texts(css(".finding p")) == ["Beach marks start at the keyway"]
    expect client.attribute(css(".test:nth-child(2) img"), "src") == "/photos/{lab.id}/5"
    expect not client.is_visible("Add a finding to SEM")
  })
}

test "the log tells the whole story, newest first" {
  play(() => {
    lab = busy_lab()
    lab.cut(0, 30)
    lab.run(1, 1)
    lab.ask(0, "Is it still needed?")
    lab.give_up(lab.cy, 0)
    tab = lab.cy.open_tab("/cases/{lab.id}")
    tab.click("Log")
    expect tab.texts(css(".log b")) == [
      "Gave up “Deposits”",
      "Asked the client to give up “Deposits”",
      "Ran “SEM” on piece B",
      "Cut piece A into B (30 mm) and C (68 mm), with 2 mm of waste",
      "Listed “SEM”",
      "Listed “Deposits”",
      "Took in a shaft of 100 mm",
    ]
    expect tab.texts(css(".log small"))[0].starts_with("cy · Mar 1, 2027")
    expect tab.texts(css(".log p")) == ["Is it still needed?"]
  })
}
