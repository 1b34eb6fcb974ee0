import test_tabs { css }
import server/scenarios
import ../../share/bench { NewTest }
import ../../src/lab { busy_lab, empty_lab }
import ../../src/main { play }

with scenarios, test_tabs

test "the list shows a case's stage, and counts its tests without those that were given up" {
  play(() => {
    lab = busy_lab()
    lab.list(NewTest { name: "Runout", length: 50, needs: [:shape] })
    lab.run(0, 0)
    tab = lab.ann.open_tab("/")
    expect tab.texts(css("td"))
      == ["Pump shaft for cy", "cy", "Under way", "1 of 3 done", "Mar 1, 2027"]

    lab.ask(2, "It won't fit the lathe")
    tab.reload()
    expect tab.texts(css("td .badge")) == ["Client to decide"]

    lab.give_up(lab.cy, 2)
    lab.run(1, 0, "Beach marks")
    client = lab.cy.open_tab("/")
    expect client.texts(css("td .badge")) == ["Findings to write"]

    lab.add_finding(0, "Chlorides")
    client.reload()
    expect client.texts(css("td"))
      == ["Pump shaft for cy", "Ready to close", "2 of 2 done", "Mar 1, 2027"]
  })
}

test "a case is opened with the evidence that it had already lost" {
  play(() => {
    tab = empty_lab().ann.open_tab("/cases/new")
    tab.type("Title", "Fan shaft")
    tab.type("Client", "cy (cy@example.com)")
    tab.type("Length of the shaft (mm)", "310.5")
    tab.click("deposits")
    tab.click("Open the case")
    tab.click("Piece A")
    expect tab.is_visible("310.5 mm, uncut")
    expect tab.texts(css(".holdings .lost span")) == ["Deposits"]
    expect tab.is_visible("Lost before the shaft arrived")
  })
}

test "a screen that isn't for a client says so" {
  play(() => {
    tab = empty_lab().cy.open_tab("/cases/made-up")
    expect tab.is_visible("There's no such case.")
    tab.visit("/cases/new")
    expect tab.texts(css("h1")) == ["You don't have permission to do that."]
  })
}
