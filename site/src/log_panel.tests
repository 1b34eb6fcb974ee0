import test_tabs { css, BrowserTab }
import server/scenarios { kill, start }
import ../../share/bench { NewTest }
import ../../share/pieces { Saw }
import ../../share/samples { moved_keyway }
import ../../src/lab { busy_lab, empty_lab, marked_lab }
import ../../src/main { play }
import ../../src/old_stores { play_saved_case, store_before_corrections }
import ../../src/state { Details }

with scenarios, test_tabs

test "the log tells the whole story, newest first" {
  play(() => {
    lab = busy_lab()
    lab.cut(0, 30)
    lab.run(1, 1)
    lab.ask(0, "Is it still needed?")
    lab.give_up(lab.cy, 0)
    tab = lab.open_as(lab.cy)
    tab.click("Log")
    expect tab.texts(css(".log b")) == [
      "Gave up “Deposits”",
      "Asked the client to give up “Deposits”",
      "Ran “SEM” on piece B",
      "Cut piece A into B (30 mm) and C (68 mm), with 2 mm of waste",
      "Listed “SEM”",
      "Listed “Deposits”",
      "Took in a shaft of 100 mm",
    ]
    expect tab.texts(css(".log small"))[0].starts_with("cy · Mar 1, 2027")
    expect tab.texts(css(".log p")) == ["Is it still needed?"]
  })
}

test "the client sees that the saw was overridden, whatever the usual one becomes" {
  play(() => {
    lab = empty_lab(length: 300)
    lab.list(NewTest { name: "Runout check", length: 200, needs: [:shape] })
    analyst = lab.open_as(lab.ann)
    analyst.click("Cut a piece")
    analyst.type("Near part (mm)", "50")
    expect analyst.is_disabled("Record the cut")
    analyst.click("The saw destroys: shape")
    analyst.click("Record the cut")

    client = lab.open_as(lab.cy, query: "show=log")
    told: List<Text> = [
      "The saw destroyed residual stress.",
      "The usual saw would also have destroyed shape.",
    ]
    expect client.texts(css(".saw")) == told

    var details = copy lab.file().details
    details.saw.destroys = []
    lab.set_details(details)
    client.reload()
    expect client.count(css(".log li")) == 4 and client.texts(css(".saw")) == told
  })
}

test "every cut's line says what its saw destroyed, and the usual saw only comes up if it's worse" {
  play(() => {
    lab = empty_lab()
    lab.cut(0, 10)
    lab.cut(2, 10, [:stress, :shape])
    lab.cut(4, 10, [:deposits, :shape, :stress])
    expect lab.open_as(lab.cy, query: "show=log").texts(css(".saw")) == [
      "The saw destroyed deposits, shape and residual stress.",
      "The saw destroyed shape and residual stress.",
      "The saw destroyed nothing.",
      "The usual saw would have destroyed shape and residual stress.",
    ]
  })
}

test "an edit's line has just the details that changed, and outlasts another edit and a restart" {
  play(() => {
    lab = empty_lab()
    lab.set_details(Details { ..lab.file().details, background: "Broke at start-up" })
    analyst = lab.open_as(lab.ann)
    analyst.click("More")
    analyst.click("Edit the details and the saw")
    analyst.type("What happened", "Broke after an overload")
    analyst.type("The usual saw's waste (mm)", "0.5")
    analyst.click("Save")

    client = lab.open_as(lab.cy, query: "show=log")
    told: List<Text> = [
      "What happened",
      "Broke at start-up",
      "Broke after an overload",
      "The usual saw's waste",
      "2 mm",
      "0.5 mm",
    ]
    expect client.count(css(".log li")) == 3 and changes_in(client, 1) == told
    expect changes_in(client, 2) == ["What happened", "(blank)", "Broke at start-up"]

    lab.set_details(Details {
      title: "Axle",
      background: "Broke after an overload",
      saw: Saw { waste: 0.5 },
    })

    kill()
    start([])
    client.reload()
    expect changes_in(client, 2) == told
    expect changes_in(client, 1) == [
      "Title",
      "Pump shaft for cy",
      "Axle",
      "What the usual saw destroys",
      "shape and residual stress",
      "nothing",
    ]
  })
}

test "a correction's line names the place, and has just what changed" {
  play(() => {
    lab = marked_lab()
    lab.correct(1, moved_keyway)
    lab.correct(1, moved_keyway)
    lab.correct(1, Place { ..moved_keyway, name: "Key way" })
    lab.correct(1, Place { name: "Drive keyway", from: 145, to: 185.5 })
    tab = lab.open_as(lab.cy, query: "show=log")
    expect tab.count(css(".log li")) == 6
    expect tab.texts(css(".log b"))[..3]
      == ["Corrected “Key way”", "Corrected “Keyway”", "Corrected “Keyway”"]
    expect changes_in(tab, 1) == ["Name", "Key way", "Drive keyway", "To", "185 mm", "185.5 mm"]
    expect changes_in(tab, 2) == ["Name", "Keyway", "Key way"]
    expect changes_in(tab, 3) == ["From", "140 mm", "145 mm", "To", "180 mm", "185 mm"]
  })
}

// The label, the old value and the new value of each detail in a line. The newest line is 1.
fn changes_in(tab: BrowserTab, line: Int) -> List<Text> {
  tab.texts(css(".log li:nth-child({line}) .change span, .log li:nth-child({line}) .change dd"))
}

test "every line keeps the name and the ends of its own time, even as two places swap names" {
  play_saved_case(store_before_corrections, lab => {
    tab = lab.open_as(lab.cy, query: "show=log")
    earlier = tab.texts(css(".log b"))
    lab.correct(1, Place { name: "Slot", from: 145, to: 185 })
    lab.list(NewTest { name: "Etch", length: 10, needs: [:structure], place: 1 })
    lab.correct(0, Place { name: "Keyway", from: 0, to: 35 })
    lab.correct(1, Place { name: "Near the break", from: 150, to: 190 })
    lab.run(0, 0)

    kill()
    start([])
    tab.reload()
    later: List<Text> = [
      "Ran “Cracks” at “Near the break” on piece A",
      "Corrected “Slot”",
      "Corrected “Near the break”",
      "Listed “Etch” at “Slot”",
      "Corrected “Keyway”",
    ]
    expect tab.texts(css(".log b")) == later + earlier
  })
}
