import test_tabs { css }
import server/scenarios
import ../../share/bench { NewTest }
import ../../share/evidence { Evidence }
import ../../src/lab { busy_lab, empty_lab, marked_lab }
import ../../src/main { play }
import ./page_helpers { at_break, list_by_form, names_in }

with scenarios, test_tabs

test "each test is shown as safe or on hold, with the reason" {
  play(() => {
    lab = busy_lab()
    tab = lab.open_as(lab.ann)
    expect names_in(tab, "safe") == ["Deposits"] and names_in(tab, "held") == ["SEM"]
    expect tab.texts(css(".verdict")) == [
      "Safe on piece A.",
      "It would destroy the deposits of piece A, the last piece for “Deposits”.",
    ]
    expect tab.texts(css(".is-held .kind-chip")) == ["20 mm", "fracture face", "deposits"]

    lab.cut(0, 30)
    tab.reload()
    expect tab.texts(css(".is-safe .verdict")) == ["Safe on piece B or C.", "Safe on piece B."]

    lab.run(1, 1)
    lab.give_up(lab.cy, 0)
    tab.reload()
    expect names_in(tab, "done") == ["SEM"] and names_in(tab, "given_up") == ["Deposits"]
    expect tab.texts(css(".verdict")) == ["Run on piece B.", "cy gave this up."]
  })
}

test "a test that holds up many others says how many, and each heading counts its own" {
  play(() => {
    lab = empty_lab()
    for kind in Evidence.all[..4] {
      lab.list(NewTest { name: Text(kind.label), length: 5, needs: [kind] })
    }

    lab.list(NewTest { name: "Melt", length: 5, needs: [:chemistry], destroys: Evidence.all })
    tab = lab.open_as(lab.ann)
    expect tab.texts(css(".standing h2 span")) == ["4", "1"]
    expect tab.is_visible(
      "It would destroy the evidence of piece A, the last piece for 4 other tests."
    )
  })
}

test "each test shows its own finding, or the client's reason, and not the lab's request" {
  play(() => {
    lab = busy_lab()
    lab.ask(0, "Is it still needed?")
    client = lab.open_as(lab.cy)
    client.click("Give up Deposits")
    client.type("A note for the lab, if you like", "We know the water is salty")
    client.click("Give up this test")
    lab.run(1, 0, "Beach marks")
    client.reload()
    expect client.texts(css(".is-done .finding p")) == ["Beach marks"]
    expect client.texts(css(".is-given_up .finding p")) == ["We know the water is salty"]
  })
}

test "deposits on the far piece are no spare for those at the break" {
  play(() => {
    lab = marked_lab()
    tab = lab.open_as(lab.ann)
    list_by_form(tab, "Deposit analysis (EDS)", place: at_break)
    list_by_form(tab, "SEM fractography")
    lab.cut(0, 50, [:shape, :stress])
    tab.reload()
    victim = "“Deposit analysis (EDS)” at “Near the break”"
    expect tab.texts(css(".test-place")) == ["At “Near the break” (0 to 30 mm)"]
    expect tab.texts(css(".verdict")) == [
      "Safe on piece B.",
      "It would destroy the deposits of piece B, the last piece for {victim}.",
    ]
    expect lab.run(1, 1) fails e and e.message == "That would leave no suitable piece for {victim}."
    expect lab.run(0, 2) fails e
      and e.message == "Piece C lies outside “Near the break” (0 to 30 mm)."

    tab.click("Run Deposit analysis (EDS)")
    expect tab.texts(css(".choices b")) == ["Piece B, 50 mm"]
    expect tab.is_visible("It has to have 15 mm inside “Near the break” (0 to 30 mm).")
    is_run = each(true, false)
    if is_run { tab.click("Record the test") } else { lab.give_up(lab.cy, 0) }
    lab.run(1, 1)

    client = lab.open_as(lab.cy)
    expect client.texts(css(".test-place")) == ["At “Near the break” (0 to 30 mm)"]
    client.click("Log")
    expect client.is_visible("Listed {victim}") and client.is_visible("Listed “SEM fractography”")
    expect client.is_visible("Ran {victim} on piece B") == is_run
    client.click("Report")
    expect client.texts(css(".outcome"))[0]
      .starts_with("Deposit analysis (EDS) at “Near the break” (0 to 30 mm)")
  })
}
