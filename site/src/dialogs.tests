// Recording cuts and tests through the page.
import test_tabs { becomes_true, css, wait }
import server/scenarios
import ../../share/bench { NewTest }
import ../../share/pieces { Saw }
import ../../src/account { signed_in }
import ../../src/lab { busy_lab, empty_lab }
import ../../src/main { play }
import ./page_helpers { names_in }
import ./sample_labs { deposits, list_destructive }

with scenarios, test_tabs

test "a cut is drawn and judged as it's typed, and recorded as it was drawn" {
  play(() => {
    lab = busy_lab()
    tab = lab.open_as(lab.ann)
    tab.click("Cut a piece")
    expect tab.texts(css(".preview .length")) == ["50 mm", "48 mm"]

    tab.type("Where to cut", "15.5")
    expect tab.is_visible("That would leave no suitable piece for “SEM”.")
    expect tab.is_disabled("Record the cut")

    tab.type("Near part (mm)", "20.25")
    tab.type("Saw's waste (mm)", "0.35")
    tab.click("The saw destroys: shape")
    expect tab.texts(css(".preview .length")) == ["20.25 mm", "79.4 mm"]
    tab.click("Record the cut")
    expect tab.is_visible("99.65 mm in 2 pieces + 0.35 mm saw waste = 100 mm")
    expect lab.bench().pieces.map(it => copy it.lost) == [[], [:stress], [:fracture, :stress]]

    tab.click("Cut a piece")
    tab.type("Piece to cut", "B, 20.25 mm")
    expect tab.has_text(css(".outlook"), "Piece B is 20.25 mm long, so")
  })
}

test "a test is recorded on the chosen piece, and not on the last one with deposits" {
  play(() => {
    lab = busy_lab()
    wash = NewTest { name: "Wash", length: 5, needs: [:surface], destroys: [:deposits, :fracture] }
    lab.list(wash)
    lab.cut(0, 30)
    tab = lab.open_as(lab.ann)
    tab.click("Run Wash")
    expect tab.texts(css(".choices small"))
      == ["It loses its fracture face and deposits.", "It loses its deposits."]
    expect tab.is_checked("On piece C")

    tab.click("On piece B")
    expect tab.is_visible("That would leave no suitable piece for “SEM”.")
    expect tab.is_disabled("Record the test")

    tab.click("On piece C")
    tab.type("Finding, if you have it yet", "No cracks")
    tab.click("Record the test")
    expect lab.bench().tests[2].status == :done(2)
    expect lab.file().log.last()?.note == "No cracks"
    expect names_in(tab, "held") == ["SEM"] and not tab.is_visible("Run SEM")
  })
}

test "a test starts on the shortest safe piece, and a cut on the selected or longest one" {
  play(() => {
    lab = busy_lab()
    lab.cut(0, 30)
    tab = lab.open_as(lab.ann)
    tab.click("Run Deposits")
    expect tab.is_checked("On piece B")
    tab.click("Cancel")

    tab.click("Cut a piece")
    expect tab.texts(css(".preview .length")) == ["34 mm", "32 mm"]
    tab.click("Cancel")
    tab.click("Piece B")
    tab.click("Cut a piece")
    expect tab.texts(css(".preview .length")) == ["15 mm", "13 mm"]
  })
}

test "a cut that's safe but leads nowhere gets a warning" {
  play(() => {
    lab = empty_lab()
    for name in ["Tensile", "Impact"] { list_destructive(lab, name, 45) }
    tab = lab.open_as(lab.ann)
    tab.click("Cut a piece")
    expect tab.is_visible("Safe, and every test can still be done afterward.")
    tab.type("Near part (mm)", "30")
    expect tab.has_text(css(".alert.warning"), "no way to do “Tensile” and “Impact”")
    expect tab.is_enabled("Record the cut")
  })
}

test "a safe cut promises no more than that, when there was no full plan before it" {
  play(() => {
    lab = empty_lab()
    for name in ["Tensile", "Impact"] { list_destructive(lab, name, 60) }
    tab = lab.open_as(lab.ann)
    tab.click("Cut a piece")
    tab.type("Near part (mm)", "10")
    expect tab.texts(css(".outlook")) == ["Safe: every pending test keeps a suitable piece."]
  })
}

test "a cut whose reply is lost is made once" {
  play(() => {
    lab = busy_lab()
    tab = lab.open_as(lab.ann)
    tab.click("Cut a piece")
    tab.set_network(:lost_reply(1))
    tab.click("Record the cut")
    wait(45s)
    expect lab.bench().pieces.size == 3 and tab.count(css("dialog")) == 0
  })
}

test "of two analysts who cut the same piece, the slower one is told" {
  play(() => {
    lab = busy_lab()
    slower = lab.open_as(signed_in("admin"))
    slower.click("Cut a piece")
    slower.set_network(:late_request(2s))
    slower.click("Record the cut")
    lab.cut(0, 30)
    expect becomes_true(15s, () => slower.has_text(css("dialog"), "changed since you saw it"))
    expect lab.bench().pieces.map(it => it.length) == [100, 30, 68]
  })
}

test "a cut isn't recorded with the old saw after a colleague edits the usual one" {
  play(() => {
    lab = empty_lab(length: 400)
    lab.list(deposits)
    tab = lab.open_as(signed_in("admin"))
    tab.click("Cut a piece")
    tab.type("Near part (mm)", "100")
    lab.set_saw(Saw { waste: 5, destroys: [:deposits, :shape, :stress] })
    wait(15s)

    expect tab.value("Saw's waste (mm)") == "5.00" and tab.is_checked("The saw destroys: deposits")
    expect tab.has_text(
      css("dialog"),
      "Since you opened this form, the usual saw has been changed.",
    )
    expect tab.texts(css(".outlook"))
      == ["That would leave no suitable piece for “Deposit analysis (EDS)”."]
    expect tab.is_disabled("Record the cut") and lab.bench().pieces.size == 1
  })
}
