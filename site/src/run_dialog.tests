import test_tabs { css }
import server/scenarios
import ../../share/bench { NewTest }
import ../../src/lab { busy_lab }
import ../../src/main { play }
import ./page_helpers { names_in }
import ./sample_labs { lab_with, metallography }

with scenarios, test_tabs

test "a test is recorded on the chosen piece, and not on the last one with deposits" {
  play(() => {
    lab = busy_lab()
    wash = NewTest { name: "Wash", length: 5, needs: [:surface], destroys: [:deposits, :fracture] }
    lab.list(wash)
    lab.cut(0, 30)
    tab = lab.open_as(lab.ann)
    tab.click("Run Wash")
    expect tab.texts(css(".choices small"))
      == ["It loses its fracture face and deposits.", "It loses its deposits."]
    expect tab.is_checked("On piece C")

    tab.click("On piece B")
    expect tab.is_visible("That would leave no suitable piece for “SEM”.")
    expect tab.is_disabled("Record the test")

    tab.click("On piece C")
    tab.type("Finding, if you have it yet", "No cracks")
    tab.click("Record the test")
    expect lab.bench().tests[2].status == :done(2)
    expect lab.file().log.last()?.note == "No cracks"
    expect names_in(tab, "held") == ["SEM"] and not tab.is_visible("Run SEM")
  })
}

test "a test starts on the shortest safe piece, and a cut on the selected or longest one" {
  play(() => {
    lab = busy_lab()
    lab.cut(0, 30)
    tab = lab.open_as(lab.ann)
    tab.click("Run Deposits")
    expect tab.is_checked("On piece B")
    tab.click("Cancel")

    tab.click("Cut a piece")
    expect tab.texts(css(".preview .length")) == ["34 mm", "32 mm"]
    tab.click("Cancel")
    tab.click("Piece B")
    tab.click("Cut a piece")
    expect tab.texts(css(".preview .length")) == ["15 mm", "13 mm"]
  })
}

test "a test's form opens on the spare metal, and the face's piece can still be chosen" {
  play(() => {
    lab = lab_with([metallography], length: 300, cut_at: 25)
    tab = lab.open_as(lab.ann)
    tab.click("Run Metallography")
    expect tab.is_checked("On piece C")
    tab.click("On piece B")
    tab.click("Record the test")
    expect lab.bench().tests[0].status == :done(1)
  })
}
