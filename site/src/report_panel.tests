import test_tabs { becomes_true, css }
import server/scenarios
import ../../src/lab { busy_lab }
import ../../src/main { play }

with scenarios, test_tabs

test "the lab closes a finished case, and the client lands on its report" {
  play(() => {
    lab = busy_lab()
    lab.cut(0, 30, [:shape, :stress, :surface, :strength])
    analyst = lab.open_as(lab.ann)
    expect not analyst.is_visible("Close the case")
    lab.run(1, 1, "Beach marks")
    lab.give_up(lab.cy, 0)
    expect becomes_true(15s, () => analyst.is_visible("Close the case"))
    analyst.click("Close the case")
    analyst.type("Conclusion: why did the shaft break?", "Fatigue from the keyway")
    analyst.click("Close with this conclusion")
    expect analyst.is_visible("Closed") and not analyst.is_visible("Cut a piece")

    client = lab.open_as(lab.cy)
    expect client.is_visible("Final report") and not client.is_visible("Reopen")
    expect client.texts(css(".conclusion p")) == ["Fatigue from the keyway"]
    expect client.texts(css(".outcome"))
      == ["Deposits: given up by cy.", "SEM, on piece B (0 to 30 mm)."]
    expect client.texts(css("td")) == [
      "B",
      "30 mm",
      "fracture face, microstructure and chemistry",
      "C",
      "68 mm",
      "deposits, microstructure and chemistry",
    ]

    analyst.click("Reopen")
    expect analyst.is_visible("Cut a piece")
  })
}
