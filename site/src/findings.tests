import test_tabs { css }
import server/scenarios
import ../../src/lab { busy_lab, png }
import ../../src/main { play }

with scenarios, test_tabs

test "a finding and its photo are shown to the client under the right test" {
  play(() => {
    lab = busy_lab()
    lab.run(0, 0)
    lab.run(1, 0)
    analyst = lab.open_as(lab.ann)
    analyst.click("Add a finding to SEM")
    analyst.type("Finding", "Beach marks start at the keyway")
    analyst.add_file("face.png", "image/png", png())
    analyst.type("A photo, of up to 10 MB", "face.png")
    analyst.click("Add this finding")

    client = lab.open_as(lab.cy)
    expect client.texts(css(".finding p")) == ["Beach marks start at the keyway"]
    expect client.attribute(css(".test:nth-child(2) img"), "src") == "/photos/{lab.id}/5"
    expect not client.is_visible("Add a finding to SEM")
  })
}
