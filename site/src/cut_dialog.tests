import test_tabs { css, wait }
import server/scenarios
import ../../share/places { Place }
import ../../src/lab { busy_lab, marked_lab }
import ../../src/main { play }
import ./page_helpers { at_keyway, labels_on, list_by_form }

with scenarios, test_tabs

test "a cut is drawn and judged as it's typed, and recorded as it was drawn" {
  play(() => {
    lab = busy_lab()
    tab = lab.open_as(lab.ann)
    tab.click("Cut a piece")
    expect tab.texts(css(".preview .length")) == ["50 mm", "48 mm"]

    tab.type("Where to cut", "15.5")
    expect tab.is_visible("That would leave no suitable piece for “SEM”.")
    expect tab.is_disabled("Record the cut")

    tab.type("Near part (mm)", "20.25")
    tab.type("Saw's waste (mm)", "0.35")
    tab.click("The saw destroys: shape")
    expect tab.texts(css(".preview .length")) == ["20.25 mm", "79.4 mm"]
    tab.click("Record the cut")
    expect tab.is_visible("99.65 mm in 2 pieces + 0.35 mm saw waste = 100 mm")
    expect lab.bench().pieces.map(it => copy it.lost) == [[], [:stress], [:fracture, :stress]]

    tab.click("Cut a piece")
    tab.type("Piece to cut", "B, 20.25 mm")
    expect tab.has_text(css(".outlook"), "Piece B is 20.25 mm long, so")
  })
}

test "a cut whose reply is lost is made once" {
  play(() => {
    lab = busy_lab()
    tab = lab.open_as(lab.ann)
    tab.click("Cut a piece")
    tab.set_network(:lost_reply(1))
    tab.click("Record the cut")
    wait(45s)
    expect lab.bench().pieces.size == 3 and tab.count(css("dialog")) == 0
  })
}

test "a cut into the keyway is refused while a test needs all of it, and only named after that" {
  play(() => {
    lab = marked_lab()
    tab = lab.open_as(lab.ann)
    list_by_form(tab, "Magnetic particle inspection", place: at_keyway, length: "40")
    tab.click("Cut a piece")
    for (near, waste, is_safe) in [
      ("138", "2", true),
      ("180", "2", true),
      ("140", "0", true),
      ("138.01", "2", false),
      ("179.99", "2", false),
      ("160", "2", false),
    ] {
      tab.type("Near part (mm)", near)
      tab.type("Saw's waste (mm)", waste)
      expect tab.is_enabled("Record the cut") == is_safe
      expect tab.texts(css(".crossed")).join("").contains("“Keyway”") != is_safe
      expect tab.has_text(css(".outlook"), "at “Keyway”") != is_safe
    }

    lab.give_up(lab.cy, 0)
    wait(15s)
    tab.click("Cancel")
    tab.click("Cut a piece")
    tab.type("Near part (mm)", "160")
    expect tab.is_visible("This cut would divide “Keyway”.")
    tab.click("Record the cut")
    expect lab.bench().pieces.map(it => it.length) == [400, 160, 238]
  })
}

test "the cut's form shows places on both parts, and names those that it would divide or shorten" {
  play(() => {
    lab = marked_lab()
    lab.mark(Place { name: "Shoulder", from: 170, to: 190 })
    lab.cut(0, 98)
    tab = lab.open_as(lab.ann)
    tab.click("Cut a piece")

    // Piece C begins at 100 mm.
    for (near, waste, told) in [
      ("38", "2", ""),
      ("38.01", "2", "shorten “Keyway”"),
      ("40", "2", "shorten “Keyway”"),
      ("40", "0", ""),
      ("40.01", "0", "divide “Keyway”"),
      ("72", "2", "divide “Keyway” and “Shoulder”"),
      ("90", "2", ""),
      ("400", "2", ""),
      ("78", "2", "divide “Shoulder”, and shorten “Keyway”"),
    ] {
      tab.type("Near part (mm)", near)
      tab.type("Saw's waste (mm)", waste)
      expect tab.texts(css(".crossed")).join("")
        == if told == "" { "" } else { "This cut would {told}." }
    }

    expect labels_on(tab, ".preview", 1) == ["Keyway", "140 to 178 mm", "Shoulder", "170 to 178 mm"]
    expect labels_on(tab, ".preview", 2) == ["Shoulder", "180 to 190 mm"]
    tab.click("Record the cut")
    expect lab.bench().pieces.size == 5
  })
}
