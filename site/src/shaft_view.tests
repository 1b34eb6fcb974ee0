// Places on the drawings.
import test_tabs { css, BoundingBox, BrowserTab }
import server/scenarios
import ../../src/lab { marked_lab, Lab }
import ../../src/main { play }
import ./page_helpers { labels_on }

with scenarios, test_tabs

test "a place is drawn under just the pieces that have some of it, or else named as gone" {
  play(() => {
    lab = marked_lab()
    lab.cut(0, 155)
    lab.cut(1, 30)
    lab.mark(Place { name: "Groove", from: 155, to: 157 })
    tab = lab.open_as(lab.cy)
    expect labels_on(tab, ".bench", 1) == ["Near the break", "0 to 30 mm"]
    expect labels_on(tab, ".bench", 2) == ["Keyway", "140 to 155 mm"]
    expect labels_on(tab, ".bench", 3) == ["Keyway", "157 to 180 mm"]
    expect tab.attribute("Piece C", "aria-description") == "Has metal from “Keyway”"
    expect tab.is_visible("The saw has taken all of “Groove” (155 to 157 mm).")
  })
}

test "each place's bar is to scale, and its name stays under its piece, on a phone too" {
  play(() => {
    lab = marked_lab()
    lab.mark(Place { name: "Thread".repeat(20), from: 390, to: 400 })
    lab.cut(0, 98)
    tab = lab.open_as(lab.cy)
    for width in [390, 1_280] {
      tab.resize(width, 800)
      expect not tab.overflows_horizontally(css("html, .shaft, .piece"))

      metal = tab.bounding_boxes(css(".shaft .metal"))[1]
      keyway = tab.bounding_boxes(css(".place-bar"))[1]
      expect (keyway.x - metal.x - metal.width * 40.0 / 300.0).abs() < 1.0
      expect (keyway.width - metal.width * 40.0 / 300.0).abs() < 1.0
      for label in tab.bounding_boxes(css(".place-label"))[1..] {
        expect metal.x - 1.0 <= label.x and label.x + label.width <= metal.x + metal.width + 1.0
      }
    }
  })
}

fn lab_with_eight_places() -> Lab {
  lab = marked_lab()
  for place in [
    Place { name: "Seal", from: 60, to: 80 },
    Place { name: "Bearing seat", from: 100, to: 125 },
    Place { name: "Shoulder", from: 215, to: 225 },
    Place { name: "Oil hole", from: 260, to: 266 },
    Place { name: "Coupling", from: 310, to: 350 },
    Place { name: "Thread", from: 390, to: 400 },
  ] {
    lab.mark(place)
  }

  lab
}

// Whether there's room to see between two boxes.
fn are_apart(a: BoundingBox, b: BoundingBox) -> Bool {
  max(a.x - b.x - b.width, b.x - a.x - a.width) >= 4.0
    or max(a.y - b.y - b.height, b.y - a.y - a.height) >= 4.0
}

// Checks that no place's bar or label meets another's or is cut off, and counts their rows.
fn rows_of_places(tab: BrowserTab, drawing: Str) -> Int {
  expect not tab.overflows_horizontally(css("html, {drawing} :is(.piece, .place-label)"))
  bars = tab.bounding_boxes(css("{drawing} .place-bar"))
  labels = tab.bounding_boxes(css("{drawing} .place-label"))
  for i, bar in bars {
    for j in 0..i {
      for own in [bar, labels[i]] { expect are_apart(own, bars[j]) and are_apart(own, labels[j]) }
    }
  }

  Set.of(bars.map(bar => bar.y.to_fixed(0))).size
}

test "eight places that lie apart share rows, with each name on one line, on a phone too" {
  play(() => {
    lab = lab_with_eight_places()
    tab = lab.open_as(lab.cy)
    for (width, most_rows) in [(1_280, 2), (390, 4)] {
      tab.resize(width, 800)
      expect rows_of_places(tab, ".bench") <= most_rows
      names = tab.bounding_boxes(css(".place-name"))
      expect names.size == 8 and names.all(name => 13.0 <= name.height < 20.0)
    }
  })
}

test "places that touch, overlap or have long or wide names don't run into each other" {
  set_time_limit(2m)
  play(() => {
    lab = lab_with_eight_places()
    for place in [
      Place { name: "Whole shaft", from: 0, to: 400 },
      Place { name: "Next to the keyway", from: 180, to: 215 },
      Place { name: "W".repeat(12), from: 240, to: 240.01 },
      Place { name: "The end of the thread ".repeat(5), from: 399.99, to: 400 },
    ] {
      lab.mark(place)
    }

    if each(false, true) { lab.cut(0, 65) }
    tab = lab.open_as(lab.ann)
    tab.click("Cut a piece")
    for width in [320, 390, 600, 800, 1_000, 1_280] {
      tab.resize(width, 800)
      for drawing in [".bench", ".preview"] { expect rows_of_places(tab, drawing) > 1 }
    }
  })
}
