import test_tabs { css }
import server/scenarios
import ../../src/lab { busy_lab, empty_lab, Lab }
import ../../src/main { play }

with scenarios, test_tabs

// A (100) is cut into B (20) and C (78) by a saw that frees stress. Then B is cleaned, and cut into
// D (7.5) and E (10.5).
fn lab_with_family() -> Lab {
  lab = busy_lab()
  lab.cut(0, 20, [:stress])
  lab.run(1, 1)
  lab.cut(1, 7.5)
  lab
}

test "the shaft is drawn in its own order, and adds up" {
  play(() => {
    lab = lab_with_family()
    tab = lab.open_as(lab.cy)
    expect tab.texts(css(".shaft b")) == ["D", "E", "C"]
    expect tab.texts(css(".shaft .length")) == ["7.5 mm", "10.5 mm", "78 mm"]
    expect tab.is_visible("96 mm in 3 pieces + 4 mm saw waste = 100 mm")
    widths = tab.bounding_boxes(css(".shaft .metal")).map(box => box.width)
    expect (widths[2] / widths[1] - 78.0 / 10.5).abs() < 0.1
    expect tab.name_of(css(".piece:nth-child(2) .lamps"))
      == "Has lost fracture face, deposits and residual stress"
  })
}

test "the client sees each piece under its parent, with its bar in the right place" {
  play(() => {
    lab = lab_with_family()
    tab = lab.open_as(lab.cy, query: "show=family")
    expect tab.texts(css(".relative b")) == ["A", "B", "D", "E", "C"]
    expect tab.texts(css("[aria-level='3'] .size")) == ["7.5 mm", "10.5 mm"]
    expect tab.texts(css(".cut-up .fate")) == ["cut, losing 2 mm", "SEM, then cut, losing 2 mm"]

    (track, bar) =
      (tab.bounding_boxes(css(".track"))[4], tab.bounding_boxes(css(".track .metal"))[4])
    expect (bar.x - track.x - 0.22 * track.width).abs() < 1.0
    expect (bar.width - 0.78 * track.width).abs() < 1.0
  })
}

test "a piece's story says where it lay, why each kind is lost, and who depends on it" {
  play(() => {
    lab = lab_with_family()
    tab = lab.open_as(lab.cy, query: "show=family&piece=99")
    expect tab.is_visible("100 mm = 20 mm (B) + 2 mm waste + 78 mm (C)")

    tab.click(css(".relative b", text: "B"))
    expect tab.is_visible("Used for SEM.")

    tab.click("Piece E")
    expect tab.is_visible("Cut from piece B. It lay 9.5 to 20 mm from the broken end.")
    expect tab.texts(css(".holdings small")) == [
      "Stayed with piece D",
      "Destroyed by “SEM” on piece B",
      "Destroyed by the cut through piece A",
    ]
    expect tab.count(css(".served li")) == 0

    tab.click(css(".relative b", text: "C"))
    expect tab.texts(css(".served span")) == ["Deposits", "Last piece"]
  })
}

test "a piece isn't called the last while another suits the test" {
  play(() => {
    lab = busy_lab()
    lab.cut(0, 30)
    tab = lab.open_as(lab.cy, query: "show=family&piece=1")
    expect tab.texts(css(".served span")) == ["Deposits", "SEM", "Last piece"]
  })
}

test "a new cut appears in a tree that's already on the screen" {
  play(() => {
    lab = busy_lab()
    tab = lab.open_as(lab.cy, query: "show=family")
    expect tab.is_visible("100 mm, uncut")
    lab.cut(0, 50)
    expect test_tabs.becomes_true(15s, () => tab.texts(css(".relative b")) == ["A", "B", "C"])
  })
}

// Each specimen is cut from what the last one left, so the tree gets one level deeper.
test "at any depth and width, each row is whole and on one scale, and can be scrolled to" {
  set_time_limit(2m)
  play(() => {
    (lab, cuts) = (empty_lab(length: 1_000), each(3, 12, 30))
    for i in 0..cuts { lab.cut(Size(2 * i), 20.25) }
    tab = lab.open_as(lab.cy, query: "show=family")
    for width in [390, 720, 1_030, 1_280] {
      tab.resize(width, 3_000)
      expect not tab.overflows_horizontally(css("html, .relative"))

      tab.scroll_by(css(".family"), 2_000.0, 0.0)
      (card, tracks) = (tab.bounding_box(css(".family")), tab.bounding_boxes(css(".track")))
      expect tracks.size == 2 * cuts + 1 and tracks.all(it => (it.x - tracks[0].x).abs() < 1.0)
      rows = tab.bounding_boxes(css(".relative"))
      expect rows.all(it => it.x + it.width <= card.x + card.width)
      expect rows[rows.size - 1].x >= card.x  // The deepest row is then all in view.
    }
  })
}
