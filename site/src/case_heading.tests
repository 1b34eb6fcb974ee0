import test_tabs { css }
import server/scenarios
import ../../share/samples { keyway }
import ../../src/lab { empty_lab, marked_lab }
import ../../src/main { play }
import ./page_helpers { ask_to_delete }

with scenarios, test_tabs

test "a long name can be read in the menu of places, on a phone too" {
  play(() => {
    lab = marked_lab()
    lab.correct(1, Place { ..keyway, name: "Keyway".repeat(20) })
    tab = lab.open_as(lab.ann)
    tab.resize(390, 800)
    tab.click("Correct a place")
    expect not tab.overflows_horizontally(css("html, .places-menu, [role=menuitem]"))
    (menu, items) =
      (tab.bounding_box(css(".places-menu")), tab.bounding_boxes(css("[role=menuitem]")))
    expect menu.x + menu.width <= 390.0 and items[1].height > 2.0 * items[0].height
  })
}

test "a new case is deleted once that's confirmed" {
  play(() => {
    lab = empty_lab()
    tab = lab.open_as(lab.ann)
    ask_to_delete(tab)
    tab.click("Delete")
    expect tab.address() == "/" and tab.is_visible("No cases yet")
  })
}
