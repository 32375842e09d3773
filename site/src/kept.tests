// What the page once saved and shared still opens. The files in kept/ were copied from it letter
// for letter, so they mustn't be made afresh.
import test_tabs { open_blank_tab }
import ./helpers { rows_shown }

with test_tabs

// This is a link to a bird whose Crown is at 20×.
const link: Str = embed "kept/link.txt"

// These were saved after Tape as it is was pressed, the link was opened and Back was given the pin.
const work: Str = embed "kept/work.txt"
const aside: Str = embed "kept/aside.txt"

test "saved work, the work that it set aside and a link all open as they did" {
  set_time_limit(120s)
  tab = open_blank_tab()
  tab.store(:local, "crane.figure", "bird")
  tab.store(:local, "crane.corners.bird", "0 16")
  tab.store(:local, "crane.work.bird", work.trim())
  tab.store(:local, "crane.aside.bird", aside.trim())
  tab.visit("/")
  expect rows_shown(tab) == ["Crown: 20×"] and tab.value("Hold") == "Back"
  tab.visit(link.trim())
  expect rows_shown(tab) == ["Crown: 20×"] and tab.value("Hold") == "Belly"
  tab.click("Undo")
  expect rows_shown(tab) == ["Left wing hinge: taped at 148°"]
}
