// The work that a link replaces, on the page.
import test_tabs { BrowserTab, open_blank_tab }
import ./bench { Bench }
import ./helpers { open_figure, rows_shown }
import ./motion/spring { Stiffness }

with test_tabs

const replaced = "Opened a shared figure. Undo brings back your own."
const tape = "Left wing hinge: taped at 148°"

fn link_to(bench: Bench) -> Text { "/#{bench.keepsake().text()}" }

fn link_with(crease: Str, stiffness: Stiffness) -> Text {
  var bird = Bench(:bird)
  bird.stiffen(bird.rig.paper.pattern.crease_named(crease), stiffness)
  link_to(bird)
}

fn open_taped() -> BrowserTab {
  tab = open_figure(:bird)
  tab.click("Tape as it is")
  tab
}

test "a tape outlasts a link in a tab that's closed, and is set aside until Undo brings it back" {
  set_time_limit(120s)
  (first, second) = (open_taped(), open_blank_tab())
  second.visit(link_with("Crown", 20))
  expect second.is_visible(replaced)
  second.close()
  first.reload()
  expect rows_shown(first) == ["Crown: 20×"] and first.is_enabled("Undo")
  first.click("Undo")
  expect rows_shown(first) == [tape] and first.is_disabled("Undo")
  first.reload()
  expect rows_shown(first) == [tape] and first.is_disabled("Undo")
}

test "a link in an old tab sets aside work that it wasn't showing, and so does Redo" {
  set_time_limit(120s)
  tab = open_figure(:bird)
  open_taped().close()
  tab.visit(link_with("Crown", 20))
  expect tab.is_visible(replaced)
  tab.click("Undo")
  expect rows_shown(tab) == [tape]
  tab.click("Redo")
  tab.reload()
  expect rows_shown(tab) == ["Crown: 20×"]
  tab.click("Undo")
  expect rows_shown(tab) == [tape]
}

test "work stays set aside through a second link, and through changes to that" {
  set_time_limit(120s)
  tab = open_taped()
  tab.visit(link_with("Crown", 20))
  tab.visit(link_with("Tail ridge", 5))
  tab.type("Crease", "Crown")
  tab.type("Stiffness", "30")
  tab.reload()
  expect rows_shown(tab) == ["Crown: 30×", "Tail ridge: 5×"]
  tab.click("Undo")
  expect rows_shown(tab) == [tape]
}
