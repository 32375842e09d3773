// The work that a link replaces, on the page.
import test_tabs { BrowserTab, becomes_true, css, open_blank_tab }
import ./helpers {
  copy_address, corners_of, link_to, link_with, most_work, open_figure, pull_handle, replaced,
  rows_shown, usual_pull,
}
import ./motion/treatment { Treatment }

with test_tabs

const tape = "Left wing hinge: taped at 148°"

fn open_taped() -> BrowserTab {
  tab = open_figure(:bird)
  tab.click("Tape as it is")
  tab
}

test "a tape outlasts a link in a tab that's closed, and is set aside until Undo brings it back" {
  set_time_limit(120s)
  (first, second) = (open_taped(), open_blank_tab())
  second.visit(link_with(:bird, "Crown", 20))
  expect second.is_visible(replaced)
  second.close()
  first.reload()
  expect rows_shown(first) == ["Crown: 20×"] and first.is_enabled("Undo")
  first.click("Undo")
  expect rows_shown(first) == [tape] and first.is_disabled("Undo")
  first.reload()
  expect rows_shown(first) == [tape] and first.is_disabled("Undo")
}

test "a link in an old tab sets aside work that it wasn't showing, and so does Redo" {
  set_time_limit(120s)
  tab = open_figure(:bird)
  open_taped().close()
  tab.visit(link_with(:bird, "Crown", 20))
  expect tab.is_visible(replaced)
  tab.click("Undo")
  expect rows_shown(tab) == [tape]
  tab.click("Redo")
  tab.reload()
  expect rows_shown(tab) == ["Crown: 20×"]
  tab.click("Undo")
  expect rows_shown(tab) == [tape]
}

test "work stays set aside through a second link, and through changes to that" {
  set_time_limit(120s)
  tab = open_taped()
  tab.visit(link_with(:bird, "Crown", 20))
  tab.visit(link_with(:bird, "Tail ridge", 5))
  tab.type("Crease", "Crown")
  tab.type("Stiffness", "30")
  tab.reload()
  expect rows_shown(tab) == ["Crown: 30×", "Tail ridge: 5×"]
  tab.click("Undo")
  expect rows_shown(tab) == [tape]
}

// What Undo brings back after a reload, as its only step.
fn rows_set_aside(tab: BrowserTab) -> List<Text> {
  tab.reload()
  tab.click("Undo")
  expect tab.is_disabled("Undo")
  rows_shown(tab)
}

test "what an old tab was showing is one more Undo away" {
  set_time_limit(120s)
  tab = open_figure(:bird)
  other = open_taped()
  tab.type("Stiffness", "3")
  other.type("Crease", "Crown")
  other.type("Stiffness", "4")
  tab.visit(link_with(:bird, "Tail ridge", 5))
  tab.click("Undo")
  expect rows_shown(tab) == ["Crown: 4×", tape]
  tab.click("Undo")
  expect rows_shown(tab) == ["Left wing hinge: 3×"]
}

// To the last bit, which the rows don't show.
fn exact_work(tab: BrowserTab) -> List<Treatment> {
  (Keepsake.read(copy_address(tab)[2..]) else panic("it can't be read")).work
}

test "work that's set aside comes back exactly, and leaves Hold and Pull alone" {
  set_time_limit(120s)
  tab = open_figure(:bird)
  tab.click("Stay pulled")
  tab.type("Stiffness", "7")
  tab.type("Resting angle", "130")
  pull_handle(tab, :bird, usual_pull(:bird))
  tab.pointer_up()
  tab.click("Tape as it is")
  own = exact_work(tab)
  tab.visit(link_with(:bird, "Crown", 20))
  tab.type("Hold", "Back")
  expect rows_set_aside(tab).size == 1 and exact_work(tab) == own
  expect corners_of(tab) == ("Back", "Tail")
}

test "the most work there can be, saved with no other key, is set aside by the longest link" {
  set_time_limit(120s)
  (tab, own) = (open_blank_tab(), most_work(:pleats, 99))
  tab.store(:local, "crane.work.pleats", own.keepsake().text())
  tab.visit(link_to(most_work(:pleats, 100).keepsake()))
  expect tab.is_visible(replaced) and exact_work(tab) == most_work(:pleats, 100).rig.work()
  expect rows_set_aside(tab).size == 49 and exact_work(tab) == own.rig.work()
}

type Interlude = emptied | squeezed | slid_and_back | undone | linked_back

test "a later link leaves the place alone, unless it replaces work that a folder has made" {
  set_time_limit(300s)
  var squeezing = Bench(:bird)
  squeezing.tape_shut(squeezing.chosen)
  tab = open_taped()
  tab.visit(link_with(:bird, "Crown", 20))
  match each(Interlude.all) {
    :emptied => tab.click("Start over")
    :squeezed => {
      tab.visit(link_to(squeezing.keepsake()))
      expect becomes_true(2s, () => rows_shown(tab)[0].contains("taped at"))
    }
    :slid_and_back => for key in ["right", "left"] { tab.press_in("Stiffness", key) }
    :undone => {
      tab.type("Stiffness", "9")
      tab.click("Undo")
    }
    :linked_back => {
      tab.visit(link_with(:bird, "Crown", 30))
      tab.click("Undo")
    }
  }

  tab.reload()
  tab.visit(link_with(:bird, "Tail ridge", 5))
  expect rows_set_aside(tab) == [tape]
}

test "a link to a folder's own work takes nothing over, and that work is still their own" {
  set_time_limit(120s)
  tab = open_taped()
  tab.visit(link_with(:bird, "Crown", 20))
  tab.type("Crease", "Crown")
  tab.type("Stiffness", "30")
  tab.visit(link_with(:bird, "Crown", 30))
  expect rows_set_aside(tab) == [tape]
  tab.click("Redo")
  tab.visit(link_with(:bird, "Tail ridge", 5))
  expect rows_set_aside(tab) == ["Crown: 30×"]
}

test "each figure has its own place" {
  set_time_limit(120s)
  tab = open_taped()
  tab.click("Chomping beak")
  tab.type("Stiffness", "9")
  for link in [link_with(:bird, "Crown", 20), link_to(Bench(:beak).keepsake())] { tab.visit(link) }
  expect rows_set_aside(tab) == ["Forehead: 9×"]
  tab.click("Flapping bird")
  expect rows_set_aside(tab) == [tape]
}

test "a browser that's full for a while loses no work to a link, or to its Undo" {
  set_time_limit(120s)
  tab = open_taped()
  tab.set_storage_full(true)
  tab.visit(link_with(:bird, "Crown", 20))
  expect tab.is_visible("This browser won’t save your work.")
  tab.set_storage_full(false)
  tab.type("Stiffness", "3")
  tab.reload()
  expect rows_shown(tab) == ["Crown: 20×", "Left wing hinge: 3×"]
  tab.set_storage_full(true)
  tab.click("Undo")
  tab.set_storage_full(false)
  expect rows_set_aside(tab) == [tape]
}

test "damaged work that was set aside is no step, and the page says so until a crease is changed" {
  set_time_limit(120s)
  tab = open_taped()
  tab.store(:local, "crane.aside.bird", "junk")
  tab.reload()
  expect tab.is_visible("Your saved work couldn’t be opened.")
  expect rows_shown(tab) == [tape] and tab.is_disabled("Undo")
  tab.click("Remove tape")
  tab.reload()
  expect tab.count(css(".toast")) == 0
}
