// Undo and Redo, on the page.
import test_tabs { BrowserTab, becomes_true, css, wait }
import ./geometry { spot }
import ./helpers {
  blames_stretch, blames_tape, caption_of, degrees_shown, drag_and_hold, fold_of, is_wing_up,
  open_figure, pull_handle, rows_shown,
}

with test_tabs

// Whether each of Undo and Redo is enabled.
fn ways_open(tab: BrowserTab) -> (Bool, Bool) { (tab.is_enabled("Undo"), tab.is_enabled("Redo")) }

test "a tape comes back at once, at the angle that it had" {
  set_time_limit(120s)
  tab = open_figure(:bird)
  expect ways_open(tab) == (false, false)
  tab.click("Tape shut")
  wait(3s)
  expect fold_of(tab) == "Valley, taped at 174°"
  tab.click("Remove tape")
  wait(3s)
  expect fold_of(tab) == "Valley, folded to 148°" and ways_open(tab) == (true, false)
  tab.click("Undo")
  expect fold_of(tab) == "Valley, taped at 174°" and ways_open(tab) == (true, true)
  tab.click("Undo")
  expect rows_shown(tab) == [] and ways_open(tab) == (false, true)
  wait(3s)
  expect fold_of(tab) == "Valley, folded to 148°"
  tab.click("Redo")
  expect fold_of(tab) == "Valley, taped at 174°"
}

test "a corner stays pulled through Undo and Redo" {
  set_time_limit(120s)
  tab = open_figure(:bird)
  tab.click("Stay pulled")
  tab.click("Tape as it is")
  pull_handle(tab, :bird, spot(150.0, 0.0))
  tab.pointer_up()
  expect caption_of(tab) == blames_tape
  tab.press("ctrl+z")
  wait(3s)
  expect tab.has_text(css("#tips"), "stays pulled") and caption_of(tab) == blames_stretch
  expect 60 <= degrees_shown(tab) <= 66
  tab.press("ctrl+shift+z")
  expect fold_of(tab) == "Valley, taped at 148°"
  wait(3s)
  expect tab.has_text(css("#tips"), "stays pulled") and caption_of(tab) == blames_tape
  resting = tab.screen()
  wait(1s)
  expect tab.screen() == resting
}

test "a squeeze that's undone never ends in a tape, and runs again when it's redone" {
  set_time_limit(120s)
  tab = open_figure(:bird)
  tab.click("Tape shut")
  wait(250ms)
  tab.click("Undo")
  wait(3s)
  expect fold_of(tab) == "Valley, folded to 148°" and tab.is_visible("No crease has been changed.")
  tab.click("Redo")
  expect fold_of(tab) == "Valley, being squeezed shut…"
  expect becomes_true(2s, () => fold_of(tab).starts_with("Valley, taped at"))
  expect 169 <= degrees_shown(tab) <= 179
}

test "the keys work wherever the focus is, with Ctrl or ⌘" {
  (tab, modifier) = (open_figure(:bird), each("ctrl", "meta"))

  // This button is disabled by its own press, while it has the focus.
  tab.press_in("Tape as it is", "enter")
  for target in [
    none, some("Crease"), some("Stay pulled"), some("Flapping bird"), some(css("#model")),
  ] {
    if target is some(control) { tab.focus(control) }
    tab.press("z")
    expect rows_shown(tab).size == 1
    tab.press("{modifier}+z")
    expect rows_shown(tab) == []
    tab.press("{modifier}+shift+z")
    expect rows_shown(tab) == ["Left wing hinge: taped at 148°"]
  }
}

test "Undo leaves Hold, Pull, the view and the tugging as they are" {
  set_time_limit(120s)
  tab = open_figure(:bird)
  tab.click("Tape as it is")
  tab.type("Hold", "Back")
  tab.type("Pull", "Beak")
  drag_and_hold(tab, spot(20.0, 300.0), spot(245.0, 300.0))
  tab.pointer_up()
  expect not is_wing_up(tab)
  tab.click("Undo")
  wait(500ms)
  expect (tab.value("Hold"), tab.value("Pull")) == ("Back", "Beak") and not is_wing_up(tab)

  tab.click("Tug it for me")
  tab.click("Redo")
  wait(2500ms)
  expect tab.is_visible("Stop tugging") and tab.count(css(".working li")) > 0
}

test "Reset crease and Start over are steps, but not when there's nothing to lose" {
  tab = open_figure(:beak)
  tab.type("Stiffness", "7")
  tab.click("Reset crease")
  tab.click("Undo")
  expect rows_shown(tab) == ["Forehead: 7×"] and tab.value("Stiffness") == "7"
  tab.click("Start over")
  expect ways_open(tab) == (true, false)
  tab.click("Undo")
  tab.click("Undo")
  tab.click("Start over")
  expect ways_open(tab) == (false, true)

  tab.click("Flapping bird")
  expect ways_open(tab) == (false, false)
  tab.click("Chomping beak")
  tab.click("Redo")
  expect rows_shown(tab) == ["Forehead: 7×"]
}
