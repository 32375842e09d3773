// Undo and Redo, on the page.
import test_tabs { BrowserTab, becomes_true, css, wait }
import ./geometry { Spot, spot }
import ./helpers {
  blames_stretch, blames_tape, caption_of, corners_of, degrees_shown, drag_and_hold, fold_of,
  is_wing_up, open_figure, pull_handle, rows_shown, usual_pull,
}

with test_tabs

// Whether each of Undo and Redo is enabled.
fn ways_open(tab: BrowserTab) -> (Bool, Bool) { (tab.is_enabled("Undo"), tab.is_enabled("Redo")) }

test "a tape comes back at once, at the angle that it had" {
  set_time_limit(120s)
  tab = open_figure(:bird)
  expect ways_open(tab) == (false, false)
  tab.click("Tape shut")
  wait(3s)
  expect fold_of(tab) == "Valley, taped at 174°"
  tab.click("Remove tape")
  wait(3s)
  expect fold_of(tab) == "Valley, folded to 148°" and ways_open(tab) == (true, false)
  tab.click("Undo")
  expect fold_of(tab) == "Valley, taped at 174°" and ways_open(tab) == (true, true)
  tab.click("Undo")
  expect rows_shown(tab) == [] and ways_open(tab) == (false, true)
  wait(3s)
  expect fold_of(tab) == "Valley, folded to 148°"
  tab.click("Redo")
  expect fold_of(tab) == "Valley, taped at 174°"
}

test "a corner stays pulled through Undo and Redo" {
  set_time_limit(120s)
  tab = open_figure(:bird)
  tab.click("Stay pulled")
  tab.click("Tape as it is")
  pull_handle(tab, :bird, usual_pull(:bird))
  tab.pointer_up()
  expect caption_of(tab) == blames_tape
  tab.press("ctrl+z")
  wait(3s)
  expect tab.has_text(css("#tips"), "stays pulled") and caption_of(tab) == blames_stretch
  expect 60 <= degrees_shown(tab) <= 66
  tab.press("ctrl+shift+z")
  expect fold_of(tab) == "Valley, taped at 148°"
  wait(3s)
  expect tab.has_text(css("#tips"), "stays pulled") and caption_of(tab) == blames_tape
  resting = tab.screen()
  wait(1s)
  expect tab.screen() == resting
}

test "a squeeze that's undone never ends in a tape, and runs again when it's redone" {
  set_time_limit(120s)
  tab = open_figure(:bird)
  tab.click("Tape shut")
  wait(250ms)
  tab.click("Undo")
  wait(3s)
  expect fold_of(tab) == "Valley, folded to 148°" and tab.is_visible("No crease has been changed.")
  tab.click("Redo")
  expect fold_of(tab) == "Valley, being squeezed shut…"
  expect becomes_true(2s, () => fold_of(tab).starts_with("Valley, taped at"))
  expect 169 <= degrees_shown(tab) <= 179
}

test "the keys work wherever the focus is, with Ctrl or ⌘" {
  (tab, modifier) = (open_figure(:bird), each("ctrl", "meta"))

  // This button is disabled by its own press, while it has the focus.
  tab.press_in("Tape as it is", "enter")
  for target in [
    none, some("Crease"), some("Stay pulled"), some("Flapping bird"), some(css("#model")),
  ] {
    if target is some(control) { tab.focus(control) }
    tab.press("z")
    expect rows_shown(tab).size == 1
    tab.press("{modifier}+z")
    expect rows_shown(tab) == []
    tab.press("{modifier}+shift+z")
    expect rows_shown(tab) == ["Left wing hinge: taped at 148°"]
  }
}

test "Undo leaves Hold, Pull, the view and the tugging as they are" {
  set_time_limit(120s)
  tab = open_figure(:bird)
  tab.click("Tape as it is")
  tab.type("Hold", "Back")
  tab.type("Pull", "Beak")
  drag_and_hold(tab, spot(20.0, 300.0), spot(245.0, 300.0))
  tab.pointer_up()
  expect not is_wing_up(tab)
  tab.click("Undo")
  wait(500ms)
  expect corners_of(tab) == ("Back", "Beak") and not is_wing_up(tab)

  tab.click("Tug it for me")
  tab.click("Redo")
  wait(2500ms)
  expect tab.is_visible("Stop tugging") and tab.count(css(".working li")) > 0
}

test "Reset crease and Start over are steps, but not when there's nothing to lose" {
  tab = open_figure(:beak)
  tab.type("Stiffness", "7")
  tab.click("Reset crease")
  tab.click("Undo")
  expect rows_shown(tab) == ["Forehead: 7×"] and tab.value("Stiffness") == "7"
  tab.click("Start over")
  expect ways_open(tab) == (true, false)
  tab.click("Undo")
  tab.click("Undo")
  tab.click("Start over")
  expect ways_open(tab) == (false, true)

  tab.click("Flapping bird")
  expect ways_open(tab) == (false, false)
  tab.click("Chomping beak")
  tab.click("Redo")
  expect rows_shown(tab) == ["Forehead: 7×"]
}

test "Start over resets Hold, Pull and the chosen crease, and its Undo brings back only the work" {
  tab = open_figure(:bird)
  fields = ["Hold", "Pull", "Crease"]
  for i, choice in ["Back", "Beak", "Crown"] { tab.type(fields[i], choice) }
  tab.type("Stiffness", "20")
  tab.click("Start over")
  expect fields.map(field => tab.value(field)) == ["Belly", "Tail", "Left wing hinge"]
  tab.click("Undo")
  expect rows_shown(tab) == ["Crown: 20×"]
  expect fields.map(field => tab.value(field)) == ["Belly", "Tail", "Left wing hinge"]
}

// Where a slider's thumb is when it's some share of the way along.
fn thumb_at(tab: BrowserTab, slider: Str, share: F64) -> Spot {
  box = tab.bounding_box(slider)
  spot(8.0 + (box.width - 16.0) * share, box.height / 2.0)
}

// Drags a slider through some values, and rests for longer than a second at each.
fn drag_slider(tab: BrowserTab, slider: Str, values: [Int]) {
  [some(low), some(high)] = ["min", "max"].map(end => tab.attribute(slider, end)?.to_int())
    else panic("a slider has two ends")
  for i, value in values {
    at = thumb_at(tab, slider, F64(value - low) / F64(high - low))
    tab.point_at(slider, at.x, at.y)
    if i == 0 { tab.pointer_down() } else { wait(1100ms) }
    expect tab.value(slider) == "{value}"
  }

  tab.pointer_up()
}

test "one drag of a slider is one step, however slow" {
  set_time_limit(120s)
  tab = open_figure(:bird)
  expect tab.is_visible("No crease has been changed.") and ways_open(tab) == (false, false)
  tab.click("Tape as it is")
  tab.type("Crease", "Crown")
  drag_slider(tab, "Stiffness", [1, 30, 55, 10])
  drag_slider(tab, "Resting angle", [162, 140, 120])
  hinge = "Left wing hinge: taped at 148°"
  expect rows_shown(tab) == ["Crown: 10×, pressed to 120°", hinge]
  tab.click("Undo")
  expect rows_shown(tab) == ["Crown: 10×", hinge]
  tab.click("Undo")
  expect rows_shown(tab) == [hinge] and tab.value("Stiffness") == "1"
  tab.click(hinge)
  expect tab.value("Crease") == "Left wing hinge" and tab.is_enabled("Redo")
  tab.click("Remove tape")
  expect tab.is_disabled("Redo")
}

test "a slider that ends where it began is no step, and leaves Redo alone" {
  set_time_limit(120s)
  (slider, start) = each(("Stiffness", 1), ("Resting angle", 148))
  tab = open_figure(:bird)
  tab.click("Tape as it is")
  tab.click("Undo")
  drag_slider(tab, slider, [start, 90, start])
  expect rows_shown(tab) == [] and ways_open(tab) == (false, true)
  for key in ["right", "left"] { tab.press_in(slider, key) }
  expect rows_shown(tab) == [] and ways_open(tab) == (false, true)
  tab.click("Redo")
  expect rows_shown(tab) == ["Left wing hinge: taped at 148°"]
}

test "a crease can still be pressed to its own angle, in a second step" {
  tab = open_figure(:bird)
  tab.type("Resting angle", "140")
  tab.type("Resting angle", "148")
  expect rows_shown(tab) == ["Left wing hinge: pressed to 148°"]
}

test "keys on a slider are one step until a pause of a second, a drag or another slider" {
  set_time_limit(120s)
  tab = open_figure(:beak)
  for pause in [900ms, 900ms, 1s, 0s, 0s] {
    tab.press_in("Stiffness", "right")
    wait(pause)
  }

  drag_slider(tab, "Stiffness", [50])

  // A key that has nowhere to go keeps the run going.
  for key in ["end", "right", "right", "left"] {
    tab.press_in("Stiffness", key)
    wait(600ms)
  }

  tab.press_in("Resting angle", "left")
  expect rows_shown(tab) == ["Forehead: 99×, pressed to 113°"]
  for times in [99, 50, 6, 4] {
    tab.press("ctrl+z")
    expect rows_shown(tab) == ["Forehead: {times}×"]
  }

  tab.press("ctrl+z")
  expect rows_shown(tab) == [] and tab.is_disabled("Undo")
}

test "on a phone, each slide of a finger is a step" {
  tab = open_figure(:beak)
  tab.resize(390, 700)
  tab.focus("Stiffness")
  for (from, to) in [(0.0, 1.0), (1.0, 0.5)] {
    (start, end) = (thumb_at(tab, "Stiffness", from), thumb_at(tab, "Stiffness", to))
    tab.finger_down("Stiffness", start.x, start.y)
    tab.finger_move("Stiffness", end.x, end.y)
    tab.finger_up()
  }

  tab.tap("Undo")
  expect rows_shown(tab) == ["Forehead: 100×"]
  tab.tap("Undo")
  expect rows_shown(tab) == [] and tab.is_disabled("Undo")
}
