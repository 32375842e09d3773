import test_tabs { css, wait }
import ./helpers { fold_of, open_figure, rows_shown }

with test_tabs

test "the list gives just the parts that apply to each changed crease, alphabetically" {
  tab = open_figure(:bird)
  expect tab.is_visible("No crease has been changed.") and rows_shown(tab) == []
  tab.click("Tape as it is")
  tab.type("Crease", "Right wing hinge")
  tab.type("Stiffness", "2")
  tab.type("Crease", "Crown")
  tab.type("Stiffness", "10")
  tab.type("Resting angle", "120")
  wait(1s)
  tab.click("Tape as it is")
  expect fold_of(tab) == "Valley, taped at 121°"
    and not tab.is_visible("No crease has been changed.")
  expect rows_shown(tab) == [
    "Crown: 10×, pressed to 120°, taped at 121°",
    "Left wing hinge: taped at 148°",
    "Right wing hinge: 2×",
  ]

  tab.press_in("Right wing hinge: 2×", "enter")
  expect tab.value("Crease") == "Right wing hinge"
  expect tab.texts(css(".changes [aria-current]")) == ["Right wing hinge: 2×"]
}

test "a squeeze is listed until its tape is on, and each figure has its own list" {
  tab = open_figure(:beak)
  tab.click("Tape shut")
  expect rows_shown(tab) == ["Forehead: being squeezed shut…"]
  wait(2s)
  expect rows_shown(tab) == ["Forehead: taped at 175°"]
  tab.click("Flapping bird")
  expect rows_shown(tab) == []
}

test "a long list scrolls by itself, and the stage keeps its size" {
  set_time_limit(120s)
  tab = open_figure(:beak)
  for crease in ["Throat", "Notch", "Hook", "Left brow", "Right brow", "Upper ridge"] {
    tab.type("Crease", crease)
    tab.type("Stiffness", "5")
  }

  tab.click("Upper ridge: 5×")
  (stage, last) = (tab.bounding_box(helpers.model()), tab.bounding_box(css(".working")))
  expect (stage.width, stage.height) == (808.8125, 679.625) and last.y + last.height <= 800.0
  expect tab.bounding_box(css("html")).height == 800.0 and tab.bounding_box(css("h1")).y > 0.0
}
