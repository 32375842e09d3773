import test_tabs { BrowserTab, css, wait }
import ./geometry { spot }
import ./helpers { fold_of, open_figure, rows_shown, sheet, sheet_pixel }

with test_tabs

test "the list gives just the parts that apply to each changed crease, alphabetically" {
  tab = open_figure(:bird)
  expect tab.is_visible("No crease has been changed.") and rows_shown(tab) == []
  tab.click("Tape as it is")
  tab.type("Crease", "Right wing hinge")
  tab.type("Stiffness", "2")
  tab.type("Crease", "Crown")
  tab.type("Stiffness", "10")
  tab.type("Resting angle", "120")
  wait(1s)
  tab.click("Tape as it is")
  expect fold_of(tab) == "Valley, taped at 121°"
    and not tab.is_visible("No crease has been changed.")
  expect rows_shown(tab) == [
    "Crown: 10×, pressed to 120°, taped at 121°",
    "Left wing hinge: taped at 148°",
    "Right wing hinge: 2×",
  ]

  tab.press_in("Right wing hinge: 2×", "enter")
  expect tab.value("Crease") == "Right wing hinge"
  expect tab.texts(css(".changes [aria-current]")) == ["Right wing hinge: 2×"]
}

test "a squeeze is listed until its tape is on, and each figure has its own list" {
  tab = open_figure(:beak)
  tab.click("Tape shut")
  expect rows_shown(tab) == ["Forehead: being squeezed shut…"]
  wait(2s)
  expect rows_shown(tab) == ["Forehead: taped at 175°"]
  tab.click("Flapping bird")
  expect rows_shown(tab) == []
}

test "a long list scrolls by itself, and the stage keeps its size" {
  set_time_limit(120s)
  tab = open_figure(:beak)
  for crease in ["Throat", "Notch", "Hook", "Left brow", "Right brow", "Upper ridge"] {
    tab.type("Crease", crease)
    tab.type("Stiffness", "5")
  }

  tab.click("Upper ridge: 5×")
  (stage, last) = (tab.bounding_box(helpers.model()), tab.bounding_box(css(".working")))
  expect (stage.width, stage.height) == (808.8125, 679.625) and last.y + last.height <= 800.0
  expect tab.bounding_box(css("html")).height == 800.0 and tab.bounding_box(css("h1")).y > 0.0
}

fn list() -> Text { css(".changes ul") }

fn shows_whole(tab: BrowserTab, row: Str) -> Bool {
  (frame, box) = (tab.bounding_box(list()), tab.bounding_box(row))
  frame.y <= box.y and box.y + box.height <= frame.y + frame.height
}

const first_row = "Left beak edge: 5×"
const last_row = "Right wing hinge: 5×"

fn open_with_eight_rows() -> BrowserTab {
  tab = open_figure(:bird)
  tab.click("Both sides")
  for crease in ["Left beak edge", "Left haunch", "Left tail pleat", "Right wing hinge"] {
    tab.type("Crease", crease)
    tab.type("Stiffness", "5")
    expect shows_whole(tab, "{crease}: 5×")
  }

  tab
}

fn scroll_to_top(tab: BrowserTab) {
  tab.scroll_by(list(), 0, -500)
  wait(500ms)
  expect shows_whole(tab, first_row)
}

test "the list scrolls to the crease that's chosen or changed, and the page doesn't" {
  set_time_limit(120s)
  tab = open_with_eight_rows()
  expect rows_shown(tab).size == 8 and rows_shown(tab)[7] == last_row
  expect shows_whole(tab, last_row) and not shows_whole(tab, first_row)

  // A crease that has no row, or whose row shows already, leaves the list where it is.
  place = tab.bounding_box(last_row)
  for crease in ["Crown", "Right tail pleat"] {
    tab.type("Crease", crease)
    expect tab.bounding_box(last_row) == place
  }

  tab.type("Crease", "Left beak edge")
  expect shows_whole(tab, first_row) and not shows_whole(tab, last_row)
  expect tab.bounding_box(css("html")).y == 0.0 and tab.bounding_box(sheet()).y == 88.171875
}

test "a list that's scrolled by hand stays put until a crease is chosen or changed" {
  set_time_limit(120s)
  tab = open_with_eight_rows()
  scroll_to_top(tab)
  tab.click("Tug it for me")
  tab.click("Both sides")
  wait(1s)
  expect shows_whole(tab, first_row)

  // This is the crease that's chosen already.
  hinge = sheet_pixel(tab, :bird, spot(0.29289, 0.1))
  tab.point_at(sheet(), hinge.x, hinge.y)
  tab.pointer_down()
  tab.pointer_up()
  expect shows_whole(tab, last_row)

  scroll_to_top(tab)
  tab.type("Stiffness", "6")
  expect shows_whole(tab, "Right wing hinge: 6×")
  scroll_to_top(tab)
  tab.click("Undo")
  expect shows_whole(tab, last_row)
  for figure in ["Chomping beak", "Flapping bird"] { tab.click(figure) }
  expect shows_whole(tab, last_row)
}

test "on a phone, a list that's off the screen scrolls without moving the page" {
  set_time_limit(120s)
  tab = open_with_eight_rows()
  tab.resize(360, 500)
  tab.focus("Crease")
  tab.scroll_by(css("html"), 0, tab.bounding_box("Crease").y - 450.0)
  wait(500ms)
  place = tab.bounding_box(list())
  expect place.y > 500.0
  for crease in ["Left beak edge", "Right haunch"] {
    tab.type("Crease", crease)
    expect shows_whole(tab, "{crease}: 5×") and tab.bounding_box(list()) == place
  }
}
