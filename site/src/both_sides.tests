// The Both sides switch, on the page.
import test_tabs { BrowserTab, becomes_true, css, wait }
import ./geometry { spot }
import ./helpers {
  color_at, copy_address, degrees_shown, fold_of, model, open_figure, pull_handle, rows_shown,
  sheet, sheet_pixel, size_of, usual_pull,
}

with test_tabs

const hinges = ["Left wing hinge", "Right wing hinge"]

fn open_with_both_sides() -> BrowserTab {
  tab = open_figure(:bird)
  tab.click("Both sides")
  tab
}

fn for_both_hinges(words: Str) -> List<Text> { hinges.map(name => "{name}: {words}") }

// Whether the pattern outlines the left wing's hinge, and the right's.
fn outlines_of(tab: BrowserTab) -> List<Bool> {
  wait(100ms)
  [-1.0, 1.0].map(side => {
    middle = sheet_pixel(tab, :bird, spot(0.29289 * side, 0.0))
    color_at(tab, sheet(), middle + spot(9.0 * side, 0.0)).g > 140
  })
}

fn expect_both_to_read(tab: BrowserTab, words: Str) {
  for name in hinges {
    tab.type("Crease", name)
    expect fold_of(tab) == words
  }
}

test "both hinges are outlined, stiffened, pressed and reset together" {
  set_time_limit(120s)
  tab = open_figure(:bird)
  expect not tab.is_checked("Both sides") and outlines_of(tab) == [true, false]

  // By now the figure is asleep, and only the switch can have the pattern painted again.
  wait(2s)
  tab.click("Both sides")
  expect outlines_of(tab) == [true, true]
  tab.type("Stiffness", "10")
  tab.type("Resting angle", "100")
  expect rows_shown(tab) == for_both_hinges("10×, pressed to 100°")
  wait(3s)
  expect_both_to_read(tab, "Valley, folded to 100°")
  tab.click("Reset crease")
  expect rows_shown(tab) == []
  tab.click("Both sides")
  expect outlines_of(tab) == [false, true]
}

test "the switch changes no crease, and a slider passes on only its own setting" {
  tab = open_figure(:bird)
  tab.type("Stiffness", "10")
  tab.click("Both sides")
  expect rows_shown(tab) == ["Left wing hinge: 10×"]
  tab.type("Resting angle", "100")
  expect rows_shown(tab)
    == ["Left wing hinge: 10×, pressed to 100°", "Right wing hinge: pressed to 100°"]
  tab.click("Both sides")
  tab.click("Reset crease")
  expect rows_shown(tab) == ["Right wing hinge: pressed to 100°"]

  // The controls go by the chosen crease, whatever has been done to its twin.
  tab.click("Both sides")
  expect tab.is_disabled("Reset crease") and tab.value("Resting angle") == "148"
}

test "both hinges are squeezed shut together, and freed from either side" {
  set_time_limit(120s)
  tab = open_with_both_sides()
  tab.click("Tape shut")
  expect rows_shown(tab) == for_both_hinges("being squeezed shut…")
  expect becomes_true(2s, () => rows_shown(tab).all(row => row.contains("taped at")))
  for name in hinges {
    tab.type("Crease", name)
    expect fold_of(tab).starts_with("Valley, taped at") and 166 <= degrees_shown(tab) <= 172
  }

  tab.click("Remove tape")
  expect rows_shown(tab) == []
  wait(3s)
  expect_both_to_read(tab, "Valley, folded to 148°")
}

test "each hinge is taped where it stands, and a reload keeps the tapes but not the switch" {
  set_time_limit(120s)
  tab = open_with_both_sides()
  tab.click("Stay pulled")
  pull_handle(tab, :bird, usual_pull(:bird))
  tab.pointer_up()
  wait(3s)
  tab.click("Tape as it is")
  tab.press("escape")
  rows: List<Text> = ["Left wing hinge: taped at 63°", "Right wing hinge: taped at 59°"]
  expect rows_shown(tab) == rows
  wait(1s)
  tab.reload()
  expect rows_shown(tab) == rows and not tab.is_checked("Both sides")
}

test "the switch keeps its setting, and is disabled while the crease has no twin" {
  set_time_limit(120s)
  tab = open_with_both_sides()
  tab.type("Crease", "Crown")
  expect tab.is_disabled("Both sides") and outlines_of(tab) == [false, false]
  tab.type("Stiffness", "20")
  expect rows_shown(tab) == ["Crown: 20×"]
  tab.click("Pleated sheet")
  expect tab.is_disabled("Both sides")
  tab.click("Chomping beak")
  tab.type("Crease", "Right brow")
  expect tab.is_enabled("Both sides") and tab.is_checked("Both sides")
  tab.type("Stiffness", "30")
  expect rows_shown(tab) == ["Left brow: 30×", "Right brow: 30×"]
}

test "one Undo takes back both sides, and neither it nor Start over moves the switch" {
  tab = open_figure(:bird)
  tab.press_in("Stiffness", "right")
  tab.press_in("Both sides", "space")
  for _ in 0..2 { tab.press_in("Stiffness", "right") }
  expect rows_shown(tab) == for_both_hinges("4×")
  tab.click("Undo")
  expect rows_shown(tab) == ["Left wing hinge: 2×"] and tab.is_checked("Both sides")

  // The switch is no step, and Redo brings back both sides even with it off.
  tab.click("Both sides")
  tab.click("Redo")
  expect rows_shown(tab) == for_both_hinges("4×")
  tab.click("Both sides")
  tab.click("Start over")
  expect rows_shown(tab) == [] and tab.is_checked("Both sides")
}

test "a link has both sides' work, but not the switch" {
  tab = open_with_both_sides()
  tab.type("Stiffness", "10")
  link = copy_address(tab)
  other = open_figure(:beak, browser: "other")
  other.visit(link)
  wait(100ms)
  expect rows_shown(other) == for_both_hinges("10×") and not other.is_checked("Both sides")
}

test "the switch takes no room from the stage or the pattern" {
  tab = open_with_both_sides()
  for button in ["Tape shut", "Remove tape"] {
    tab.click(button)
    expect size_of(tab, model()) == spot(808.8125, 679.625)
    expect size_of(tab, sheet()) == spot(338.21875, 302.515625)
    expect tab.bounding_box(css("html")).height == 800.0
    expect not tab.overflows_horizontally(css("html, .desk, .crease .row"))
  }
}

test "the switch is reached by Tab, and by a finger on a phone" {
  tab = open_figure(:bird)
  tab.press_in("Tape as it is", "tab")
  expect tab.is_focused("Both sides")
  tab.resize(360, 740)
  tab.tap("Both sides")
  tab.tap("Tape as it is")
  expect rows_shown(tab) == for_both_hinges("taped at 148°")
}
