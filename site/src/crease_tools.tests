import test_tabs { BrowserTab, css, wait }
import ./geometry { spot }
import ./helpers {
  color_at, degrees_shown, fold_of, is_color, is_wing_up, open_figure, pull_handle, sheet,
  sheet_pixel,
}
import ./picture/marks { tape_color }

with test_tabs

fn sliders_of(tab: BrowserTab) -> List<Text> { tab.texts(css(".crease .number")) }

test "a click on the pattern chooses the crease there, and a miss changes nothing" {
  tab = open_figure(:bird)
  expect tab.value("Crease") == "Left wing hinge" and fold_of(tab) == "Valley, folded to 148°"
  for at in [sheet_pixel(tab, :bird, spot(0.65, 0.145)), spot(5.0, 5.0)] {
    tab.point_at(sheet(), at.x, at.y)
    tab.pointer_down()
    tab.pointer_up()
    expect tab.value("Crease") == "Right leading edge"
    expect fold_of(tab) == "Mountain, folded to 134°" and tab.value("Resting angle") == "134"
  }
}

test "a crease is squeezed shut before it's taped, and springs back when it's freed" {
  tab = open_figure(:beak)
  tab.click("Tape shut")
  expect fold_of(tab) == "Mountain, being squeezed shut…" and tab.is_disabled("Stiffness")
  wait(1s)
  expect degrees_shown(tab) > 170 and fold_of(tab).starts_with("Mountain, taped at")
  tab.click("Remove tape")
  wait(2s)
  expect fold_of(tab) == "Mountain, folded to 114°"
}

test "a tape holds against a pull, which goes on when the tape is removed" {
  tab = open_figure(:beak)
  tab.click("Tape as it is")
  pull_handle(tab, :beak, spot(60.0, 280.0))
  expect fold_of(tab) == "Mountain, taped at 114°"

  // The throat isn't taped, but it can only open if the forehead does.
  tab.type("Crease", "Throat")
  expect 113 <= degrees_shown(tab) <= 115
  tab.type("Crease", "Forehead")
  tab.press_in("Remove tape", "enter")
  wait(1s)
  expect degrees_shown(tab) < 70 and tab.count(css(".working li.opening")) == 3
}

test "a tape shows on the pattern, and is still there after a look at another figure" {
  tab = open_figure(:bird)
  beside_hinge = sheet_pixel(tab, :bird, spot(-0.31, 0.0))
  tab.click("Tape as it is")
  tab.click("Chomping beak")
  expect fold_of(tab) == "Mountain, folded to 114°"
  tab.click("Flapping bird")
  wait(100ms)
  expect fold_of(tab) == "Valley, taped at 148°"
  expect is_color(color_at(tab, sheet(), beside_hinge), tape_color)

  tab.click("Remove tape")
  wait(100ms)
  expect not is_color(color_at(tab, sheet(), beside_hinge), tape_color)
}

test "pressing the wing's hinge lowers the wing, and resetting it raises it" {
  tab = open_figure(:bird)
  expect tab.is_disabled("Reset crease")
  tab.type("Resting angle", "70")
  wait(1500ms)
  expect sliders_of(tab) == ["1×", "70°"] and 70 <= degrees_shown(tab) <= 85 and not is_wing_up(tab)
  tab.click("Reset crease")
  wait(1500ms)
  expect sliders_of(tab) == ["1×", "148°"] and is_wing_up(tab)
}

test "a mountain is pressed as a mountain, and each crease has its own settings" {
  tab = open_figure(:beak)
  tab.type("Stiffness", "60")
  tab.type("Resting angle", "50")
  wait(1500ms)
  expect fold_of(tab) == "Mountain, folded to 50°" or fold_of(tab) == "Mountain, folded to 51°"
  tab.type("Crease", "Left brow")
  expect sliders_of(tab) == ["1×", "133°"]
  tab.type("Crease", "Forehead")
  expect sliders_of(tab) == ["60×", "50°"] and tab.value("Resting angle") == "50"
}
