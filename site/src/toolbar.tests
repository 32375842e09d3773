import test_tabs { BrowserTab, becomes_true, css, open_tab, wait }
import ./figure { Figure }
import ./geometry { spot }
import ./helpers {
  bird_hint, caption_of, corner_pixel, corners_of, drag_and_hold, fold_of, is_wing_up, open_figure,
  pull_handle, usual_pull,
}

with test_tabs

fn is_working(tab: BrowserTab) -> Bool { tab.count(css(".working li")) > 0 }

test "a figure shows off twice when it first appears, and then rests" {
  set_time_limit(120s)
  tab = open_tab("/")
  tab.set_frame_rate(20)
  wait(800ms)
  expect is_working(tab) and tab.is_visible("Stop tugging")
  wait(1700ms)
  expect is_working(tab) and tab.is_visible("Stop tugging")
  wait(2s)
  expect not is_working(tab) and tab.is_visible("Tug it for me")
}

test "the tugging goes on until it's stopped, or a corner is taken" {
  set_time_limit(120s)
  tab = open_figure(:beak)
  tab.click("Tug it for me")
  wait(4200ms)
  expect is_working(tab)
  tab.click("Stop tugging")
  wait(2s)
  expect not is_working(tab)

  tab.click("Tug it for me")
  pull_handle(tab, :beak, spot(0.0, 0.0))
  expect tab.is_visible("Tug it for me")
}

test "a corner can stay pulled while a crease is taped, and the tape then keeps the wing down" {
  set_time_limit(120s)
  tab = open_figure(:bird)
  tab.click("Stay pulled")
  pull_handle(tab, :bird, spot(90.0, 0.0))
  tab.pointer_up()
  wait(500ms)
  expect not is_wing_up(tab)

  tab.click("Tape as it is")
  tab.click("Stay pulled")
  wait(1s)
  expect tab.is_visible(bird_hint) and not is_wing_up(tab)
  tab.click("Remove tape")
  wait(1500ms)
  expect is_wing_up(tab)
}

test "starting over refolds this figure, and leaves the others alone" {
  tab = open_figure(:beak)
  tab.click("Tape as it is")
  tab.click("Flapping bird")
  tab.type("Resting angle", "70")
  wait(500ms)
  tab.click("Tape shut")
  tab.click("Start over")
  wait(1s)
  expect is_wing_up(tab) and tab.is_visible("Valley, folded to 148°")
  expect tab.value("Resting angle") == "148"
  tab.click("Chomping beak")
  expect tab.is_visible("Mountain, taped at 114°")
}

test "changing figure in the middle of a drag lets go" {
  tab = open_figure(:bird)
  pull_handle(tab, :bird, spot(90.0, 0.0))
  tab.press_in("Flapping bird", "right")
  tab.point_at(helpers.model(), 400.0, 400.0)
  wait(300ms)
  expect tab.is_visible("Pull the jaw down, then let it snap.") and not is_working(tab)
  tab.pointer_up()
  tab.click("Flapping bird")
  wait(1500ms)
  expect is_wing_up(tab)
}

test "a look at another figure lets go of a corner that stays pulled, and leaves the switch on" {
  set_time_limit(120s)
  tab = open_figure(:bird)
  tab.click("Stay pulled")
  pull_handle(tab, :bird, usual_pull(:bird))
  tab.pointer_up()
  wait(3s)
  expect fold_of(tab) == "Valley, folded to 63°"
  for figure in ["Chomping beak", "Flapping bird"] { tab.click(figure) }
  wait(3s)
  expect fold_of(tab) == "Valley, folded to 148°" and tab.is_checked("Stay pulled")
  expect caption_of(tab) == bird_hint
}

test "any corner can be held and any other pulled with the keyboard alone" {
  set_time_limit(120s)
  tab = open_figure(:pleats)
  tab.type("Hold", "Corner A6")
  tab.type("Pull", "Corner G1")
  for _ in 0..3 { tab.press_in(helpers.model(), "down") }
  wait(500ms)
  expect tab.is_visible("Holding “Corner A6” and pulling “Corner G1”.")
  expect tab.count(css(".working li.opening")) == 3 and tab.has_text(css("#tips"), "press Esc")
  tab.press("escape")
  wait(2s)
  expect not is_working(tab) and not tab.has_text(css("#tips"), "press Esc")
}

fn expect_corners(tab: BrowserTab, held: Str, pulled: Str) {
  expect corners_of(tab) == (held, pulled)
  expect tab.texts(css(".toolbar option:disabled")) == [pulled, held]
}

test "dropping the pin on the pulled corner swaps the two, and each list refuses the other's" {
  tab = open_figure(:bird)
  expect_corners(tab, "Belly", "Tail")
  drag_and_hold(tab, corner_pixel(tab, :bird, "Belly"), corner_pixel(tab, :bird, "Tail"))
  tab.pointer_up()
  expect_corners(tab, "Tail", "Belly")
  tab.click("Tug it for me")
  expect_corners(tab, "Belly", "Tail")
  tab.click("Pleated sheet")
  expect_corners(tab, "Corner A1", "Corner G6")
  tab.click("Chomping beak")
  expect_corners(tab, "Left cheek", "Lower tip")
}

test "stepping up through Pull leaves the pin alone" {
  tab = open_figure(:bird)
  for _ in 0..24 {
    tab.press_in("Pull", "up")
    expect tab.value("Hold") == "Belly"
  }

  expect tab.value("Pull") == "Beak"
}

test "stepping down through Hold leaves Pull alone" {
  tab = open_figure(:bird)
  for _ in 0..24 {
    tab.press_in("Hold", "down")
    expect tab.value("Pull") == "Tail"
  }

  expect tab.value("Hold") == "Tail root"
}

test "the arrow keys reach every corner in either list, but for the one that the other has" {
  set_time_limit(120s)
  (figure, (list, other)) = (each(Figure.all), each(("Hold", "Pull"), ("Pull", "Hold")))
  tab = open_figure(figure)
  taken = tab.value(other)
  names = figure.folded().pattern.corners.map(it => it.name).filter(name => name != taken).sorted()
  tab.type(list, names[0])
  for (key, in_turn) in [("down", names), ("up", names.reversed())] {
    for name in in_turn {
      expect (tab.value(list), tab.value(other)) == (name, taken)
      tab.press_in(list, key)
    }
  }

  expect (tab.value(list), tab.value(other)) == (names[0], taken)
}
