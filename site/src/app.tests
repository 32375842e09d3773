import test_tabs { css, open_tab, wait }
import ./helpers {
  bird_hint, blames_stretch, caption_and_fold, drag_on_page, fold_of, is_wing_down, is_wing_up,
  open_figure, rows_shown, usual_pull,
}

with test_tabs

test "the example in README.md runs as shown" {
  set_time_limit(120s)
  tab = open_tab("/")
  tab.set_frame_rate(20)
  wait(5s)
  expect tab.value("Crease") == "Left wing hinge"
  expect caption_and_fold(tab) == [bird_hint, "Valley, folded to 148°"]

  tab.click("Stay pulled")
  drag_on_page(tab, :bird, "Tail", usual_pull(:bird))
  tab.pointer_up()
  wait(3s)
  expect caption_and_fold(tab) == [blames_stretch, "Valley, folded to 63°"]
  expect tab.texts(css("#stretch")) == ["0.5%"]

  tab.click("Tape as it is")
  expect fold_of(tab) == "Valley, taped at 63°"
  expect rows_shown(tab) == ["Left wing hinge: taped at 63°"]

  tab.press("escape")
  wait(3s)
  expect caption_and_fold(tab) == [bird_hint, "Valley, taped at 63°"] and is_wing_down(tab)
}

test "each tab puts its own figure on the stage" {
  tab = open_figure(:bird)
  for figure in Figure.all {
    tab.click(figure.title)
    wait(100ms)
    box = tab.bounding_box(css("#model"))
    expect tab.name_of(css("#model")) == figure.title
    expect tab.color_at(css("#model"), box.width / 2.0 - 60.0, box.height / 2.0).a == 255
    expect tab.color_at(css("#model"), 5.0, 5.0).a == 0
  }
}

test "the page fits a phone and a small laptop" {
  tab = open_figure(:bird)
  for (width, height) in [(360, 740), (920, 640)] {
    tab.resize(width, height, pixel_ratio: 2.0)
    wait(100ms)
    expect not tab.overflows_horizontally(css("html, .desk")) and is_wing_up(tab)
  }
}

test "on a phone, the figure stays in view while a crease is worked on" {
  tab = open_figure(:bird)
  tab.resize(390, 700)
  tab.click("Tape as it is")
  scene = tab.bounding_box(css(".scene"))
  expect scene.y >= 0.0 and not scene.overlaps(tab.bounding_box("Remove tape"))
}

test "clicking about at random breaks nothing" {
  set_time_limit(180s)
  tab = open_figure(:beak)
  tab.set_frame_rate(4)
  tab.run_random_steps(40)
}
