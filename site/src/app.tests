import test_tabs { css, wait }
import ./helpers { open_figure }

with test_tabs

test "each tab puts its own figure on the stage" {
  tab = open_figure(:bird)
  for figure in Figure.all {
    tab.click(figure.title)
    wait(100ms)
    box = tab.bounding_box(css("#model"))
    expect tab.name_of(css("#model")) == figure.title
    expect tab.color_at(css("#model"), box.width / 2.0 - 60.0, box.height / 2.0).a == 255
    expect tab.color_at(css("#model"), 5.0, 5.0).a == 0
  }
}

test "the page fits a phone" {
  tab = open_figure(:bird)
  tab.resize(360, 740, pixel_ratio: 2.0)
  wait(100ms)
  expect not tab.overflows_horizontally(css("html"))
    and not tab.overflows_horizontally(css(".desk"))
  expect helpers.is_wing_up(tab)
}

test "clicking about at random breaks nothing" {
  set_time_limit(180s)
  tab = open_figure(:beak)
  tab.set_frame_rate(4)
  tab.run_random_steps(40)
}
