import test_tabs { css, wait }
import ./helpers { open_figure }

with test_tabs

test "each tab puts its own figure on the stage" {
  tab = open_figure(:bird)
  for figure in Figure.all {
    tab.click(figure.title)
    wait(100ms)
    box = tab.bounding_box(css("#model"))
    expect tab.name_of(css("#model")) == figure.title
    expect tab.color_at(css("#model"), box.width / 2.0 - 60.0, box.height / 2.0).a == 255
    expect tab.color_at(css("#model"), 5.0, 5.0).a == 0
  }
}
