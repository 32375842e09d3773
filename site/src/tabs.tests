// Several tabs of one browser, against a plain record of what the browser should be keeping.
import random
import test_tabs { BrowserTab, css }
import ./figure { Figure }
import ./geometry { spot }
import ./helpers { corner_pixel, model, open_figure, rows_shown }

with test_tabs

// The rows of Changes.
type Work = List<Text>

type Corners = (Text, Text)

fn corners_of(tab: BrowserTab) -> Corners { (tab.value("Hold"), tab.value("Pull")) }

// `work` and `corners` are what should be saved.
data Browser { tabs: List<BrowserTab>, work: Work = [], corners: Corners }

fn Browser.new() -> Browser {
  tabs = List.filled_by(2, _ => open_figure(:beak))
  Browser { corners: corners_of(tabs[0]), tabs }
}

// Every way to change Hold or Pull that leaves the creases alone.
fn handle(tab: BrowserTab, edit rng: random.Rng) {
  (held, pulled) = corners_of(tab)
  free = Figure.beak.folded().pattern.corners.filter(it => it.name != held and it.name != pulled)
  corner = free[rng.below(free.size)].name
  match rng.below(5) {
    0 => tab.type("Hold", corner)
    1 => tab.type("Pull", corner)
    2 => for _ in 0..2 { tab.press_in(css(".toolbar .primary"), "enter") }
    else => {
      (from, to) = (corner_pixel(tab, :beak, held), corner_pixel(tab, :beak, corner))
      start = if rng.below(2) == 0 { from } else { to + spot(2.0, 2.0) }
      tab.point_at(model(), start.x, start.y)
      tab.pointer_down()
      tab.point_at(model(), to.x, to.y)
      tab.pointer_up()
    }
  }
}

fn change_work(tab: BrowserTab, edit rng: random.Rng) {
  if rng.below(4) == 0 { return tab.press_in("Start over", "enter") }
  tab.type("Crease", ["Forehead", "Hook"][rng.below(2)])
  if tab.is_visible("Remove tape") {
    tab.press_in("Remove tape", "enter")
  } else if rng.below(2) == 0 {
    tab.press_in("Tape as it is", "enter")
  } else {
    tab.type("Stiffness", "{2 + rng.below(99)}")
  }
}

fn Browser.meddle(edit self, edit rng: random.Rng) {
  tab = @tabs[rng.below(@tabs.size)]
  (work, corners) = (rows_shown(tab), corners_of(tab))
  match rng.below(5) {
    0 | 1 => {
      handle(tab, edit rng)
      expect rows_shown(tab) == work
    }
    2 | 3 => change_work(tab, edit rng)
    else => return @expect_to_be_saved(tab)
  }

  if rows_shown(tab) != work { @work = rows_shown(tab) }
  if rows_shown(tab) != work or corners_of(tab) != corners { @corners = corners_of(tab) }
}

fn Browser.expect_to_be_saved(self, tab: BrowserTab) {
  tab.reload()
  expect rows_shown(tab) == @work and corners_of(tab) == @corners
}

// A session takes seconds in a browser, so the seeds are few. Raise their count to search further.
test "what's saved is the last work that any tab made, and the last Hold and Pull" {
  set_time_limit(300s)
  var rng = random.new(each(0..4)), browser = Browser()
  for _ in 0..30 { browser.meddle(edit rng) }
  browser.expect_to_be_saved(browser.tabs[0])
}
