// Several tabs of one browser, against a plain record of what the browser should be keeping.
import random
import test_tabs { BrowserTab, css }
import ./bench { Bench }
import ./figure { Figure }
import ./geometry { spot }
import ./helpers { corner_pixel, corners_of, link_to, link_with, model, open_figure, rows_shown }
import ./motion/spring { Stiffness }

with test_tabs

const creases = ["Forehead", "Hook"]
const stiffnesses: List<Stiffness> = [5, 7]

// The rows of Changes.
type Work = List<Text>

type Corners = (Text, Text)

// `is_shared` says that it came from a link, and hasn't been changed.
data Version { work: Work = [], is_shared: Bool = false }

data Step { before: Version, after: Version, sets_aside: Bool }

// A tab, and the record of what it should be showing.
data Tab {
  page: BrowserTab,
  shown: Version = Version {},
  past: List<Step> = [],
  future: List<Step> = [],
}

fn Tab.step_to(edit self, after: Version, sets_aside: Bool = false) {
  if after.work == @shown.work { return }
  @past.push(Step { before: @shown, after, sets_aside })
  @future.clear()
  @shown = after
}

// The record of what should be saved.
data Browser { saved: Version = Version {}, aside: Work? = none, corners: Corners }

// Every way to change Hold or Pull that leaves the creases alone.
fn handle(tab: BrowserTab, edit rng: random.Rng) {
  (held, pulled) = corners_of(tab)
  free = Figure.beak.folded().pattern.corners.filter(it => it.name != held and it.name != pulled)
  corner = free[rng.below(free.size)].name
  match rng.below(5) {
    0 => tab.type("Hold", corner)
    1 => tab.type("Pull", corner)
    2 => for _ in 0..2 { tab.press_in(css(".toolbar .primary"), "enter") }
    else => {
      (from, to) = (corner_pixel(tab, :beak, held), corner_pixel(tab, :beak, corner))
      start = if rng.below(2) == 0 { from } else { to + spot(2.0, 2.0) }
      tab.point_at(model(), start.x, start.y)
      tab.pointer_down()
      tab.point_at(model(), to.x, to.y)
      tab.pointer_up()
    }
  }
}

fn change_work(tab: BrowserTab, edit rng: random.Rng) {
  if rng.below(4) == 0 { return tab.press_in("Start over", "enter") }
  tab.type("Crease", creases[rng.below(2)])
  if tab.is_visible("Remove tape") {
    tab.press_in("Remove tape", "enter")
  } else if rng.below(2) == 0 {
    tab.press_in("Tape as it is", "enter")
  } else {
    tab.type("Stiffness", "{stiffnesses[rng.below(2)]}")
  }
}

// They're few, and a folder's own work is often the same as one of them.
fn any_link(edit rng: random.Rng) -> (Text, Work) {
  if rng.below(6) == 0 { return (link_to(Bench(:beak).keepsake()), []) }
  (crease, stiffness) = (creases[rng.below(2)], stiffnesses[rng.below(2)])
  (link_with(:beak, crease, stiffness), ["{crease}: {stiffness}×"])
}

fn Browser.open_link(edit self, edit tab: Tab, edit rng: random.Rng) {
  (link, work) = any_link(edit rng)
  tab.page.visit(link)
  if not @saved.work.is_empty() and not @saved.is_shared {
    tab.step_to(@saved)
    if @saved.work != work { @aside = @saved.work }
  }

  tab.step_to(Version { work, is_shared: true }, sets_aside: @aside == tab.shown.work)
  (@saved, @corners) = (tab.shown, ("Left cheek", "Lower tip"))
}

fn Browser.undo(edit self, edit tab: Tab) {
  step = tab.past.pop() else return
  tab.page.press_in("Undo", "enter")
  tab.future.push(step)
  tab.shown = step.before
  if step.sets_aside and @aside == step.before.work { @aside = none }
  (@saved, @corners) = (tab.shown, corners_of(tab.page))
}

fn Browser.redo(edit self, edit tab: Tab) {
  step = tab.future.pop() else return
  tab.page.press_in("Redo", "enter")
  tab.past.push(step)
  tab.shown = step.after
  if step.sets_aside { @aside = step.before.work }
  (@saved, @corners) = (tab.shown, corners_of(tab.page))
}

fn Browser.reload(self, edit tab: Tab) {
  tab.page.reload()
  tab = Tab { page: tab.page, shown: @saved }
  if @aside is some(work) and work != @saved.work {
    tab.past.push(Step { before: Version { work }, after: @saved, sets_aside: true })
  }

  expect corners_of(tab.page) == @corners
}

fn Browser.meddle(edit self, edit tab: Tab, edit rng: random.Rng) {
  corners = corners_of(tab.page)
  match rng.below(14) {
    0 | 1 => handle(tab.page, edit rng)
    2..=4 => {
      change_work(tab.page, edit rng)
      if rows_shown(tab.page) != tab.shown.work {
        tab.step_to(Version { work: rows_shown(tab.page) })
        (@saved, @corners) = (tab.shown, corners_of(tab.page))
      }
    }
    5..=7 => @open_link(edit tab, edit rng)
    8..=10 => @undo(edit tab)
    11 => @redo(edit tab)
    else => return @reload(edit tab)
  }

  if corners_of(tab.page) != corners { @corners = corners_of(tab.page) }
}

fn Tab.expect_as_recorded(self) {
  expect rows_shown(@page) == @shown.work
  expect @page.is_disabled("Undo") == @past.is_empty()
  expect @page.is_disabled("Redo") == @future.is_empty()
}

// A session takes seconds in a browser, so the seeds are few. Raise their count to search further.
test "the browser keeps the last work, the last Hold and Pull, and what a link has set aside" {
  set_time_limit(400s)
  var rng = random.new(each(0..5)), tabs = List.filled_by(2, _ => Tab { page: open_figure(:beak) })
  var browser = Browser { corners: corners_of(tabs[0].page) }
  for _ in 0..40 {
    edit tab = tabs[rng.below(2)]
    browser.meddle(edit tab, edit rng)
    tab.expect_as_recorded()
  }

  browser.reload(edit tabs[0])
  tabs[0].expect_as_recorded()
  browser.undo(edit tabs[0])
  tabs[0].expect_as_recorded()
}
