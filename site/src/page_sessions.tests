// Whatever a person does on the page, it shows paper that keeps its rules.
import random
import test_tabs { BrowserTab, becomes_true, css, wait }
import ./figure { Figure }
import ./helpers { corner_pixel, model, open_figure }

with test_tabs

// `tapes` has what the page said of each crease when it was taped, by figure and crease.
data Visit {
  tab: BrowserTab,
  figure: Figure,
  tapes: Map<(Figure, Text), Text> = Map(),
  is_pressing: Bool = false,
}

fn Visit.words(self, target: Str) -> Text { @tab.texts(css(target))[0] }

// The creases that are worked on. They're few, so that one is often returned to.
fn creases_of(figure: Figure) -> List<Text> {
  match figure {
    :bird => ["Left wing hinge", "Tail ridge"]
    :beak => ["Forehead", "Hook"]
    :pleats => ["Zigzag D3", "Pleat A2"]
  }
}

fn Visit.work_on(edit self, crease: Str, edit rng: random.Rng) {
  @tab.type("Crease", crease)
  if @tapes.has((@figure, crease)) {
    if rng.below(2) == 0 { return }
    @tab.press_in("Remove tape", "enter")
    _ = @tapes.swap_remove((@figure, crease))
    return
  }

  match rng.below(6) {
    0 => @tab.type("Stiffness", "{1 + rng.below(100)}")
    1 => @tab.type("Resting angle", "{90 + rng.below(80)}")
    else => {
      @tab.press_in(if rng.below(3) == 0 { "Tape shut" } else { "Tape as it is" }, "enter")
      expect becomes_true(1s, () => @words("#fold").contains("taped at"))
      @tapes[(@figure, crease)] = @words("#fold")
    }
  }
}

fn Visit.lift(edit self) {
  if @is_pressing { @tab.pointer_up() }
  @is_pressing = false
}

// The pointer is left down after a drag, so that the next things are done in the middle of it.
fn Visit.meddle(edit self, edit rng: random.Rng) {
  corners = @figure.folded().pattern.corners
  corner = corners[rng.below(corners.size)].name
  match rng.below(19) {
    0..=2 => {
      start =
        corner_pixel(@tab, @figure, if rng.below(2) == 0 { corner } else { @tab.value("Hold") })
      @lift()
      @tab.point_at(model(), start.x, start.y)
      @tab.pointer_down()
      @is_pressing = true
      @tab.point_at(model(), 800.0 * rng.float(), 670.0 * rng.float())
    }
    3 => @lift()
    4 => {
      (list, other) = if rng.below(2) == 0 { ("Hold", "Pull") } else { ("Pull", "Hold") }
      taken = @tab.value(other)
      if corner != taken { @tab.type(list, corner) }
      expect @tab.value(other) == taken
    }
    5 => {
      key = ["left", "right", "up", "down", "shift+left", "escape"][rng.below(6)]
      for _ in 0..3 { @tab.press_in(model(), key) }
    }
    6 => @tab.press_in(css(".toolbar .primary"), "enter")
    7 => @tab.press_in("Stay pulled", "space")
    8 => {
      @tab.hide()
      @tab.show()
    }
    9 | 10 => {
      @figure = Figure.all[rng.below(3)]
      @tab.press_in(@figure.title, "enter")
    }
    11 => {
      @tab.press_in("Start over", "enter")
      @tapes.retain((taped, _) => taped.0 != @figure)
    }
    12 | 13 => if @tapes.any((taped, _) => taped.0 == @figure) {
      @tab.press_in("Start over", "enter")
      for key in ["ctrl+z", "ctrl+shift+z", "ctrl+z"] { @tab.press(key) }
    }
    14 => {
      @lift()
      @tab.reload()
    }
    else => @work_on(creases_of(@figure)[rng.below(2)], edit rng)
  }
}

fn Visit.expect_all_well(self) {
  stretch = @words("#stretch").strip_suffix("%")?.to_float() else panic("the gauge has no number")
  expect 0.0 <= stretch <= 1.0
  expect @tab.name_of(model()) == @figure.title and @tab.value("Hold") != @tab.value("Pull")
  for crease in creases_of(@figure) {
    @tab.type("Crease", crease)
    if @tapes.get((@figure, crease)) is some(words) {
      expect @words("#fold") == words
    } else {
      expect @words("#fold").contains("folded to")
    }
  }
}

// A session takes seconds in a browser, so the seeds are few. Raise their count to search further.
test "the page keeps every tape until it's removed, whatever else is done" {
  set_time_limit(300s)
  var rng = random.new(each(0..4)), visit = Visit { tab: open_figure(:beak), figure: :beak }
  for _ in 0..30 {
    visit.meddle(edit rng)
    wait(150ms)
    visit.expect_all_well()
  }
}
