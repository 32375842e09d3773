import test_tabs { BrowserTab, becomes_true, css, open_blank_tab, open_tab, wait }
import ./geometry { spot }
import ./helpers {
  corner_pixel, corners_of, drag_and_hold, fold_of, is_wing_down, open_figure, pull_handle,
  rows_shown, usual_pull,
}

with test_tabs

const unusable = "Your saved work couldn’t be opened."
const wont_save = "This browser won’t save your work."

fn rows_of_each(tab: BrowserTab) -> List<List<Text>> {
  Figure.all.map(figure => {
    tab.click(figure.title)
    rows_shown(tab)
  })
}

test "a tape that keeps the wing down outlasts Start over, Undo and a reload" {
  set_time_limit(120s)
  tab = open_figure(:bird)
  tab.click("Stay pulled")
  pull_handle(tab, :bird, usual_pull(:bird))
  tab.pointer_up()
  wait(3s)
  tab.click("Tape as it is")
  tab.press("escape")
  expect fold_of(tab) == "Valley, taped at 63°"
  for _ in 0..2 { tab.click("Start over") }
  expect tab.is_visible("No crease has been changed.")
  tab.click("Undo")
  wait(1s)
  expect fold_of(tab) == "Valley, taped at 63°" and is_wing_down(tab)

  tab.reload()
  expect fold_of(tab) == "Valley, taped at 63°" and tab.is_disabled("Undo")
  wait(100ms)
  expect is_wing_down(tab) and tab.texts(css("#stretch"))[0] < "1.0%"
  tab.click("Remove tape")
  wait(3s)
  expect fold_of(tab) == "Valley, folded to 148°" and not is_wing_down(tab)
}

test "a flap that's pressed and taped past flat outlasts a reload" {
  set_time_limit(120s)
  tab = open_figure(:bird)
  tab.type("Crease", "Left rear flap")
  tab.type("Resting angle", "-40")
  wait(4s)
  expect fold_of(tab) == "Mountain, folded to -34°"
  tab.click("Tape as it is")
  tab.reload()
  expect rows_shown(tab) == ["Left rear flap: pressed to -40°, taped at -34°"]
}

test "two tabs that change different figures keep each other's work" {
  set_time_limit(120s)
  (second, first) = (open_figure(:bird), open_figure(:bird))
  first.click("Tape as it is")
  first.click("Chomping beak")
  expect first.is_disabled("Undo")
  first.click("Tape shut")
  wait(2s)
  expect rows_shown(first) == ["Forehead: taped at 175°"]

  // Moving the second tab's bird isn't a change to it.
  pull_handle(second, :bird, spot(60.0, 0.0))
  second.pointer_up()
  second.click("Pleated sheet")
  second.type("Stiffness", "50")
  wait(1s)
  first.reload()
  expect rows_of_each(first)
    == [["Left wing hinge: taped at 148°"], ["Forehead: taped at 175°"], ["Zigzag D3: 50×"]]
}

test "of two tabs that change one figure, the last wins, and the page reopens on that figure" {
  (one, other) = (open_figure(:beak), open_figure(:beak))
  one.type("Stiffness", "5")
  other.click("Tape as it is")
  other.click("Flapping bird")
  one.type("Stiffness", "6")
  other.reload()
  expect rows_shown(other) == ["Forehead: 6×"]
}

test "pulling a corner and moving the pin in an old tab leave newer work saved" {
  set_time_limit(120s)
  (first, second) = (open_figure(:bird), open_figure(:bird))
  second.click("Tape as it is")
  second.close()
  tip = corner_pixel(first, :bird, "Left wing tip")
  drag_and_hold(first, tip, tip + spot(0.0, 40.0))
  first.pointer_up()
  first.type("Hold", "Back")
  first.reload()
  expect rows_shown(first) == ["Left wing hinge: taped at 148°"]
  expect corners_of(first) == ("Back", "Left wing tip")
}

test "the page reopens on the last figure with its Hold and Pull, and doesn't pull or tug it" {
  tab = open_tab("/")
  tab.click("Chomping beak")
  tab.reload()
  expect tab.name_of(helpers.model()) == "Chomping beak" and tab.is_visible("Stop tugging")

  tab.type("Pull", "Brow")
  tab.type("Hold", "Lower tip")
  tab.press_in(helpers.model(), "up")
  expect tab.has_text(css("#tips"), "stays pulled")
  tab.click("Flapping bird")
  tab.reload()
  tab.click("Chomping beak")
  for _ in 0..2 {
    wait(500ms)
    expect corners_of(tab) == ("Lower tip", "Brow")
    expect tab.is_visible("Tug it for me") and not tab.has_text(css("#tips"), "stays pulled")
    tab.reload()
  }
}

test "a squeeze that a reload cuts short runs again, and Start over is saved too" {
  tab = open_figure(:beak)
  tab.click("Tape shut")
  wait(250ms)
  tab.reload()
  expect rows_shown(tab) == ["Forehead: being squeezed shut…"]
  expect becomes_true(2s, () => rows_shown(tab) == ["Forehead: taped at 175°"])
  tab.reload()
  expect rows_shown(tab) == ["Forehead: taped at 175°"]
  tab.click("Start over")
  tab.reload()
  expect rows_shown(tab) == []
}

test "saved work that can't be used gives that figure fresh, and spares the others" {
  var bird = Bench(:bird), beak = Bench(:beak)
  bird.tape(bird.chosen)
  beak.stiffen(beak.chosen, 9)
  good = bird.keepsake()
  stretched = Keepsake { ..good, shape: good.shape.map(((x, y, z)) => (1.1 * x, y, z)) }
  text = each("", "\{}", good.text()[..500], stretched.text(), beak.keepsake().text())
  tab = open_blank_tab()
  tab.store(:local, figure_key, "no such figure")
  tab.store(:local, work_key(:bird), text)
  tab.store(:local, work_key(:beak), beak.keepsake().text())
  tab.visit("/")
  expect tab.is_visible(unusable) and rows_of_each(tab) == [[], ["Forehead: 9×"], []]
  tab.click("Flapping bird")
  tab.type("Hold", "Back")
  expect tab.stored(:local, work_key(:bird)) == text

  tab.type("Stiffness", "3")
  tab.reload()
  expect not tab.is_visible(unusable) and rows_shown(tab) == ["Left wing hinge: 3×"]
}

test "work comes with its own Hold and Pull, if no others are saved that can be used" {
  set_time_limit(120s)
  var beak = Bench(:beak)
  beak.stiffen(beak.chosen, 9)
  beak.choose_held(beak.rig.paper.pattern.corner_named("Chin"))
  tab = open_figure(:beak)
  tab.store(:local, work_key(:beak), beak.keepsake().text())
  for text in [none, some("junk"), some("3 3"), some("-1 2"), some("2 999")] {
    if text is some(corners) { tab.store(:local, corners_key(:beak), corners) }
    tab.reload()
    expect rows_shown(tab) == ["Forehead: 9×"] and not tab.is_visible(unusable)
    expect corners_of(tab) == ("Chin", "Lower tip")
  }
}

test "if the browser won't save, the page says so once, and carries on" {
  set_time_limit(120s)
  tab = open_figure(:beak)
  tab.set_storage_full(true)
  for times in ["2", "3"] { tab.type("Stiffness", times) }
  expect tab.count(css(".toast"), showing: wont_save) == 1
  wait(11s)
  tab.click("Undo")
  expect not tab.is_visible(wont_save) and rows_shown(tab) == ["Forehead: 2×"]

  tab.set_storage_full(false)
  tab.click("Redo")
  tab.reload()
  expect rows_shown(tab) == ["Forehead: 3×"]
}
