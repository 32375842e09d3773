// Tape shut closes a crease before it tapes it, however the figure stood.
import test_tabs { css, open_tab, wait }
import ./bench { Bench }
import ./geometry { spot }
import ./helpers { degrees_of, open_figure, pull_handle, set_crease }

test "the beak's throat is taped shut after it has been pressed open" {
  var bench = Bench(:beak)
  set_crease(edit bench, "Throat", :pressed_low)
  set_crease(edit bench, "Throat", :taped_shut)
  expect degrees_of(bench, "Throat") >= 170.0
}

test "the bird's wing is taped shut while its tail stays pulled" with test_tabs {
  set_time_limit(120s)
  tab = open_figure(:bird)
  tab.click("Stay pulled")
  pull_handle(tab, :bird, spot(150.0, 0.0))
  tab.pointer_up()
  tab.click("Tape shut")
  wait(3s)
  expect tab.texts(css(".caption [role=status], #fold"))
    == ["That’s as far as it goes with the tape on.", "Valley, taped at 174°"]
}

test "the beak's notch is taped shut while the beak is showing off" with test_tabs {
  set_time_limit(120s)
  tab = open_tab("/")
  tab.set_frame_rate(20)
  tab.click("Chomping beak")
  tab.type("Crease", "Notch")
  wait(200ms)
  tab.click("Tape shut")
  wait(2500ms)
  words = tab.texts(css("#fold"))[0]
  degrees = words.strip_prefix("Valley, taped at ")?.strip_suffix("°")?.to_int()
  expect (degrees else panic("the page says {words}")) >= 170
}
