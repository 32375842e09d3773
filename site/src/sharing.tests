import test_tabs { BrowserTab, css, open_blank_tab, open_tab, wait }
import ./helpers {
  address_in, bird_hint, caption_of, copy_address, corners_of, fold_of, link_to, link_with, model,
  most_work, open_figure, pull_handle, replaced, rows_shown, usual_pull,
}

with test_tabs

const refused = "That link couldn’t be opened."
const shared_row = "Zigzag D3: taped at 174°"

fn share_pleats() -> Text {
  tab = open_figure(:pleats, browser: "sender")
  tab.click("Tape shut")
  wait(2s)
  tab.type("Hold", "Corner D3")
  tab.press_in("Copy link", "enter")
  expect tab.is_visible("Link copied.") and tab.address() == "/"
  link = tab.copied() else panic("nothing was copied")
  tab.close()
  address_in(link)
}

fn expect_shared_pleats(tab: BrowserTab) {
  expect tab.name_of(model()) == "Pleated sheet" and rows_shown(tab) == [shared_row]
  expect corners_of(tab) == ("Corner D3", "Corner G6")
}

test "a link replaces a figure's own work in another browser, and Undo brings that back" {
  set_time_limit(120s)
  address = share_pleats()
  own = open_figure(:pleats)
  own.type("Stiffness", "50")
  own.click(each("Chomping beak", "Pleated sheet"))

  // It's opened in a new tab, or pasted into the one that's there.
  tab = if each(true, false) { open_blank_tab() } else { own }
  tab.set_frame_rate(20)
  tab.visit(address)
  expect_shared_pleats(tab)
  expect tab.is_visible(replaced) and tab.address() == "/"
  tab.click("Undo")
  expect rows_shown(tab) == ["Zigzag D3: 50×"] and tab.value("Hold") == "Corner D3"
  wait(1s)
  tab.reload()
  expect rows_shown(tab) == ["Zigzag D3: 50×"] and not tab.is_visible(replaced)
}

test "a link that replaces no other changes opens quietly, and its work is saved" {
  set_time_limit(120s)
  address = share_pleats()
  tab = open_tab(address)
  expect_shared_pleats(tab)
  expect tab.count(css(".toast")) == 0
    and tab.is_enabled("Undo")
    and tab.is_visible("Tug it for me")
  tab.reload()
  expect_shared_pleats(tab)

  // With the same work, it's no step, but it still sets Hold and Pull.
  tab.type("Pull", "Corner A1")
  tab.visit(address)
  expect_shared_pleats(tab)
  expect tab.count(css(".toast")) == 0 and tab.is_disabled("Undo")
}

test "a link lets go of a corner that stays pulled, and leaves the chosen crease alone" {
  set_time_limit(120s)
  tab = open_figure(:bird)
  tab.click("Stay pulled")
  pull_handle(tab, :bird, usual_pull(:bird))
  tab.pointer_up()
  tab.type("Crease", "Right wing hinge")
  tab.visit(link_with(:bird, "Crown", 20))
  wait(3s)
  expect rows_shown(tab) == ["Crown: 20×"] and tab.value("Crease") == "Right wing hinge"
  expect fold_of(tab) == "Valley, folded to 148°"
  expect caption_of(tab) == bird_hint
}

test "a link that's cut short, unreadable or forged changes nothing" {
  set_time_limit(120s)
  address = share_pleats()
  kept = Keepsake.read(address[2..]) else panic("it's a good link")
  beaten = Keepsake { ..kept, shape: Bench(:pleats).keepsake().shape }
  tab = open_figure(:bird)
  tab.click("Tape as it is")
  wait(1s)
  for bad in [address[..address.size - 10], address[..3], "/#%E0%A4%", link_to(beaten)] {
    tab.visit(bad)
    expect tab.is_visible(refused) and tab.name_of(model()) == "Flapping bird"
    expect rows_shown(tab) == ["Left wing hinge: taped at 148°"]
    tab.reload()
    expect not tab.is_visible(refused)
  }

  tab.click("Pleated sheet")
  expect tab.is_visible("No crease has been changed.") and tab.value("Hold") == "Corner A1"
}

test "a link that's opened in the background still says what it replaced" {
  tab = open_figure(:bird)
  tab.click("Tape as it is")
  tab.hide()
  tab.visit(link_with(:bird, "Crown", 2))
  wait(1m)
  tab.show()
  expect tab.is_visible(replaced)
}

data Refusing {}

Refusing is Copying {
  fn write(self, _text: Str) -> Copying.write { :refused }
}

test "if copying is refused, the page shows the address" with Copying = Refusing {} {
  tab = open_figure(:beak)
  tab.type("Stiffness", "12")
  tab.press_in("Copy link", "enter")
  expect not tab.is_visible("Link copied.") and tab.is_focused(css("dialog textarea"))
  link = tab.value(css("dialog textarea"))
  tab.press("escape")
  expect tab.count(css("dialog")) == 0 and tab.is_focused("Copy link")
  expect rows_shown(open_tab(address_in(link), browser: "other")) == ["Forehead: 12×"]
}

test "the longest link there can be opens, and a far longer one is refused" {
  set_time_limit(120s)
  kept = most_work(:pleats, 100).keepsake()
  tab = open_tab(link_to(kept))
  rows = rows_shown(tab)
  expect rows.size == 49 and rows[0] == "Pleat A2: 100×, pressed to 105°, taped at 117°"
  tab.visit(copy_address(tab))
  expect rows_shown(tab) == rows and not tab.is_visible(replaced) and not tab.is_visible(refused)

  tab.visit(link_to(Keepsake { ..kept, work: List.filled(10_000, kept.work[0]) }))
  expect tab.is_visible(refused) and rows_shown(tab) == rows
}
