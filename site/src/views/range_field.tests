import test_tabs { BrowserTab, css, open_blank_tab, wait }
import ../helpers { crowned, sitter, weights }

with test_tabs

fn open_phone() -> BrowserTab {
  tab = open_blank_tab()
  tab.add_touch_screen()
  tab.resize(390, 800)
  tab.visit("/")
  tab.set_frame_rate(5)
  tab
}

// Puts a finger down some fraction of the way along a slider, moves it through points that are
// measured from there, and lifts it. Returns how far the page scrolled meanwhile.
fn stroke(tab: BrowserTab, slider: Str, along: F64, path: [(F64, F64)]) -> F64 {
  box = tab.bounding_box(slider)
  (x, y) = (along * box.width, box.height / 2.0)
  tab.finger_down(slider, x, y)
  top = tab.bounding_box(css("html")).y
  for (right, down) in path { tab.finger_move(slider, x + right, y + down) }
  tab.finger_up()
  top - tab.bounding_box(css("html")).y
}

const barons_wit = "Wit of Baron Bullion"

test "a swipe up from a mark's slider only scrolls, and a tap or a drag still sets it" {
  set_time_limit(120s)
  tab = open_phone()
  tab.click("Edit")
  expect stroke(tab, barons_wit, 0.95, [(0.0, -200.0)]) > 0.0
  expect tab.value(barons_wit) == "3" and tab.is_disabled("Undo")
  tab.reload()
  expect crowned(tab) == ["Dame Prudence"]

  tab.click("Edit")
  _ = stroke(tab, barons_wit, 0.98, [])
  expect tab.value(barons_wit) == "10"
  _ = stroke(tab, barons_wit, 0.98, [(-tab.bounding_box(barons_wit).width, 0.0)])
  expect tab.value(barons_wit) == "0"
  tab.click("Undo")
  _ = stroke(tab, barons_wit, 0.5, [(0.0, -200.0)])
  expect tab.is_enabled("Redo")
}

test "a swipe up from a weight's slider leaves the exact balance and its verdict" {
  set_time_limit(120s)
  tab = open_phone()
  tab.tap(sitter("Baron Bullion"))
  wait(2s)
  expect stroke(tab, "Weight of Wit", 0.5, [(0.0, -200.0)]) > 0.0
  expect weights(tab) == ["13%", "12%", "75%"] and tab.count(css(".verdict")) == 1

  tab.click("In fives")
  tab.click("Weigh them evenly")
  _ = stroke(tab, "Weight of Wit", 0.36, [(0.0, -200.0)])
  expect weights(tab) == ["33⅓%", "33⅓%", "33⅓%"]
}
