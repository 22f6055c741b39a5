import random
import test_tabs { BrowserTab, css, open_blank_tab, wait }
import ../helpers { crowned, sitter, weights }
import ../rules/samples
import ../state/rooms { Room }

with test_tabs

fn open_phone() -> BrowserTab {
  tab = open_blank_tab()
  tab.add_touch_screen()
  tab.resize(390, 800)
  tab.visit("/")
  tab.set_frame_rate(5)
  tab
}

// Scrolls a slider low on the screen, where there's room to swipe either way.
fn bring_up(tab: BrowserTab, slider: Str) {
  tab.hover(slider)
  tab.scroll_by(slider, 0.0, tab.bounding_box(slider).y - 700.0)
}

// Puts a finger down some fraction of the way along a slider, moves it through points that are
// measured from there, and lifts it. Returns how far the page scrolled meanwhile.
fn stroke(tab: BrowserTab, slider: Str, along: F64, path: [(F64, F64)]) -> F64 {
  bring_up(tab, slider)
  box = tab.bounding_box(slider)
  (x, y) = (along * box.width, box.height / 2.0)
  tab.finger_down(slider, x, y)
  top = tab.bounding_box(css("html")).y
  for (right, down) in path { tab.finger_move(slider, x + right, y + down) }
  tab.finger_up()
  top - tab.bounding_box(css("html")).y
}

const barons_wit = "Wit of Baron Bullion"

test "a swipe up from a mark's slider only scrolls, and a tap or a drag still sets it" {
  set_time_limit(120s)
  tab = open_phone()
  tab.click("Edit")
  expect stroke(tab, barons_wit, 0.95, [(0.0, -200.0)]) > 0.0
  expect tab.value(barons_wit) == "3" and tab.is_disabled("Undo")

  // Otherwise the browser would jump back down once the page was long enough again.
  tab.scroll_by(barons_wit, 0.0, -2000.0)
  tab.reload()
  expect crowned(tab) == ["Dame Prudence"]

  tab.click("Edit")
  _ = stroke(tab, barons_wit, 0.98, [])
  expect tab.value(barons_wit) == "10"
  _ = stroke(tab, barons_wit, 0.98, [(-tab.bounding_box(barons_wit).width, 0.0)])
  expect tab.value(barons_wit) == "0"
  tab.click("Undo")
  _ = stroke(tab, barons_wit, 0.5, [(0.0, -200.0)])
  expect tab.is_enabled("Redo")
}

test "a swipe up from a weight's slider leaves the exact balance and its verdict" {
  set_time_limit(120s)
  tab = open_phone()
  tab.tap(sitter("Baron Bullion"))
  wait(2s)
  expect stroke(tab, "Weight of Wit", 0.5, [(0.0, -200.0)]) > 0.0
  expect weights(tab) == ["13%", "12%", "75%"] and tab.count(css(".verdict")) == 1

  tab.click("In fives")
  tab.click("Weigh them evenly")
  _ = stroke(tab, "Weight of Wit", 0.36, [(0.0, -200.0)])
  expect weights(tab) == ["33⅓%", "33⅓%", "33⅓%"]
}

// Every slider that's on the page. A new one fails this until it's listed.
fn sliders(tab: BrowserTab, room: Room) -> List<Text> {
  show = samples.suitors
  var labels = show.qualities.map(quality => "Weight of {quality}")
  if room == :studio {
    for it in show.contestants {
      labels += show.qualities.map(quality => "{quality} of {it.name}")
    }
  }

  expect tab.count(css("input[type=range], [role=slider]")) == labels.size
  labels
}

// The saved contests, and the page's text, thumbs and disabled buttons.
fn everything(tab: BrowserTab) -> (Text?, Text) { (tab.stored(:unsent, "contests"), tab.screen()) }

test "a swipe that's at least as steep as a diagonal changes nothing, from any part of any slider" {
  set_time_limit(5m)
  tab = open_phone()
  tab.click("Edit")
  tab.type("Title", "Mine")
  for button in ["Remove Lady Quill", "Undo"] { tab.click(button) }
  expect tab.is_enabled("Undo") and tab.is_enabled("Redo")

  room = Room.all[each(0..Room.all.size)]
  tab.click(room.label)
  if room is :wall | :scores { tab.click(css("[aria-label^='Flatter Baron Bullion']")) }
  wait(2s)

  var rng = random.new(1)
  before = everything(tab)
  for i, slider in sliders(tab, room) {
    slant = [1.0, 2.0 * rng.float() - 1.0, 0.0][i % 3]
    down = F64(20 + rng.below(40)) * (if rng.below(2) == 0 { 1.0 } else { -1.0 })
    _ = stroke(tab, slider, rng.float(), [(slant * down, down)])
    expect everything(tab) == before
  }
}

test "a finger that has begun to scroll sets nothing, wherever it goes next" {
  set_time_limit(120s)
  tab = open_phone()
  tab.click("Edit")
  before = everything(tab)
  for slider in [barons_wit, "Weight of Wit"] {
    _ = stroke(tab, slider, 0.6, [(4.0, 0.0), (0.0, -60.0), (-100.0, 0.0)])
    expect everything(tab) == before

    // Nor does a second finger that lands meanwhile, or one whose touch is interrupted.
    tab.finger_down(slider, 20.0, 12.0)
    tab.finger_move(slider, 20.0, -30.0)
    tab.finger_down(slider, 150.0, 12.0, finger: 2)
    tab.finger_up()
    tab.finger_move(slider, 150.0, -30.0, finger: 2)
    tab.finger_up(finger: 2)
    expect everything(tab) == before
    tab.finger_down(slider, 150.0, 12.0)
    tab.cancel_touch()
    expect everything(tab) == before
  }
}

test "a swipe that's too short for the browser to scroll isn't a tap, and a shaky tap is" {
  tab = open_phone()
  tab.click("Edit")
  _ = stroke(tab, barons_wit, 0.98, [(0.0, -12.0)])
  expect tab.value(barons_wit) == "3"
  _ = stroke(tab, barons_wit, 0.98, [(0.0, -5.0)])
  expect tab.value(barons_wit) == "10"
}

test "a drag that sets off more across than up or down slides, and doesn't scroll" {
  set_time_limit(120s)
  tab = open_phone()
  tab.click("Edit")
  for (slider, top) in [(barons_wit, "10"), ("Weight of Wit", "100")] {
    width = tab.bounding_box(slider).width
    expect stroke(tab, slider, 0.2, [(40.0, -30.0), (0.8 * width, -150.0)]) == 0.0
    expect tab.value(slider) == top
  }

  expect weights(tab) == ["100%", "0%", "0%"] and tab.is_enabled("Undo")
}

test "a key that pushes a mark against its end changes nothing, and doesn't scroll" {
  tab = open_phone()
  tab.click("Edit")
  tab.type(barons_wit, "0")
  tab.click("Remove Lord Dreary")
  tab.click("Undo")
  for (slider, keys) in [
    (barons_wit, ["left", "down", "Home", "PageDown"]),
    ("Fortune of Baron Bullion", ["right", "up", "End", "PageUp"]),
  ] {
    tab.focus(slider)
    before = (everything(tab), tab.bounding_box(slider))
    for key in keys { tab.press(key) }
    wait(1s)
    expect (everything(tab), tab.bounding_box(slider)) == before
  }
}
