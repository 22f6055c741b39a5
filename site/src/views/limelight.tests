import test_tabs { BoundingBox, BrowserTab, css, open_tab, wait }
import ../helpers { open_named, placard, sitter }
import ../rules/helpers as rule_helpers { letter }
import ../rules/samples

with test_tabs

data Screen { width: Int, height: Int }

fn Screen.shows(self, box: BoundingBox) -> Bool {
  0.0 <= box.x
    and box.x + box.width <= F64(@width)
    and 0.0 <= box.y
    and box.y + box.height <= F64(@height)
}

fn expect_clear(tab: BrowserTab, screen: Screen, name: Str) {
  verdict = tab.bounding_box(css(".verdict"))
  for part in [".frame", ".plate"] {
    box = tab.bounding_box(sitter(name, part: part))
    expect screen.shows(box) and not box.overlaps(verdict)
  }
}

test "on a phone, a verdict covers neither Lord Dreary nor whoever takes the focus next" {
  set_time_limit(120s)
  phone = Screen { width: 390, height: 700 }
  tab = open_tab("/")
  tab.resize(phone.width, phone.height)
  wait(1s)
  tab.click(sitter("Lord Dreary"))
  expect placard(tab)[0] == "No flattery can help Lord Dreary"
  expect phone.shows(tab.bounding_box(css(".verdict h3")))
  expect_clear(tab, phone, "Lord Dreary")
  for name in tab.texts(css(".name"))[..8].reversed() {
    tab.press("shift+tab")
    expect tab.is_focused(sitter(name))
    expect_clear(tab, phone, name)
  }
}

const screens = [
  Screen { width: 320, height: 480 },
  Screen { width: 390, height: 700 },
  Screen { width: 844, height: 390 },
  Screen { width: 1280, height: 720 },
]

// The tallest wall and the longest verdicts: twelve long names, one of them beaten by all the rest.
fn open_full_contest() -> BrowserTab {
  field = samples.suitors.field() + [[9, 6, 1], [1, 1, 1], [0, 0, 0]]
  open_named(
    List.filled_by(field.size, who => ("{letter(who)} the Willing to Do the Dishes", field[who]))
  )
}

// A portrait may be taller than the room that a verdict leaves, and then its top is off the screen.
fn expect_focus_clear(tab: BrowserTab, screen: Screen) {
  verdict = tab.bounding_box(css(".verdict"))
  expect screen.shows(verdict) and screen.shows(tab.bounding_box(css(".verdict h3")))
  expect screen.shows(tab.bounding_box(css(":focus .plate, .entrant:focus")))
  parts = tab.bounding_boxes(css(":focus, :focus .frame, :focus .thumbnail"))
  expect parts.size == 2 and parts.all(part => not part.overlaps(verdict))
  if parts.sum(part => part.height) + verdict.height + 40.0 < F64(screen.height) {
    expect parts.all(part => screen.shows(part))
  }
}

test "whoever is clicked or takes the focus stays clear of the verdict, on any screen" {
  set_time_limit(120s)
  screen = screens[each(0..screens.size)]
  tab = if each(true, false) { open_tab("/") } else { open_full_contest() }
  tab.resize(screen.width, screen.height)
  tab.set_frame_rate(4)
  buttons = tab.texts(css(".name")).map(name => css("[aria-label^='Flatter {name}']"))
  tab.click(each("Portraits", "Scores"))
  for who, button in buttons {
    tab.click("Weigh them evenly")
    tab.click(button)
    expect_focus_clear(tab, screen)

    // Every other time, the focus goes to someone whom the glide may be about to move down.
    if who % 2 == 1 { tab.focus(buttons[(who + 2) % buttons.size]) }
    for _ in 0..3 {
      wait(400ms)
      expect_focus_clear(tab, screen)
    }
  }

  for button in buttons {
    tab.focus(button)
    expect_focus_clear(tab, screen)
  }
}

test "a slow press on a portrait that's partly covered still counts as a click" {
  tab = open_tab("/")
  tab.resize(390, 700)
  tab.click(sitter("Lord Dreary"))
  wait(1s)
  frame = sitter("Sir Middling", part: ".frame")
  showing = tab.bounding_box(css(".verdict")).y - tab.bounding_box(frame).y
  tab.scroll_by(css(".wall"), 0.0, 20.0 - showing)
  tab.point_at(frame, tab.bounding_box(frame).width / 2.0, 10.0)
  tab.pointer_down()
  wait(300ms)
  expect tab.bounding_box(frame).overlaps(tab.bounding_box(css(".verdict")))
  tab.pointer_up()
  expect placard(tab)[0] == "No flattery can help Sir Middling"
  expect_clear(tab, Screen { width: 390, height: 700 }, "Sir Middling")
}

test "a visitor who scrolls away during a glide isn't pulled back" {
  tab = open_tab("/")
  tab.resize(390, 480)
  tab.click(sitter("Baron Bullion"))
  wait(100ms)
  tab.scroll_by(css(".verdict h3"), 0.0, -2000.0)
  wait(2s)
  expect tab.bounding_box(css("h1")).y >= 0.0
}

test "a verdict that's too long for the screen scrolls, and the next one starts at its heading" {
  tab = open_full_contest()
  tab.resize(320, 480)
  tab.click(css(".sitter:last-child"))
  tab.scroll_by(css(".verdict"), 0.0, 60.0)
  expect tab.bounding_box(css(".verdict h3")).y < tab.bounding_box(css(".verdict")).y
  tab.press_in(css(".sitter:nth-last-child(2)"), "enter")
  expect tab.bounding_box(css(".verdict h3")).y > tab.bounding_box(css(".verdict")).y
}
