import test_tabs { BoundingBox, BrowserTab, css, open_tab, wait }
import ../helpers { placard, sitter }

with test_tabs

data Screen { width: Int, height: Int }

fn Screen.shows(self, box: BoundingBox) -> Bool {
  0.0 <= box.x
    and box.x + box.width <= F64(@width)
    and 0.0 <= box.y
    and box.y + box.height <= F64(@height)
}

fn expect_clear(tab: BrowserTab, screen: Screen, name: Str) {
  verdict = tab.bounding_box(css(".verdict"))
  for part in [".frame", ".plate"] {
    box = tab.bounding_box(sitter(name, part: part))
    expect screen.shows(box) and not box.overlaps(verdict)
  }
}

test "on a phone, a verdict covers neither Lord Dreary nor whoever takes the focus next" {
  set_time_limit(120s)
  phone = Screen { width: 390, height: 700 }
  tab = open_tab("/")
  tab.resize(phone.width, phone.height)
  wait(1s)
  tab.click(sitter("Lord Dreary"))
  expect placard(tab)[0] == "No flattery can help Lord Dreary"
  expect phone.shows(tab.bounding_box(css(".verdict h3")))
  expect_clear(tab, phone, "Lord Dreary")
  for name in tab.texts(css(".name"))[..8].reversed() {
    tab.press("shift+tab")
    expect tab.is_focused(sitter(name))
    expect_clear(tab, phone, name)
  }
}
