import json
import test_tabs { BrowserTab, css, open_tab, wait }
import ../helpers { friends, from_menu, title }
import ../rules/samples
import ../rules/shelf { Shelf }

with test_tabs

// Asking for a layout moves a test to Chromium, whose own undo is what Ctrl+Z runs.
fn open_real_fields(room: Str) -> BrowserTab {
  tab = open_tab("/")
  _ = tab.bounding_box(css("html"))
  tab.click(room)
  tab
}

fn saved(tab: BrowserTab) -> Shelf {
  json.decode<Shelf>(tab.stored(:unsent, "contests") else panic("nothing is saved"))
}

fn clear(tab: BrowserTab, field: Str) {
  tab.press_in(field, "ctrl+a")
  tab.press("Backspace")
}

fn append(tab: BrowserTab, field: Str, text: Str) {
  tab.press_in(field, "End")
  for letter in text.chars {
    tab.press(if letter == ' ' { "space" } else { "{letter}" })
  }
}

test "Ctrl+Z puts nothing into the contest that's opened next" {
  set_time_limit(120s)
  tab = open_real_fields("Edit")
  field = each("Title", "First quality", "Name of contestant 1")
  clear(tab, field)
  if field == "Title" { append(tab, field, "Ann") }
  from_menu(if each(true, false) { tab } else { open_tab("/") }, "Best in Show")
  for key in ["ctrl+z", "ctrl+shift+z"] {
    for _ in 0..3 {
      tab.press(key)
      expect saved(tab).current() == samples.pets
    }
  }

  tab.reload()
  expect saved(tab).current() == samples.pets
  if field == "Title" { from_menu(tab, "Ann") }
}

test "Ctrl+Z takes back typing, but doesn't double a title that Undo has brought back" {
  tab = open_real_fields("Edit")
  append(tab, "Title", " II")
  tab.press("ctrl+z")
  expect title(tab) == "The Royal Suitors"
  tab.press("ctrl+shift+z")
  expect title(tab) == "The Royal Suitors II"

  tab.reload()
  tab.click("Edit")
  clear(tab, "Title")
  tab.click("Undo")
  tab.press("ctrl+z")
  expect title(tab) == "The Royal Suitors II"
}

test "Ctrl+Z doesn't give a removed friend's name to the next one" {
  tab = open_real_fields("Friends")
  for i, name in ["Ann", "Bo"] {
    tab.click("Add a friend")
    tab.type("Name of friend {i + 1}", name)
  }

  clear(tab, "Name of friend 1")
  tab.click("Remove Friend 1")
  tab.press("ctrl+z")
  expect friends(tab) == ["Bo: 33⅓% 33⅓% 33⅓%: Dame Prudence"]
}
