import test_tabs { BrowserTab, css, open_tab }
import ../helpers {
  delete_contest, friend, friends, from_menu, in_chromium, link_to, party, saved, title,
}
import ../rules/contest { Contest }
import ../rules/editing
import ../rules/samples

with test_tabs

fn open_room(room: Str, address: Str = "/") -> BrowserTab {
  tab = in_chromium(open_tab(address))
  tab.click(room)
  tab
}

fn clear(tab: BrowserTab, field: Str) {
  tab.press_in(field, "ctrl+a")
  tab.press("Backspace")
}

fn append(tab: BrowserTab, field: Str, text: Str) {
  tab.press_in(field, "End")
  for letter in text.chars {
    tab.press(if letter == ' ' { "space" } else { "{letter}" })
  }
}

test "Ctrl+Z puts nothing into the contest that's opened next" {
  set_time_limit(120s)
  tab = open_room("Edit")
  field = each("Title", "First quality", "Name of contestant 1")
  clear(tab, field)
  if field == "Title" { append(tab, field, "Ann") }
  from_menu(if each(true, false) { tab } else { open_tab("/") }, "Best in Show")
  for key in ["ctrl+z", "ctrl+shift+z"] {
    for _ in 0..3 {
      tab.press(key)
      expect saved(tab).current() == samples.pets
    }
  }

  tab.reload()
  expect saved(tab).current() == samples.pets
  if field == "Title" { from_menu(tab, "Ann") }
}

test "Ctrl+Z takes back typing, but doesn't double a title that Undo has brought back" {
  tab = open_room("Edit")
  append(tab, "Title", " II")
  tab.press("ctrl+z")
  expect title(tab) == "The Royal Suitors"
  tab.press("ctrl+shift+z")
  expect title(tab) == "The Royal Suitors II"

  tab.reload()
  tab.click("Edit")
  clear(tab, "Title")
  tab.click("Undo")
  tab.press("ctrl+z")
  expect title(tab) == "The Royal Suitors II"
}

test "Ctrl+Z doesn't give a removed friend's name to the next one" {
  tab = open_room("Friends")
  for i, name in ["Ann", "Bo"] {
    tab.click("Add a friend")
    tab.type("Name of friend {i + 1}", name)
  }

  clear(tab, "Name of friend 1")
  tab.click("Remove Friend 1")
  tab.press("ctrl+z")
  expect friends(tab) == ["Bo: 33⅓% 33⅓% 33⅓%: Dame Prudence"]
}

// The friends share a balance, so that once their names are cleared nothing tells them apart.
const trio = Contest {
  ..party,
  contestants: party.contestants[..2],
  friends: ["Ann", "Bo", "Cy"].map(name => friend(name, [1, 1, 1])),
}

const nameless = Contest { ..editing.blank, friends: List.filled(3, friend("", [1, 1, 1])) }

// Every field for text that's on the page. A new one fails this until it's listed.
fn text_fields(tab: BrowserTab, room: Str) -> List<Str> {
  labels: List<Str> = if room == "Friends" {
    ["Name of friend 1", "Name of friend 2", "Name of friend 3"]
  } else {
    [
      "Title",
      "First quality",
      "Second quality",
      "Third quality",
      "Name of contestant 1",
      "Name of contestant 2",
    ]
  }

  expect tab.count(css("input:not([type=range], [type=checkbox]), textarea")) == labels.size
  labels
}

type Upset = menu | deletion | link | other_tab | undo | undo_and_redo | removal

// Replaces the text of every field, or gives it to someone else, whose name may be just the same.
fn Upset.cause(self, tab: BrowserTab, room: Str) {
  match self {
    :menu => from_menu(tab, "Untitled contest")
    :deletion => delete_contest(tab)
    :link => {
      tab.visit(link_to(nameless))
      tab.click(room)
    }
    :other_tab => _ = open_tab(link_to(nameless))
    :undo | :undo_and_redo => {
      while tab.is_enabled("Undo") { tab.click("Undo") }
      while self == :undo_and_redo and tab.is_enabled("Redo") { tab.click("Redo") }
    }
    :removal => if room == "Friends" {
      tab.click("Remove Friend 1")
    } else {
      tab.click("New contest")
    }
  }
}

test "typing is out of the keyboard's reach once its text is replaced, or its field is another's" {
  set_time_limit(5m)
  (room, upset) = (each("Edit", "Friends"), Upset.all[each(0..Upset.all.size)])
  tab = open_room(room, address: link_to(nameless))
  tab.visit(link_to(trio))
  tab.click(room)
  fields = text_fields(tab, room)
  for field in fields { clear(tab, field) }

  // This leaves something to redo as well.
  append(tab, fields[0], "x")
  tab.press("ctrl+z")
  upset.cause(tab, room)

  before = saved(tab)
  for key in ["ctrl+shift+z", "ctrl+z", "ctrl+shift+z"] {
    tab.focus(fields[0])
    for _ in 0..=fields.size {
      tab.press(key)
      expect saved(tab) == before
    }
  }
}

test "typing stays with its friend when Undo brings back the one before" {
  tab = open_room("Friends", address: link_to(nameless))
  tab.click("Remove Friend 1")
  append(tab, "Name of friend 1", "Bo")
  clear(tab, "Name of friend 1")
  for _ in 0..2 { tab.click("Undo") }
  for _ in 0..2 {
    tab.press_in("Name of friend 1", "ctrl+z")
    expect saved(tab).current() == nameless
  }
}

test "of friends who are just alike, one keeps their typing unless an earlier one comes or goes" {
  set_time_limit(120s)
  (removed, buttons) = (each(1, 3), each(["Undo"], ["Undo", "Redo"]))
  tab = open_room("Friends", address: link_to(nameless))
  append(tab, "Name of friend 2", "Bo")
  clear(tab, "Name of friend 2")
  tab.click("Remove Friend {removed}")
  for button in buttons { tab.click(button) }
  tab.press_in("Name of friend 2", "ctrl+z")
  expect tab.value("Name of friend 2") == if removed == 3 { "Bo" } else { "" }
}

test "a new friend's field has only its own typing, in a row that another has left" {
  tab = open_room("Friends", address: link_to(party))
  append(tab, "Name of friend 3", "d")
  tab.click("Remove Ann")
  tab.click("Add a friend")
  for (key, name) in [
    ("ctrl+z", ""), ("D", "D"), ("ctrl+z", ""), ("ctrl+z", ""), ("ctrl+shift+z", "D"),
  ] {
    tab.press(key)
    expect saved(tab).current().friends.map(it => it.name) == ["Bo", "Cyd", name]
  }
}

test "typing can still be undone and redone after changes that leave its field alone" {
  set_time_limit(120s)
  (room, field, buttons) = each(
    ("Edit", "Title", ["Add a contestant", "Undo", "Remove Lady Quill"]),
    ("Edit", "Name of contestant 2", ["Remove Lady Quill", "Undo", "Redo"]),
    ("Friends", "Name of friend 2", ["Remove Cy", "Undo", "Add a friend"]),
  )

  tab = open_room(room, address: link_to(trio))
  before = tab.value(field)
  append(tab, field, "!")
  for button in buttons { tab.click(button) }
  tab.press_in(field, "ctrl+z")
  expect tab.value(field) == before
  tab.press("ctrl+shift+z")
  tab.reload()
  tab.click(room)
  expect tab.value(field) == "{before}!"
}

test "a field keeps the focus through another tab's edit" {
  tab = open_room("Edit")
  other = open_tab("/")
  other.click("Edit")
  tab.focus("Title")
  other.type("Title", "Theirs")
  expect tab.is_focused("Title")
  tab.press("!")
  expect title(tab) == "Theirs!"
}
