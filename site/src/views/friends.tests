import test_tabs { BrowserTab, css, open_tab, wait }
import ../helpers {
  crowned, drag_to, friend, friends, from_menu, open_link, party, point_at, refusal, save_unheard,
  saved, shared_address, sitter, weights,
}
import ../rules/contest { Contest }

with test_tabs

const ann = "Ann: 70% 20% 10%: Lady Quill"
const bo = "Bo: 10% 70% 20%: Prince Florian"
const cy = "Cy: 20% 10% 70%: Baron Bullion"

fn open_party() -> BrowserTab {
  tab = open_link(party)
  tab.set_frame_rate(5)
  tab.click("Friends")
  tab
}

test "a sample or a new contest has no friends, and the tab says how to begin" {
  tab = open_tab("/")
  expect tab.texts(css("[role=tab]")) == ["Portraits", "Scores", "Friends", "Edit"]
  if each(true, false) { tab.click("New contest") }
  tab.click("Friends")
  expect friends(tab).is_empty() and tab.has_text(css(".hint"), "and then add them")
}

test "a friend keeps the balance that they were added at, and Show goes back to it" {
  tab = open_tab("/")
  tab.set_frame_rate(5)
  tab.click("Friends")
  for i, (name, top, right) in [("Ann", 70.0, 10.0), ("Bo", 10.0, 20.0), ("Cy", 20.0, 70.0)] {
    drag_to(tab, top, right)
    tab.click("Add a friend")
    field = "Name of friend {i + 1}"
    expect tab.is_focused(field) and tab.attribute(field, "maxlength") == "32"
    tab.type(field, name)
  }

  expect friends(tab) == [ann, bo, cy]
  tab.click("Show Bo")
  expect weights(tab) != ["10%", "70%", "20%"]
  wait(2s)
  expect weights(tab) == ["10%", "70%", "20%"] and friends(tab) == [ann, bo, cy]
  tab.click("Portraits")
  expect crowned(tab) == ["Prince Florian"]
}

// Opens the Friends tab with eight friends, and scrolls down to the last of them.
fn open_at_last_friend(width: Int, height: Int) -> BrowserTab {
  tab = open_link(Contest { ..party, friends: List.filled(8, friend("", [1, 1, 1])) })
  tab.set_frame_rate(5)
  tab.resize(width, height)
  tab.click("Friends")
  tab.focus("Show Friend 8")
  wait(1s)
  tab
}

test "on a phone, Show brings the whole triangle into view" {
  set_time_limit(120s)
  (width, height) = each((390, 700), (700, 390))
  tab = open_at_last_friend(width, height)
  expect tab.bounding_box(css(".window")).y < 0.0
  tab.click("Show Friend 8")
  wait(1s)
  glass = tab.bounding_box(css(".window"))
  expect glass.y >= 0.0 and glass.y + glass.height <= F64(height)
}

test "Show scrolls nothing if the glass is already beside the friends" {
  set_time_limit(120s)
  tab = open_at_last_friend(1280, 800)
  before = tab.bounding_box("Show Friend 8")
  expect tab.bounding_box(css("html")).y < 0.0
  tab.click("Show Friend 8")
  wait(1s)
  expect tab.bounding_box("Show Friend 8") == before
}

test "there's room for eight friends, and blank names go by position" {
  tab = open_tab("/")
  tab.click("Friends")
  for _ in 0..8 { tab.click("Add a friend") }
  expect tab.is_disabled("Add a friend")
  tab.click("Remove Friend 2")
  expect tab.is_enabled("Add a friend")
  expect friends(tab) == List.filled_by(7, i => "Friend {i + 1}: 33⅓% 33⅓% 33⅓%: Dame Prudence")
}

test "adding or taking uses a glide's destination, or the place where it was stopped" {
  tab = open_party()
  tab.click("Show Cy")
  wait(450ms)
  is_stopped = each(true, false)
  if is_stopped { tab.click("Weigh them evenly") }
  expect weights(tab) != ["20%", "10%", "70%"]
  tab.click("Take this balance for Bo")
  tab.click("Add a friend")
  there = if is_stopped { "33⅓% 33⅓% 33⅓%: Dame Prudence" } else { "20% 10% 70%: Baron Bullion" }
  wait(2s)
  expect friends(tab) == [ann, "Bo: {there}", cy, "Friend 4: {there}"]
}

test "an edit to the marks changes a friend's favorites, and not their balance" {
  tab = open_party()
  tab.click("Edit")
  tab.type("Wit of Lord Dreary", "10")
  tab.type("Looks of Lord Dreary", "4")
  tab.type("Fortune of Lord Dreary", "3")
  tab.click("Remove Prince Florian")
  tab.click("Friends")
  expect friends(tab) == ["{ann} and Lord Dreary", "Bo: 10% 70% 20%: Contessa Luxe", cy]
}

test "friends and other edits are undone and redone in one history, from either tab" {
  tab = open_party()
  for name in ["B", "Be", "Bea"] { tab.type("Name of friend 2", name) }
  tab.click("Edit")
  tab.click("Remove Lady Quill")
  tab.click("Friends")
  tab.click("Take this balance for Cy")
  tab.click("Remove Ann")
  (bea, bereft) = ("Bea: 10% 70% 20%: Prince Florian", "Ann: 70% 20% 10%: Captain Dash")
  moved = "Cy: 33⅓% 33⅓% 33⅓%: Dame Prudence"
  versions: List<List<Text>> = [
    [ann, bo, cy],
    [ann, bea, cy],
    [bereft, bea, cy],
    [bereft, bea, moved],
    [bea, moved],
  ]
  for version in reverse versions[1..] {
    expect friends(tab) == version
    tab.click("Undo")
  }

  expect friends(tab) == versions[0] and tab.is_disabled("Undo")
  for version in versions[1..] {
    tab.click("Edit")
    tab.click("Redo")
    tab.click("Friends")
    expect friends(tab) == version
  }
}

test "friends stay with their own contest, through a reload and in its link" {
  tab = open_party()
  tab.reload()
  guest = open_tab(shared_address(tab), browser: "guest")
  for it in [tab, guest] {
    it.click("Friends")
    expect friends(it) == [ann, bo, cy]
    from_menu(it, "Best in Show")
    expect friends(it).is_empty()
  }
}

test "another tab's change to the friends shows at once, and can't be undone from here" {
  tab = open_party()
  tab.click("Remove Ann")
  other = open_tab("/")
  other.click("Friends")
  other.click("Remove Cy")
  expect friends(tab) == [bo] and tab.is_disabled("Undo")
}

test "if two tabs remove a friend at once, the second is refused, and nobody else goes" {
  tab = open_party()
  var theirs = saved(tab)
  var revised = copy party
  revised.friends.remove(0)
  expect theirs.replace(party, revised)
  save_unheard(tab, theirs)
  tab.click("Remove Ann")
  expect friends(tab) == [bo, cy]
  expect tab.is_visible(refusal)
}

test "a double click on Remove removes one friend, and presses a second apart remove one each" {
  tab = open_party()
  tab.double_click("Remove Ann")
  expect friends(tab) == [bo, cy]
  tab.click("Undo")
  expect friends(tab) == [ann, bo, cy]

  tab.click("Remove Ann")
  wait(1s)
  tab.click("Remove Bo")
  expect friends(tab) == [cy]
}

type Press = click | tap | enter

// Presses whatever is now at a point of the page, or has the focus.
fn Press.make(self, tab: BrowserTab, x: F64, y: F64) {
  match self {
    :click => {
      tab.point_at(css("html"), x, y)
      tab.pointer_down()
      tab.pointer_up()
    }
    :tap => {
      tab.finger_down(css("html"), x, y)
      tab.finger_up()
    }
    :enter => tab.press("enter")
  }
}

// Presses a button, and after a gap presses again without looking.
fn Press.twice(self, tab: BrowserTab, button: Str, gap: Duration) {
  tab.focus(button)
  box = tab.bounding_box(button)
  page = tab.bounding_box(css("html"))
  (x, y) = (box.x + box.width / 2.0, box.y + box.height / 2.0)
  @make(tab, x, y - page.y)
  wait(gap)
  @make(tab, x, y - tab.bounding_box(css("html")).y)
}

test "two quick presses of any Remove take just the one who was named, and one Undo brings them back" {
  set_time_limit(5m)
  (press, width) = each((Press.click, 1280), (Press.tap, 390), (Press.enter, 1280))
  tab = open_party()
  tab.resize(width, 800)
  for (room, names) in [
    ("Friends", ["Ann", "Bo", "Cy"]),
    ("Edit", ["Lady Quill", "Baron Bullion", "Lord Dreary"]),
  ] {
    tab.click(room)
    for name in names {
      for gap in [60ms, 150ms, 300ms] {
        // A contestant's button relies on the browser's count of clicks, which only this step sets.
        if room == "Edit" and press == :click {
          tab.double_click("Remove {name}")
        } else {
          press.twice(tab, "Remove {name}", gap)
        }

        expect saved(tab).current() == Contest {
          ..party,
          friends: party.friends.filter(it => it.name != name),
          contestants: party.contestants.filter(it => it.name != name),
        }

        wait(1s)
        tab.click("Undo")
        expect saved(tab).current() == party and tab.is_disabled("Undo")
      }
    }
  }
}

test "presses of any kind that are a second apart remove a friend each" {
  tab = open_party()
  Press.all[each(0..3)].twice(tab, "Remove Ann", 1s)
  expect friends(tab) == [cy]
}

test "each quick press puts off the next removal, until there's a pause" {
  tab = open_party()
  box = tab.bounding_box("Remove Ann")
  (x, y) = (box.x + box.width / 2.0, box.y + box.height / 2.0)
  for _ in 0..4 {
    Press.click.make(tab, x, y)
    wait(300ms)
  }

  expect friends(tab) == [bo, cy]
  wait(1s)
  Press.click.make(tab, x, y)
  expect friends(tab) == [cy]
}

test "a double click removes one friend though the page shrinks and brings down the row above" {
  set_time_limit(120s)
  tab = open_at_last_friend(1280, 800)
  tab.scroll_by("Show Friend 8", 0.0, 2000.0)
  Press.click.twice(tab, "Remove Friend 7", 150ms)
  expect friends(tab).size == 7
}
