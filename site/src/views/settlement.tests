import test_tabs { BrowserTab, css, open_tab, wait }
import ../helpers {
  crowned, friend, friends, from_menu, open_link, open_named, party, placard, shared_address,
  sitter,
}
import ../rules/helpers as rule_helpers { contest_of }
import ../rules/contest { Contest }

with test_tabs

fn outcome(tab: BrowserTab) -> Text { tab.texts(css(".outcome")).join("|") }

// The amounts that stand out are in brackets.
fn rows(tab: BrowserTab) -> List<Text> {
  List.filled_by(tab.count(css("tbody tr")), i => {
    row = "tbody tr:nth-child({i + 1})"
    "{tab.texts(css("{row} > *")).join(", ")} [{tab.texts(css("{row} strong")).join(", ")}]"
  })
}

// Looks at the wall, and comes back to the Friends tab.
fn rosettes(tab: BrowserTab) -> List<Text> {
  tab.click("Portraits")
  wearers = tab.texts(css(".sitter:has(.rosette) .name"))
  expect tab.texts(css(".rosette")) == List.filled(wearers.size, "Compromise")
  tab.click("Friends")
  wearers
}

const prudence = "The compromise is Dame Prudence. Nobody gives up more than 1.8."

test "one friend has no compromise" {
  tab = open_link(Contest { ..party, friends: party.friends[..1] })
  expect rosettes(tab).is_empty() and outcome(tab) == "" and tab.count(css("table")) == 0
  expect tab.is_visible("Add another friend to find the compromise.")
}

test "three friends have a compromise, who keeps the rosette when another has the crown" {
  tab = open_link(party)
  tab.set_frame_rate(5)
  expect rosettes(tab) == ["Dame Prudence"] and outcome(tab) == prudence
  expect tab.texts(css("thead th")) == ["Contestant", "Place", "Ann", "Bo", "Cy"]
  before = rows(tab)
  expect before[..3] == [
    "Dame Prudence, 1st, 1.4, 1.8, 1.6 [1.8]",
    "Sir Middling, 2nd, 3.5, 2.1, 2.2 [3.5]",
    "Lady Quill, 3rd, 0, 3.5, 3.3 [3.5]",
  ]
  expect before[8..] == ["Lord Dreary, 9th, 3.8, 4.9, 5.1 [5.1]"]

  tab.click("Show Bo")
  wait(2s)
  expect rows(tab) == before and rosettes(tab) == ["Dame Prudence"]
  tab.click("Portraits")
  expect crowned(tab) == ["Prince Florian"]
  expect tab.name_of(sitter("Dame Prudence")).ends_with(", the compromise")
}

test "the compromise follows each edit, and needn't have territory" {
  tab = open_link(party)
  tab.click("Edit")
  tab.type("Fortune of Dame Prudence", "2")
  expect rosettes(tab) == ["Sir Middling"] and tab.count(css("[data-owners*='Middling']")) == 0
  expect outcome(tab) == "The compromise is Sir Middling. Nobody gives up more than 3.5."
  tab.click("Portraits")
  tab.click(sitter("Sir Middling"))
  expect placard(tab)[0] == "No flattery can help Sir Middling"

  tab.click("Friends")
  tab.click("Undo")
  expect outcome(tab) == prudence
  before = friends(tab)
  tab.click("Remove Bo")
  wait(1s)
  tab.click("Remove Cy")
  expect outcome(tab) == "" and rosettes(tab).is_empty()
  for _ in 0..2 { tab.click("Undo") }
  expect friends(tab) == before and before.size == 3 and outcome(tab) == prudence
}

test "a tie is named in the contest's order, and each has a rosette" {
  show =
    contest_of([("Ada", [10, 0, 5]), ("Ben", [0, 10, 5]), ("Cleo", [4, 4, 4]), ("Dov", [4, 5, 1])])
  tab = open_link(Contest { ..show, friends: [friend("", [100, 0, 0]), friend("", [0, 100, 0])] })
  tab.click("Friends")
  expect rows(tab) == [
    "Dov, 1st, 6, 5 [6]",
    "Cleo, 2nd, 6, 6 [6, 6]",
    "Ada, Tied 3rd, 0, 10 [10]",
    "Ben, Tied 3rd, 10, 0 [10]",
  ]
  tab.click("Edit")
  tab.type("X of Cleo", "5")
  expect rosettes(tab) == ["Cleo", "Dov"]
  expect outcome(tab)
    == "The compromise is a tie between Cleo and Dov. Nobody gives up more than 6."
}

test "balances and amounts stay exact through a glide, a reload and a link" {
  tab = open_named([
    ("Ada", [7, 4, 5]),
    ("Ben", [3, 4, 6]),
    ("Cleo", [5, 7, 4]),
    ("Dov", [5, 5, 5]),
  ])
  tab.click(sitter("Dov"))
  tab.click("Friends")
  expect tab.texts(css(".weight"))[0] != "14 2/7%"
  tab.click("Add a friend")
  tab.click("Weigh them evenly")
  tab.click("Add a friend")
  guest = open_tab(shared_address(tab), browser: "guest")
  if each(true, false) { tab.reload() }
  for it in [tab, guest] {
    it.click("Friends")
    expect friends(it) == [
      "Friend 1: 14 2/7% 28 4/7% 57 1/7%: Ada, Ben, Cleo and Dov",
      "Friend 2: 33⅓% 33⅓% 33⅓%: Ada and Cleo",
    ]
    expect outcome(it) == "The compromise is a tie between Ada and Cleo. Nobody gives up anything."
    expect rows(it)[2..] == ["Dov, 3rd, 0, ⅓ [⅓]", "Ben, 4th, 0, 1 [1]"]
  }
}

test "taking a balance moves one friend, and the compromise with them" {
  tab = open_tab("/")
  tab.click("Friends")
  for _ in 0..8 { tab.click("Add a friend") }
  tab.click("Remove Friend 2")
  before = friends(tab)
  tab.click("Portraits")
  tab.click(sitter("Baron Bullion"))
  tab.click("Friends")
  tab.click("Take this balance for Friend 7")
  expect friends(tab) == before[..6] + ["Friend 7: 13% 12% 75%: Baron Bullion"]
  expect outcome(tab) == "The compromise is Contessa Luxe. Nobody gives up more than 0.91."
  from_menu(tab, "Best in Show")
  expect friends(tab).is_empty() and outcome(tab) == ""
}

test "with eight friends, the compromise is named above them, with no need to scroll" {
  set_time_limit(120s)
  tab = open_link(Contest { ..party, friends: List.filled(8, friend("", [1, 1, 1])) })
  tab.resize(1280, 800)
  tab.click("Friends")
  expect outcome(tab) == "The compromise is Dame Prudence. Nobody gives up anything."
  box = tab.bounding_box(css(".outcome"))
  expect tab.bounding_box(css("html")).y == 0.0 and box.y + box.height <= 800.0
  expect box.y + box.height <= tab.bounding_boxes(css(".friend"))[0].y
}

test "on a phone, eight long names fit every tab, and each amount can be scrolled into view" {
  set_time_limit(120s)
  long = each("Willingness to do the washing up", "W".repeat(32))
  var show = Contest { ..party, friends: List.filled_by(8, i => friend(long, [i, 2, 4])) }
  show.qualities = [long, long, long]
  for who in 0..show.contestants.size { show.contestants[who].name = long }
  tab = open_link(show)
  tab.resize(390, 700)
  for room in ["Portraits", "Scores", "Edit", "Friends"] {
    tab.click(room)
    expect not tab.overflows_horizontally(css("html"))
  }

  pinned = css("tbody tr:first-child > :first-child")
  for column in 3..=10 {
    cell = css("tbody tr:first-child > :nth-child({column})")
    edge = tab.bounding_box(pinned).x + tab.bounding_box(pinned).width
    tab.scroll_by(pinned, tab.bounding_box(cell).x - edge, 0.0)
    box = tab.bounding_box(cell)
    expect edge - 1.0 <= box.x and box.x + box.width <= 390.0
  }
}
