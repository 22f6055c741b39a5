import codec
import json
import test_tabs { BrowserTab, css, open_blank_tab, open_tab, wait }
import ../helpers { from_menu, link_to, refusal, save_unheard, saved, title, weights }
import ../rules/contest { Contest }
import ../rules/editing
import ../rules/samples
import ../rules/shelf { Shelf }

with test_tabs

test "a change goes to the contest on show, though another tab has just opened a different one" {
  (button, name, size) = each(("Remove Lady Quill", "Mine", 8), ("Undo", "The Royal Suitors", 9))
  tab = open_tab("/")
  tab.click("Edit")
  tab.type("Title", "Mine")
  var theirs = saved(tab)
  theirs.choose(1)
  save_unheard(tab, theirs)

  tab.click(button)
  [changed, ..] = saved(tab).contests else panic("no contests")
  expect saved(tab).contests[1..] == [samples.pets, samples.towns]
  expect changed.title == name and changed.contestants.size == size
}

test "a change is refused, with a message, if another tab has just changed or deleted its contest" {
  tab = open_tab("/")
  tab.click("Edit")
  tab.type("Title", "Mine")
  for button in ["Add a contestant", "Undo"] { tab.click(button) }
  var theirs = saved(tab)
  if each(true, false) {
    expect theirs.replace(theirs.current(), Contest { ..theirs.current(), title: "Theirs" })
  } else {
    theirs.discard(theirs.current())
  }

  save_unheard(tab, theirs)
  change = each("Remove Lady Quill", "Undo", "Redo", "Delete")
  if change == "Delete" { from_menu(tab, "Delete this contest") }
  tab.click(change)
  expect saved(tab) == theirs and title(tab) == theirs.current().title
  expect tab.is_visible(refusal)
  expect tab.is_disabled("Undo") and tab.is_disabled("Redo")
}

test "if two tabs delete the same contest at once, no other is lost" {
  (one, other) = (open_tab("/"), open_tab("/"))
  for tab in [one, other] { from_menu(tab, "Delete this contest") }
  for tab in [one, other] { tab.click("Delete") }
  one.click("Contests")
  expect one.texts(css("[role=menuitemradio]")) == ["Best in Show", "The Finest Town"]
}

test "a deletion is refused, with a message, if another tab changes the contest during the question" {
  (one, other) = (open_tab("/"), open_tab("/"))
  from_menu(one, "Delete this contest")
  other.click("Edit")
  other.type("Title", "Theirs")
  one.click("Delete")
  expect title(one) == "Theirs"
  expect one.is_visible(refusal)
}

test "edits that couldn't be saved are reported, and are saved once there's room" {
  tab = open_tab("/")
  tab.click("Edit")
  tab.set_storage_full(true)
  tab.type("Title", "Mine")
  expect tab.is_visible("Your changes couldn't be saved on this device.") and title(tab) == "Mine"
  tab.set_storage_full(false)
  tab.type("First quality", "Charm")
  expect saved(tab).current().title == "Mine" and saved(tab).current().qualities[0] == "Charm"
}

test "contests that an earlier version saved are carried over, along with later edits" {
  var earlier = shelf.first_visit
  earlier.admit(Contest { ..samples.pets, title: "Mine" })
  tab = open_blank_tab()
  tab.store(:local, "contests", json.encode(earlier))
  tab.visit("/")
  expect title(tab) == "Mine"
  tab.click("Edit")
  tab.type("Title", "Still mine")
  tab.reload()
  expect title(tab) == "Still mine" and saved(tab).contests[..3] == samples.all
}

test "a link that's the first thing opened since that version loses none of them" {
  var earlier = shelf.first_visit
  earlier.admit(Contest { ..samples.pets, title: "Mine" })
  tab = open_blank_tab()
  tab.store(:local, "contests", json.encode(earlier))
  tab.visit(link_to(editing.blank))
  expect saved(tab).contests == earlier.contests + [editing.blank]
}

// A contest as it was written before there were friends.
const friendless = `{"title":"Mine","subject":"pets","qualities":["A","B","C"],"contestants":[{"glass":"ruby","name":"Rex","likeness":2,"marks":[1,2,3]}]}`

test "a save or a link from before there were friends opens with none, and with no message" {
  tab = open_tab("/")
  if each(true, false) {
    earlier = `{"contests":[` + friendless + `],"open":0}`
    tab.store(each(:unsent, :local), "contests", earlier, is_heard: false)
    tab.reload()
  } else {
    tab.visit("/#{codec.base64_url(`{"show":` + friendless + `,"at":{"parts":[1,2,7]}}`)}")
    expect weights(tab) == ["10%", "20%", "70%"]
  }

  expect title(tab) == "Mine" and tab.count(css(".toast")) == 0
  tab.click("Edit")
  tab.type("C of Rex", "4")
  expect saved(tab).current() == Contest {
    title: "Mine",
    subject: :pets,
    qualities: ["A", "B", "C"],
    contestants: [contest.Contestant { glass: :ruby, name: "Rex", likeness: 2, marks: [1, 2, 4] }],
    friends: [],
  }
}

test "saved data that's damaged gives way to the samples" {
  tab = open_tab("/")
  tab.store(each(:unsent, :local), "contests", `{"contests":[],"open":0}`)
  tab.reload()
  expect title(tab) == "The Royal Suitors"
}

const set_aside = "Your saved contests couldn't be read, so they've been set aside."

test "saved contests that can't be read are set aside, with a message that stays until it's dismissed" {
  tab = open_tab("/")
  expect not tab.is_visible(set_aside)
  tab.click("Edit")
  tab.type("Title", "Mine")
  tab.reload()
  expect title(tab) == "Mine" and not tab.is_visible(set_aside)

  damaged = json.encode(saved(tab)).replace("[10,4,3]", "[11,4,3]")
  tab.store(:unsent, "contests", damaged, is_heard: false)
  tab.reload()
  expect title(tab) == "The Royal Suitors" and tab.is_visible(set_aside)
  wait(1m)
  tab.click("Edit")
  tab.type("Title", "Another")
  expect tab.is_visible(set_aside) and tab.stored(:unsent, "contests.unread") == damaged
  tab.click("Dismiss")
  wait(1s)
  expect not tab.is_visible(set_aside)
  tab.reload()
  expect title(tab) == "Another" and not tab.is_visible(set_aside)
}

type Save = missing | sound | garbled | out_of_range

fn Save.text(self) -> Text? {
  match self {
    :missing => none
    :sound => json.encode(shelf.first_visit)
    :garbled => "not JSON"
    :out_of_range => `{"contests":[],"open":0}`
  }
}

fn times_told(tab: BrowserTab) -> Int { tab.screen().split_text(set_aside).list().size - 1 }

fn is_kept(tab: BrowserTab, text: Text?) -> Bool {
  text is none or [tab.stored(:unsent, "contests.unread"), tab.stored(:local, "contests")].has(text)
}

test "the message shows just if the newest save can't be read, whichever version made it" {
  (newer, earlier) = (Save.all[each(0..4)], Save.all[each(0..4)])
  last_visit = open_tab("/")
  last_visit.store(:unsent, "contests", newer.text(), is_heard: false)
  last_visit.store(:local, "contests", earlier.text(), is_heard: false)
  last_visit.close()
  tab = open_tab(each("/", link_to(editing.blank)))
  from_menu(tab, "Best in Show")

  newest = if newer == :missing { earlier } else { newer }
  is_lost = newest is :garbled | :out_of_range
  expect times_told(tab) == if is_lost { 1 } else { 0 }
  if is_lost { expect is_kept(tab, newest.text()) }
}

test "an open page keeps its contests if the save is spoiled, and shows the message if it hears of that" {
  tab = open_tab("/")
  tab.click("Edit")
  tab.type("Title", "Mine")
  is_heard = each(true, false)
  tab.store(:unsent, "contests", Save.garbled.text(), is_heard: is_heard)
  if each(true, false) { from_menu(tab, "Best in Show") } else { tab.click("Remove Lady Quill") }
  from_menu(tab, "The Finest Town")
  expect times_told(tab) == if is_heard { 1 } else { 0 }
  expect saved(tab).contests[0].title == "Mine" and is_kept(tab, Save.garbled.text())
}
