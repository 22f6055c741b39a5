import json
import test_tabs { BrowserTab, open_tab }
import ../rules/samples
import ../rules/shelf { Shelf }

with test_tabs

fn saved(tab: BrowserTab) -> Shelf {
  json.decode<Shelf>(tab.stored(:local, "contests") else panic("nothing is saved"))
}

// Saves as another tab would, if this one was frozen or hadn't had the news yet.
fn save_unheard(tab: BrowserTab, theirs: Shelf) {
  tab.store(:local, "contests", json.encode(theirs), is_heard: false)
}

test "a change goes to the contest on show, though another tab has just opened a different one" {
  (button, name, size) = each(("Remove Lady Quill", "Mine", 8), ("Undo", "The Royal Suitors", 9))
  tab = open_tab("/")
  tab.click("Edit")
  tab.type("Title", "Mine")
  var theirs = saved(tab)
  theirs.choose(1)
  save_unheard(tab, theirs)

  tab.click(button)
  [changed, ..] = saved(tab).contests else panic("no contests")
  expect saved(tab).contests[1..] == [samples.pets, samples.towns]
  expect changed.title == name and changed.contestants.size == size
}
