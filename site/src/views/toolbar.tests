import test_tabs { css, open_tab, wait }
import ../helpers { crowned, delete_contest, from_menu, refusal, sitter, title }

with test_tabs

test "another contest can be opened, and is still open after a reload" {
  tab = open_tab("/")
  from_menu(tab, "Best in Show")
  tab.reload()
  expect title(tab) == "Best in Show" and crowned(tab) == ["Truffle"]
}

test "a verdict isn't carried over to another contest" {
  tab = open_tab("/")
  tab.click(sitter(each("Lord Dreary", "Lady Quill")))
  from_menu(tab, "The Finest Town")
  wait(1s)
  expect tab.count(css(".verdict, .blocker, .chosen")) == 0 and tab.count(css(".sitter")) == 8
}

test "a contest is deleted only if that's confirmed, and a sample can be brought back" {
  tab = open_tab("/")
  from_menu(tab, "Delete this contest")
  tab.click("Cancel")
  expect title(tab) == "The Royal Suitors"
  delete_contest(tab)
  expect title(tab) == "Best in Show"
  from_menu(tab, "Add the original samples")
  expect title(tab) == "The Royal Suitors"
}

test "if two tabs delete the same contest at once, no other is lost" {
  (one, other) = (open_tab("/"), open_tab("/"))
  for tab in [one, other] { from_menu(tab, "Delete this contest") }
  for tab in [one, other] { tab.click("Delete") }
  one.click("Contests")
  expect one.texts(css("[role=menuitemradio]")) == ["Best in Show", "The Finest Town"]
}

test "a deletion is refused, with a message, if another tab changes the contest during the question" {
  (one, other) = (open_tab("/"), open_tab("/"))
  from_menu(one, "Delete this contest")
  other.click("Edit")
  other.type("Title", "Theirs")
  one.click("Delete")
  expect title(one) == "Theirs"
  expect one.is_visible(refusal)
}

test "saved data that's damaged gives way to the samples" {
  tab = open_tab("/")
  tab.store(each(:unsent, :local), "contests", `{"contests":[],"open":0}`)
  tab.reload()
  expect title(tab) == "The Royal Suitors"
}
