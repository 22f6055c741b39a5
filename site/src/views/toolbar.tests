import test_tabs { css, open_tab, wait }
import ../helpers {
  crowned, delete_contest, from_menu, link_to, open_link, party, refusal, sitter, title,
}
import ../rules/contest { Contest }

with test_tabs

test "another contest can be opened, and is still open after a reload" {
  tab = open_tab("/")
  from_menu(tab, "Best in Show")
  tab.reload()
  expect title(tab) == "Best in Show" and crowned(tab) == ["Truffle"]
}

test "a contest is deleted only if that's confirmed, and a sample can be brought back" {
  tab = open_tab("/")
  from_menu(tab, "Delete this contest")
  tab.click("Cancel")
  expect title(tab) == "The Royal Suitors"
  delete_contest(tab)
  expect title(tab) == "Best in Show"
  from_menu(tab, "Add the original samples")
  expect title(tab) == "The Royal Suitors"
}

test "the menu trims a title before it numbers it, and finds it by its first letter" {
  crepes = Contest { ..party, title: " Crêpes 🥞 " }
  tab = open_link(crepes)
  tab.visit(link_to(Contest { ..crepes, friends: [] }))
  from_menu(tab, "The Royal Suitors")
  tab.click("Contests")
  expect tab.texts(css("[role=menuitemradio]"))[3..] == ["Crêpes 🥞", "Crêpes 🥞 (2)"]
  tab.press("c")
  expect tab.texts(css(":focus")) == ["Crêpes 🥞"]
}
