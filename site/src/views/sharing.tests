import test_tabs { css, open_tab }
import ../helpers { crowned, shared_address, title, weights }

with test_tabs

test "a friend sees the same contest at the same balance, and keeps their edits to it" {
  tab = open_tab("/")
  tab.click("New contest")
  tab.type("Title", "Crêpes & 🥞")
  tab.type("Weight of Quality 2", "60")

  friend = open_tab(shared_address(tab), browser: "friend")
  expect title(friend) == "Crêpes & 🥞" and crowned(friend) == ["Contestant 2"]
  expect weights(friend) == ["20%", "60%", "20%"]
  friend.click("Edit")
  friend.type("Title", "Waffles")
  friend.reload()
  expect title(friend) == "Waffles"
}

test "opening a link to a contest that you have doesn't add it again" {
  tab = open_tab("/")
  tab.visit(shared_address(tab))
  tab.click("Contests")
  expect tab.count(css("[role=menuitemradio]")) == 3
}

test "a link that's cut short is reported" {
  tab = open_tab(shared_address(open_tab("/"))[..200], browser: "friend")
  expect tab.is_visible("That link is damaged, so its contest couldn't be opened.")
  expect title(tab) == "The Royal Suitors"
}

type RefusingCopier {}

RefusingCopier is Copier {
  fn write(self, _text: Str) -> Copier.write { :refused }
}

test "if the browser won't copy a link, it's shown in a box, and works"
    with Copier = RefusingCopier {} {
  tab = open_tab("/")
  tab.type("Weight of Wit", "60")
  tab.click("Share")
  (_, fragment) = tab.value("Copy this link").cut('#')
  expect weights(open_tab("/#{fragment else ""}", browser: "friend")) == ["60%", "20%", "20%"]
  tab.click("Done")
  expect not tab.is_visible("Copy this link")
}
