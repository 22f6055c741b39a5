import codec
import json
import test_tabs { BrowserTab, css, open_tab }
import ../helpers {
  crowned, friends, from_menu, open_link, party, saved, shared_address, title, weights,
}
import ../rules/balance
import ../rules/contest
import ../rules/samples

with test_tabs

test "a friend sees the same contest at the same balance, and keeps their edits to it" {
  tab = open_tab("/")
  tab.click("New contest")
  tab.type("Title", "Crêpes & 🥞")
  tab.type("Weight of Quality 2", "60")

  friend = open_tab(shared_address(tab), browser: "friend")
  expect title(friend) == "Crêpes & 🥞" and crowned(friend) == ["Contestant 2"]
  expect weights(friend) == ["20%", "60%", "20%"]
  friend.click("Edit")
  friend.type("Title", "Waffles")
  friend.reload()
  expect title(friend) == "Waffles"
}

test "opening a link to a contest that you have doesn't add it again" {
  tab = open_tab("/")
  tab.visit(shared_address(tab))
  tab.click("Contests")
  expect tab.count(css("[role=menuitemradio]")) == 3
}

test "a link that's cut short is reported" {
  tab = open_tab(shared_address(open_tab("/"))[..200], browser: "friend")
  expect tab.is_visible("That link is damaged, so its contest couldn't be opened.")
  expect title(tab) == "The Royal Suitors"
}

fn menu(tab: BrowserTab) -> List<Text> {
  tab.click("Contests")
  items = tab.texts(css("[role=menuitemradio]"))
  tab.press("escape")
  items
}

test "a link with other friends opens as another contest, which is numbered in the menu alone" {
  address = shared_address(open_link(party))
  tab = open_tab(address, browser: "guest")
  for _ in 0..2 {
    expect menu(tab)
      == ["The Royal Suitors", "Best in Show", "The Finest Town", "The Royal Suitors (2)"]
    tab.click("Friends")
    expect title(tab) == "The Royal Suitors" and friends(tab).size == 3
    from_menu(tab, "The Royal Suitors")
    expect friends(tab).is_empty()
    tab.visit(address)
  }
}

test "a link with nine friends, or with a friend at 0, 0, 0, is refused and changes nothing" {
  tab = open_link(party)
  before = tab.stored(:unsent, "contests")
  six_more = `{"name":"Di","at":{"parts":[1,1,1]}},`.repeat(6)
  (from, to) = each((`"friends":[`, `"friends":[` + six_more), ("[7,2,1]", "[0,0,0]"))
  honest = json.encode(Invitation { show: party, at: balance.Balance { parts: [1, 0, 0] } })
  tab.visit("/#{codec.base64_url(honest.replace(from, to))}")
  expect tab.is_visible("That link is damaged, so its contest couldn't be opened.")
  expect tab.stored(:unsent, "contests") == before and weights(tab) == List.filled(3, "33⅓%")
}

type RefusingCopier {}

RefusingCopier is Copier {
  fn write(self, _text: Str) -> Copier.write { :refused }
}

test "if the browser won't copy a link, it's shown in a box, and works"
    with Copier = RefusingCopier {} {
  tab = open_tab("/")
  tab.type("Weight of Wit", "60")
  tab.click("Share")
  (_, fragment) = tab.value("Copy this link").cut('#')
  expect weights(open_tab("/#{fragment else ""}", browser: "friend")) == ["60%", "20%", "20%"]
  tab.click("Done")
  expect not tab.is_visible("Copy this link")
}

test "names in any script are saved and shared just as they were typed" {
  qualities: [contest.Name; 3] =
    each(["ذكاء", "جمال", "ثروة"], ["שכל", "\u{2069}יופי", "\u{202e}ממון"])
  tab = open_tab("/")
  tab.click("Edit")
  for i, ordinal in ["First", "Second", "Third"] { tab.type("{ordinal} quality", qualities[i]) }
  guest = open_tab(shared_address(tab), browser: "guest")
  for it in [tab, guest] {
    expect saved(it).current() == contest.Contest { ..samples.suitors, qualities }
  }

  guest.click("Edit")
  expect guest.value("Second quality") == qualities[1]
}
