import json
import test_tabs { BrowserTab, css, open_tab, wait }
import ../helpers {
  delete_contest, friends, from_menu, link_to, open_in_fives, open_link, party, placard,
  shared_address, sitter, title, weights,
}
import ../rules/balance { Balance }
import ../rules/samples
import ../rules/shelf

with test_tabs

fn has_verdict(tab: BrowserTab) -> Bool { tab.count(css(".verdict, .blocker, .chosen")) > 0 }

test "a glide stops where it is when another contest is opened" {
  tab = open_tab("/")
  tab.set_frame_rate(20)
  tab.click(sitter("Baron Bullion"))
  wait(200ms)
  from_menu(tab, "Best in Show")
  at_the_switch = weights(tab)
  wait(2s)
  expect weights(tab) == at_the_switch and at_the_switch != ["13%", "12%", "75%"]
}

test "a verdict doesn't come back with its contest" {
  tab = open_tab("/")
  tab.click(sitter("Sir Middling"))
  expect has_verdict(tab)
  if each(true, false) {
    for name in ["Best in Show", "The Royal Suitors"] { from_menu(tab, name) }
  } else {
    delete_contest(tab)
    from_menu(tab, "Add the original samples")
  }

  expect title(tab) == "The Royal Suitors"
  expect not has_verdict(tab) and tab.count(css(".pane")) == 7
}

test "a verdict isn't carried over to another contest" {
  tab = open_tab("/")
  tab.click(sitter(each("Lord Dreary", "Lady Quill")))
  from_menu(tab, "The Finest Town")
  wait(1s)
  expect tab.count(css(".verdict, .blocker, .chosen")) == 0 and tab.count(css(".sitter")) == 8
}

test "an edit in another tab withdraws a verdict that it may have made false" {
  (viewer, editor) = (open_tab("/"), open_tab("/"))
  viewer.click(sitter("Lord Dreary"))
  editor.click("Edit")
  editor.type("Wit of Lord Dreary", "10")
  editor.click("Remove Lady Quill")
  wait(1s)
  expect viewer.count(css(".verdict")) == 0 and viewer.count(css(".sitter")) == 8
}

type Exit =
  | menu
  | new_contest
  | deletion
  | samples
  | link
  | other_tab
  | other_tabs_edit
  | earlier_version

// Leaves The Royal Suitors, which are open in both tabs, for some other contest.
fn leave(tab: BrowserTab, other: BrowserTab, exit: Exit) {
  match exit {
    :menu => from_menu(tab, "Best in Show")
    :new_contest => tab.click("New contest")
    :deletion => delete_contest(tab)
    :samples => from_menu(tab, "Add the original samples")
    :link => tab.visit(link_to(samples.pets, at: Balance { parts: [1, 2, 7] }))
    :other_tab => from_menu(other, "Best in Show")
    :other_tabs_edit => {
      other.click("Edit")
      other.type("Title", "Theirs")
    }
    :earlier_version => {
      var theirs = shelf.first_visit
      theirs.choose(1)
      tab.store(:local, "contests", json.encode(theirs))
    }
  }
}

test "however a contest is left, its glide stops and its verdict closes for good" {
  set_time_limit(120s)
  exit = Exit.all[each(0..Exit.all.size)]
  (tab, other) = (open_tab("/"), open_tab("/"))
  for it in [tab, other] { it.set_frame_rate(5) }
  if exit == :samples {
    from_menu(tab, "Best in Show")
    delete_contest(tab)
  }

  tab.click(sitter(each("Baron Bullion", "Sir Middling")))
  wait(450ms)
  expect has_verdict(tab)
  stopped_at = weights(tab)
  leave(tab, other, exit)
  wait(1s)
  expect title(tab) != "The Royal Suitors" and not has_verdict(tab)
  expect weights(tab) == if exit == :link { ["10%", "20%", "70%"] } else { stopped_at }

  match exit {
    :deletion => from_menu(tab, "Add the original samples")
    :other_tabs_edit => other.click("Undo")
    :earlier_version => tab.store(:local, "contests", none)
    else => from_menu(tab, "The Royal Suitors")
  }

  wait(1s)
  expect title(tab) == "The Royal Suitors" and not has_verdict(tab)
  expect tab.count(css(".pane")) == 7
}

test "a glide goes on if its own contest is chosen again, or is edited in this tab" {
  tab = open_tab("/")
  tab.set_frame_rate(5)
  tab.click(sitter("Baron Bullion"))
  from_menu(tab, "The Royal Suitors")
  expect has_verdict(tab)
  tab.click("Edit")
  tab.type("Title", "Mine")
  expect weights(tab) != ["13%", "12%", "75%"]
  wait(2s)
  expect weights(tab) == ["13%", "12%", "75%"]
}

test "ticking In fives rounds the balance, and clearing it moves nothing" {
  tab = open_tab("/")
  expect not tab.is_checked("In fives") and weights(tab) == ["33⅓%", "33⅓%", "33⅓%"]
  for is_ticked in [true, false, true] {
    tab.click("In fives")
    expect tab.is_checked("In fives") == is_ticked and weights(tab) == ["35%", "35%", "30%"]
    expect placard(tab)[1]
      == "Dame Prudence comes first with 6.35, which is 0.15 ahead of Captain Dash."
  }

  tab.click("Weigh them evenly")
  expect tab.is_checked("In fives") and weights(tab) == ["33⅓%", "33⅓%", "33⅓%"]
}

test "ticking the box stops a glide and withdraws its offer, as a drag would" {
  tab = open_tab("/")
  tab.click(sitter("Baron Bullion"))
  wait(450ms)
  expect tab.count(css(".verdict")) == 1
  tab.click("In fives")
  stopped_at = weights(tab)
  expect stopped_at.all(weight => weight.ends_with("0%") or weight.ends_with("5%"))
  wait(1s)
  expect weights(tab) == stopped_at and stopped_at[2] != "75%" and tab.count(css(".verdict")) == 0
}

test "the box changes no contest, pane or compromise, even with a verdict open" {
  tab = open_link(party)
  tab.click(sitter(each("Sir Middling", "Lord Dreary")))
  (saved, window) = (tab.stored(:unsent, "contests"), tab.attribute(css(".window"), "aria-label"))
  expect saved is not none and window is not none
  for _ in 0..2 {
    tab.click("In fives")
    expect tab.stored(:unsent, "contests") == saved and tab.count(css(".verdict")) == 1
    expect tab.attribute(css(".window"), "aria-label") == window
    expect tab.texts(css(".sitter:has(.rosette) .name")) == ["Dame Prudence"]
  }
}

test "friends keep their exact balances in fives, and Undo ignores the box" {
  tab = open_tab("/")
  tab.set_frame_rate(5)
  tab.click(sitter("Baron Bullion"))
  wait(2s)
  tab.click("Friends")
  tab.click("Add a friend")
  tab.type("Name of friend 1", "Ann")
  (ann, flag) = ("Ann: 13% 12% 75%: Baron Bullion", tab.attribute(css(".pole"), "d"))
  tab.click("In fives")
  expect weights(tab) == ["15%", "10%", "75%"]
  expect friends(tab) == [ann] and tab.attribute(css(".pole"), "d") == flag

  tab.click("Add a friend")
  tab.type("Name of friend 2", "Bo")
  tab.click("Show Ann")
  wait(2s)
  expect weights(tab) == ["13%", "12%", "75%"]
  for name in ["Bo", "Friend 2"] {
    expect friends(tab) == [ann, "{name}: 15% 10% 75%: Baron Bullion"]
    tab.click("Undo")
  }

  expect friends(tab) == [ann] and tab.is_checked("In fives")
}

test "the browser remembers the box for all contests, and a link neither holds nor heeds it" {
  set_time_limit(120s)
  sender = open_tab("/", browser: "sender")
  sender.set_frame_rate(5)
  sender.click(sitter("Baron Bullion"))
  wait(2s)

  tab = open_in_fives()
  from_menu(tab, "Best in Show")
  tab.reload()
  expect title(tab) == "Best in Show"
  expect tab.is_checked("In fives") and weights(tab) == ["33⅓%", "33⅓%", "33⅓%"]
  tab.visit(shared_address(sender))
  expect tab.is_checked("In fives") and weights(tab) == ["13%", "12%", "75%"]
  expect not open_tab(shared_address(tab), browser: "guest").is_checked("In fives")
  tab.click("In fives")
  tab.reload()
  expect not tab.is_checked("In fives")
}

test "another tab follows the box, and keeps its own balance" {
  other = open_tab("/")
  _ = open_in_fives()
  expect other.is_checked("In fives") and weights(other) == ["33⅓%", "33⅓%", "33⅓%"]
}

test "the box works though it can't be saved" {
  tab = open_tab("/")
  tab.set_storage_full(true)
  tab.click("In fives")
  expect tab.is_checked("In fives") and weights(tab) == ["35%", "35%", "30%"]
}
