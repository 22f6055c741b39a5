import json
import test_tabs { BrowserTab, css, open_tab, wait }
import ../helpers { delete_contest, from_menu, link_to, sitter, title, weights }
import ../rules/balance { Balance }
import ../rules/samples
import ../rules/shelf

with test_tabs

fn has_verdict(tab: BrowserTab) -> Bool { tab.count(css(".verdict, .blocker, .chosen")) > 0 }

test "a glide stops where it is when another contest is opened" {
  tab = open_tab("/")
  tab.set_frame_rate(20)
  tab.click(sitter("Baron Bullion"))
  wait(200ms)
  from_menu(tab, "Best in Show")
  at_the_switch = weights(tab)
  wait(2s)
  expect weights(tab) == at_the_switch and at_the_switch != ["13%", "12%", "75%"]
}

test "a verdict doesn't come back with its contest" {
  tab = open_tab("/")
  tab.click(sitter("Sir Middling"))
  expect has_verdict(tab)
  if each(true, false) {
    for name in ["Best in Show", "The Royal Suitors"] { from_menu(tab, name) }
  } else {
    delete_contest(tab)
    from_menu(tab, "Add the original samples")
  }

  expect title(tab) == "The Royal Suitors"
  expect not has_verdict(tab) and tab.count(css(".pane")) == 7
}

type Exit =
  | menu
  | new_contest
  | deletion
  | samples
  | link
  | other_tab
  | other_tabs_edit
  | earlier_version

// Leaves The Royal Suitors, which are open in both tabs, for some other contest.
fn leave(tab: BrowserTab, other: BrowserTab, exit: Exit) {
  match exit {
    :menu => from_menu(tab, "Best in Show")
    :new_contest => tab.click("New contest")
    :deletion => delete_contest(tab)
    :samples => from_menu(tab, "Add the original samples")
    :link => tab.visit(link_to(samples.pets, at: Balance { parts: [1, 2, 7] }))
    :other_tab => from_menu(other, "Best in Show")
    :other_tabs_edit => {
      other.click("Edit")
      other.type("Title", "Theirs")
    }
    :earlier_version => {
      var theirs = shelf.first_visit
      theirs.choose(1)
      tab.store(:local, "contests", json.encode(theirs))
    }
  }
}

test "however a contest is left, its glide stops and its verdict closes for good" {
  set_time_limit(120s)
  exit = Exit.all[each(0..Exit.all.size)]
  (tab, other) = (open_tab("/"), open_tab("/"))
  for it in [tab, other] { it.set_frame_rate(5) }
  if exit == :samples {
    from_menu(tab, "Best in Show")
    delete_contest(tab)
  }

  tab.click(sitter(each("Baron Bullion", "Sir Middling")))
  wait(450ms)
  expect has_verdict(tab)
  stopped_at = weights(tab)
  leave(tab, other, exit)
  wait(1s)
  expect title(tab) != "The Royal Suitors" and not has_verdict(tab)
  expect weights(tab) == if exit == :link { ["10%", "20%", "70%"] } else { stopped_at }

  match exit {
    :deletion => from_menu(tab, "Add the original samples")
    :other_tabs_edit => other.click("Undo")
    :earlier_version => tab.store(:local, "contests", none)
    else => from_menu(tab, "The Royal Suitors")
  }

  wait(1s)
  expect title(tab) == "The Royal Suitors" and not has_verdict(tab)
  expect tab.count(css(".pane")) == 7
}

test "a glide goes on if its own contest is chosen again, or is edited in this tab" {
  tab = open_tab("/")
  tab.set_frame_rate(5)
  tab.click(sitter("Baron Bullion"))
  from_menu(tab, "The Royal Suitors")
  expect has_verdict(tab)
  tab.click("Edit")
  tab.type("Title", "Mine")
  expect weights(tab) != ["13%", "12%", "75%"]
  wait(2s)
  expect weights(tab) == ["13%", "12%", "75%"]
}
