import test_tabs { BrowserTab, css, open_tab, wait }
import ../helpers { from_menu, sitter, title, weights }

with test_tabs

fn has_verdict(tab: BrowserTab) -> Bool { tab.count(css(".verdict, .blocker, .chosen")) > 0 }

fn delete_contest(tab: BrowserTab) {
  from_menu(tab, "Delete this contest")
  tab.click("Delete")
}

test "a glide stops where it is when another contest is opened" {
  tab = open_tab("/")
  tab.set_frame_rate(20)
  tab.click(sitter("Baron Bullion"))
  wait(200ms)
  from_menu(tab, "Best in Show")
  at_the_switch = weights(tab)
  wait(2s)
  expect weights(tab) == at_the_switch and at_the_switch != ["13%", "12%", "75%"]
}

test "a verdict doesn't come back with its contest" {
  tab = open_tab("/")
  tab.click(sitter("Sir Middling"))
  expect has_verdict(tab)
  if each(true, false) {
    for name in ["Best in Show", "The Royal Suitors"] { from_menu(tab, name) }
  } else {
    delete_contest(tab)
    from_menu(tab, "Add the original samples")
  }

  expect title(tab) == "The Royal Suitors"
  expect not has_verdict(tab) and tab.count(css(".pane")) == 7
}
