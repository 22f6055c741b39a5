import test_tabs { BrowserTab, css, open_tab, wait }
import ../helpers { crowned, placard, sitter, weights }

with test_tabs

fn total_weight(tab: BrowserTab) -> Int {
  weights(tab).sum(weight => weight.replace("%", "").to_int() else panic("not a whole number"))
}

test "the placard says who is winning, and by how much" {
  tab = open_tab("/")
  expect placard(tab)[1]
    == "Dame Prudence comes first with 6⅓, which is ⅓ ahead of Captain Dash and Contessa Luxe."
  tab.type("Weight of Looks", "50")
  expect placard(tab)[1]
    == "Prince Florian, Captain Dash and Contessa Luxe are level for first, on 6.5."
}

test "clicking anyone who has a pane crowns them alone" {
  tab = open_tab("/")
  for name in tab.texts(css(".name"))[..7] {
    tab.click(sitter(name))
    wait(1s)
    expect crowned(tab) == [name]
  }
}

test "a glide keeps the weights whole, and ends where the placard says" {
  tab = open_tab("/")
  tab.type("Weight of Wit", "0")
  tab.click(sitter("Lady Quill"))
  always(() => total_weight(tab) == 100, () => wait(450ms))
  expect crowned(tab) == ["Dame Prudence"]
  always(() => total_weight(tab) == 100, () => wait(550ms))
  expect weights(tab) == ["70%", "15%", "15%"]
  expect placard(tab) == [
    "Lady Quill is plainly the best",
    "Simply count Wit for 70%, Looks for 15% and Fortune for 15%. Then Lady Quill comes first with 8.05, which is 0.95 ahead of Captain Dash.",
  ]
}

test "moving the balance stops a glide, and withdraws its offer" {
  tab = open_tab("/")
  tab.click(sitter("Lady Quill"))
  wait(300ms)
  expect tab.count(css(".verdict")) == 1
  tab.type("Weight of Fortune", "100")
  wait(1s)
  expect weights(tab) == ["0%", "0%", "100%"] and tab.count(css(".verdict")) == 0
}

test "a second click takes over from the first" {
  tab = open_tab("/")
  tab.click(sitter("Lady Quill"))
  wait(300ms)
  tab.press_in(sitter("Baron Bullion"), "enter")
  tab.press("enter")
  wait(1s)
  expect crowned(tab) == ["Baron Bullion"]
  expect tab.is_focused(sitter("Baron Bullion"))
}

test "a verdict is closed by its button or by Escape" {
  tab = open_tab("/")
  tab.click(sitter("Lord Dreary"))
  expect tab.count(css(".verdict")) == 1
  if each(true, false) { tab.click("Close the verdict") } else { tab.press("escape") }
  expect tab.count(css(".verdict")) == 0
}

test "someone who wants less motion is taken straight there" {
  tab = open_tab("/")
  tab.set_reduced_motion(true)
  tab.click(sitter("Lady Quill", part: ".frame"))
  expect weights(tab) == ["70%", "15%", "15%"]
}

test "someone who is outclassed is shown the rivals who beat them, and the balance stays put" {
  tab = open_tab("/")
  tab.click(sitter("Lord Dreary"))
  wait(1s)
  expect placard(tab) == [
    "No flattery can help Lord Dreary",
    "Lady Quill and Dame Prudence each have higher marks for all three qualities.",
    "The glass now shows who is in the way. Here, Dame Prudence is 3 ahead.",
    "To have a chance, Lord Dreary would need 10 for Wit, 10 for Looks or 9 for Fortune.",
  ]
  expect tab.texts(css(".blocker .name")) == ["Lady Quill", "Dame Prudence"]
  expect weights(tab) == ["33⅓%", "33⅓%", "33⅓%"]
}

test "the glass shows only the blockers while the visitor tries other balances" {
  tab = open_tab("/")
  tab.click(sitter("Sir Middling"))
  expect placard(tab)[1]
    == "A blend of 1 part Lady Quill and 2 parts Contessa Luxe would win on Wit (4⅔ to 4), Looks (6⅔ to 6) and Fortune (6⅓ to 6), so one of them is always ahead."
  expect tab.texts(css(".blocker .name")) == ["Lady Quill", "Contessa Luxe"]
  tab.type("Weight of Fortune", "100")
  expect placard(tab)[2].ends_with("Here, Contessa Luxe is 2 ahead.")
  expect tab.count(css(".pane")) == 2
  expect tab.attribute(css(".pane.lit"), "data-owners") == "Contessa Luxe"
  tab.click("Close the verdict")
  expect tab.count(css(".pane")) == 7 and tab.count(css(".blocker")) == 0
}

test "the placard counts those who can't be helped" {
  expect placard(open_tab("/"))[2] == "No flattery can help 2 of these 9. Can you tell which?"
}

test "asking about someone who can't be helped stops a glide" {
  tab = open_tab("/")
  tab.click(sitter("Lady Quill"))
  wait(300ms)
  tab.click(sitter("Lord Dreary"))
  stopped_at = weights(tab)
  wait(1s)
  expect weights(tab) == stopped_at
}

test "going to edit the contest brings back the whole window" {
  tab = open_tab("/")
  tab.click(sitter("Lord Dreary"))
  tab.click("Edit")
  expect tab.count(css(".pane")) == 7
}
