import test_tabs { css, open_tab, wait }
import ./helpers { crowned, placard, sitter, title, weights }

with test_tabs

test "README.md's example runs as shown" {
  tab = open_tab("/")
  tab.set_frame_rate(5)
  expect title(tab) == "The Royal Suitors" and crowned(tab) == ["Dame Prudence"]
  expect weights(tab) == ["33⅓%", "33⅓%", "33⅓%"]

  tab.click(sitter("Baron Bullion"))
  wait(2s)
  expect weights(tab) == ["13%", "12%", "75%"] and crowned(tab) == ["Baron Bullion"]
  expect placard(tab)[0] == "Baron Bullion is plainly the best"

  tab.click(sitter("Lord Dreary"))
  wait(2s)
  expect weights(tab) == ["13%", "12%", "75%"]
  expect placard(tab) == [
    "No flattery can help Lord Dreary",
    "Lady Quill and Dame Prudence each have higher marks for all three qualities.",
    "Here, Dame Prudence is 3.62 ahead.",
    "To have a chance, Lord Dreary would need 10 for Wit, 10 for Looks or 9 for Fortune.",
  ]
}

test "every tab fits a phone, even with long names" {
  set_time_limit(120s)
  tab = open_tab("/")
  tab.resize(360, 740)
  tab.click("Edit")
  for field in ["Title", "Second quality", "Third quality", "Name of contestant 1"] {
    tab.type(field, "Willingness to do the washing up")
  }

  labels = tab.bounding_boxes(css(".corner"))
  expect not labels[1].overlaps(labels[2])
  for room in ["Edit", "Scores", "Portraits"] {
    tab.click(room)
    expect not tab.overflows_horizontally(css("html"))
  }
}

test "the page survives a visitor who does things at random" {
  set_time_limit(5m)
  open_tab("/").run_random_steps(300)
}
