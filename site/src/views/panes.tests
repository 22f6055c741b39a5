import test_tabs { css, open_tab }

with test_tabs

test "each suitor who can win has a pane, and the other two have none" {
  tab = open_tab("/")
  expect tab.count(css(".pane")) == 7
  expect tab.count(css("[data-owners='Dame Prudence']")) == 1
  expect tab.count(css("[data-owners*='Middling'], [data-owners*='Dreary']")) == 0
}

test "a pane has its owner's color and corners" {
  tab = open_tab("/")

  // Prince Florian's corners are at 2:5:0, 1:2:1, 0:5:2 and 0:1:0.
  expect tab.attribute(css(".pane:has([fill='#3577e6']) .leading"), "d")
    == "M71.4,309.3 187.5,324.8 142.9,433.0 0.0,433.0Z"
}

test "each pane has its owner's face, which beams while they lead" {
  tab = open_tab("/")
  expect tab.count(css(".medallion")) == 7
  expect tab.attribute(css("[data-owners='Baron Bullion'] .medallion rect"), "fill") == "#f0b020"
  expect tab.attribute(css(".pane:has([data-mood=beaming])"), "data-owners") == "Dame Prudence"
}
