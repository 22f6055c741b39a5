import test_tabs { css, open_tab }

with test_tabs

test "every tab fits a phone, even with long names" {
  set_time_limit(120s)
  tab = open_tab("/")
  tab.resize(360, 740)
  tab.click("Edit")
  for field in ["Title", "Second quality", "Third quality", "Name of contestant 1"] {
    tab.type(field, "Willingness to do the washing up")
  }

  labels = tab.bounding_boxes(css(".corner"))
  expect not labels[1].overlaps(labels[2])
  for room in ["Edit", "Scores", "Portraits"] {
    tab.click(room)
    expect not tab.overflows_horizontally(css("html"))
  }
}

test "the page survives a visitor who does things at random" {
  set_time_limit(5m)
  open_tab("/").run_random_steps(300)
}
