import test_tabs { css, open_tab, wait }
import ../helpers { crowned, sitter, standing }

with test_tabs

test "each plate has an exact score, and shows a tie" {
  tab = open_tab("/")
  expect tab.texts(css(".standing")) == [
    "Tied 4th · 5⅔", "Tied 6th · 5⅓", "8th · 5", "1st · 6⅓", "Tied 2nd · 6", "Tied 2nd · 6",
    "Tied 4th · 5⅔", "Tied 6th · 5⅓", "9th · 3⅓",
  ]
  expect crowned(tab) == ["Dame Prudence"]
}

test "everyone who is level for first has a crown" {
  tab = open_tab("/")
  tab.type("Weight of Looks", "50")
  expect crowned(tab) == ["Prince Florian", "Captain Dash", "Contessa Luxe"]
  expect standing(tab, "Captain Dash") == "Tied 1st · 6.5"
  expect standing(tab, "Dame Prudence") == "4th · 6.25"
}

test "a face falls with its sitter's fortunes" {
  tab = open_tab("/")
  for (percent, mood) in [("100", "beaming"), ("50", "hopeful"), ("34", "wary"), ("0", "glum")] {
    tab.type("Weight of Fortune", percent)
    expect tab.attribute(sitter("Baron Bullion", part: "[data-mood]"), "data-mood") == mood
  }
}

test "a new leader rises to the middle of the top row, and swells" {
  tab = open_tab("/")
  tab.set_reduced_motion(true)
  baron = sitter("Baron Bullion", part: ".frame")
  before = tab.bounding_box(baron)
  tab.type("Weight of Fortune", "100")
  wait(1s)
  (after, wall) = (tab.bounding_box(baron), tab.bounding_box(css(".wall")))
  expect after.width > 1.5 * before.width and after.y + after.height < before.y
  expect ((after.x + after.width / 2.0) - (wall.x + wall.width / 2.0)).abs() < 1.0
}
