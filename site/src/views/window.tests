import test_tabs { BoundingBox, BrowserTab, css, open_blank_tab, open_tab, wait }
import ../helpers {
  attribute_of, drag_to, friend, friends, open_contest, open_in_fives, open_link, party, point_at,
  spot, weights,
}

with test_tabs

test "the ring marks the balance, and the panes of those who lead there are lit" {
  tab = open_tab("/")
  tab.type("Weight of Wit", "60")
  expect tab.attribute(css(".ring"), "transform") == "translate(250.0 173.2)"
  expect tab.attribute(css(".pane.lit"), "data-owners") == "Lady Quill"
  tab.click("Weigh them evenly")
  tab.type("Weight of Looks", "50")
  expect tab.count(css(".pane.lit")) == 3
}

test "the balance follows a drag, even past the edge, and stays where it's let go" {
  tab = open_tab("/")
  point_at(tab, 50.0, 20.0)
  expect weights(tab) == ["33⅓%", "33⅓%", "33⅓%"]
  tab.pointer_down()
  expect weights(tab) == ["50%", "30%", "20%"]
  point_at(tab, 40.0, 95.0)
  tab.pointer_up()
  point_at(tab, 10.0, 10.0)
  expect weights(tab) == ["40%", "0%", "60%"]
}

test "a drag goes to the nearest round balance only while the box is ticked" {
  tab = open_in_fives()
  drag_to(tab, 68.0, 11.0)
  expect weights(tab) == ["70%", "20%", "10%"]
  point_at(tab, 43.0, 21.0)
  tab.pointer_down()
  expect weights(tab) == ["45%", "35%", "20%"]
  point_at(tab, 112.0, -6.0)
  tab.pointer_up()
  expect weights(tab) == ["100%", "0%", "0%"]
  tab.click("In fives")
  drag_to(tab, 68.0, 11.0)
  expect weights(tab) == ["68%", "21%", "11%"]
}

test "the latest finger has the ring, and a canceled touch lets it go" {
  tab = open_blank_tab()
  tab.add_touch_screen()
  tab.visit("/")
  (first, second) = (spot(50.0, 20.0), spot(10.0, 70.0))
  tab.finger_down(css(".window"), first.0, first.1)
  tab.finger_down(css(".window"), second.0, second.1, finger: 2)
  tab.finger_move(css(".window"), first.0, first.1 + 40.0)
  expect weights(tab) == ["10%", "20%", "70%"] and tab.count(css(".held")) == 1
  tab.cancel_touch()
  expect tab.count(css(".held")) == 0
}
