import test_tabs { css, open_blank_tab, open_tab }
import ../helpers { point_at, spot, weights }

with test_tabs

test "each suitor who can win has a pane, and the other two have none" {
  tab = open_tab("/")
  expect tab.count(css(".pane")) == 7
  expect tab.count(css("[data-owners='Dame Prudence']")) == 1
  expect tab.count(css("[data-owners*='Middling'], [data-owners*='Dreary']")) == 0
}

test "a pane has its owner's color and corners" {
  tab = open_tab("/")

  // Prince Florian's corners are at 2:5:0, 1:2:1, 0:5:2 and 0:1:0.
  expect tab.attribute(css(".pane:has([fill='#3577e6']) .leading"), "d")
    == "M71.4,309.3 187.5,324.8 142.9,433.0 0.0,433.0Z"
}

test "the ring marks the balance, and the panes of those who lead there are lit" {
  tab = open_tab("/")
  tab.type("Weight of Wit", "60")
  expect tab.attribute(css(".ring"), "transform") == "translate(250.0 173.2)"
  expect tab.attribute(css(".pane.lit"), "data-owners") == "Lady Quill"
  tab.click("Weigh them evenly")
  tab.type("Weight of Looks", "50")
  expect tab.count(css(".pane.lit")) == 3
}

test "the balance follows a drag, even past the edge, and stays where it's let go" {
  tab = open_tab("/")
  point_at(tab, 50.0, 20.0)
  expect weights(tab) == ["33⅓%", "33⅓%", "33⅓%"]
  tab.pointer_down()
  expect weights(tab) == ["50%", "30%", "20%"]
  point_at(tab, 40.0, 95.0)
  tab.pointer_up()
  point_at(tab, 10.0, 10.0)
  expect weights(tab) == ["40%", "0%", "60%"]
}

test "the latest finger has the ring, and a canceled touch lets it go" {
  tab = open_blank_tab()
  tab.add_touch_screen()
  tab.visit("/")
  (first, second) = (spot(50.0, 20.0), spot(10.0, 70.0))
  tab.finger_down(css(".window"), first.0, first.1)
  tab.finger_down(css(".window"), second.0, second.1, finger: 2)
  tab.finger_move(css(".window"), first.0, first.1 + 40.0)
  expect weights(tab) == ["10%", "20%", "70%"] and tab.count(css(".held")) == 1
  tab.cancel_touch()
  expect tab.count(css(".held")) == 0
}

test "each pane has its owner's face, which beams while they lead" {
  tab = open_tab("/")
  expect tab.count(css(".medallion")) == 7
  expect tab.attribute(css("[data-owners='Baron Bullion'] .medallion rect"), "fill") == "#f0b020"
  expect tab.attribute(css(".pane:has([data-mood=beaming])"), "data-owners") == "Dame Prudence"
}
