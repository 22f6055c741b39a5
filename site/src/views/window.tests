import test_tabs { BoundingBox, BrowserTab, css, open_blank_tab, open_tab, wait }
import ../helpers {
  attribute_of, drag_to, friend, friends, open_contest, open_in_fives, open_link, party, point_at,
  spot, weights,
}
import ../rules/contest { Contest, Glass }

with test_tabs

test "each suitor who can win has a pane, and the other two have none" {
  tab = open_tab("/")
  expect tab.count(css(".pane")) == 7
  expect tab.count(css("[data-owners='Dame Prudence']")) == 1
  expect tab.count(css("[data-owners*='Middling'], [data-owners*='Dreary']")) == 0
}

test "a pane has its owner's color and corners" {
  tab = open_tab("/")

  // Prince Florian's corners are at 2:5:0, 1:2:1, 0:5:2 and 0:1:0.
  expect tab.attribute(css(".pane:has([fill='#3577e6']) .leading"), "d")
    == "M71.4,309.3 187.5,324.8 142.9,433.0 0.0,433.0Z"
}

test "the ring marks the balance, and the panes of those who lead there are lit" {
  tab = open_tab("/")
  tab.type("Weight of Wit", "60")
  expect tab.attribute(css(".ring"), "transform") == "translate(250.0 173.2)"
  expect tab.attribute(css(".pane.lit"), "data-owners") == "Lady Quill"
  tab.click("Weigh them evenly")
  tab.type("Weight of Looks", "50")
  expect tab.count(css(".pane.lit")) == 3
}

test "the balance follows a drag, even past the edge, and stays where it's let go" {
  tab = open_tab("/")
  point_at(tab, 50.0, 20.0)
  expect weights(tab) == ["33⅓%", "33⅓%", "33⅓%"]
  tab.pointer_down()
  expect weights(tab) == ["50%", "30%", "20%"]
  point_at(tab, 40.0, 95.0)
  tab.pointer_up()
  point_at(tab, 10.0, 10.0)
  expect weights(tab) == ["40%", "0%", "60%"]
}

test "a drag goes to the nearest round balance only while the box is ticked" {
  tab = open_in_fives()
  drag_to(tab, 68.0, 11.0)
  expect weights(tab) == ["70%", "20%", "10%"]
  point_at(tab, 43.0, 21.0)
  tab.pointer_down()
  expect weights(tab) == ["45%", "35%", "20%"]
  point_at(tab, 112.0, -6.0)
  tab.pointer_up()
  expect weights(tab) == ["100%", "0%", "0%"]
  tab.click("In fives")
  drag_to(tab, 68.0, 11.0)
  expect weights(tab) == ["68%", "21%", "11%"]
}

test "the latest finger has the ring, and a canceled touch lets it go" {
  tab = open_blank_tab()
  tab.add_touch_screen()
  tab.visit("/")
  (first, second) = (spot(50.0, 20.0), spot(10.0, 70.0))
  tab.finger_down(css(".window"), first.0, first.1)
  tab.finger_down(css(".window"), second.0, second.1, finger: 2)
  tab.finger_move(css(".window"), first.0, first.1 + 40.0)
  expect weights(tab) == ["10%", "20%", "70%"] and tab.count(css(".held")) == 1
  tab.cancel_touch()
  expect tab.count(css(".held")) == 0
}

test "each pane has its owner's face, which beams while they lead" {
  tab = open_tab("/")
  expect tab.count(css(".medallion")) == 7
  expect tab.attribute(css("[data-owners='Baron Bullion'] .medallion rect"), "fill") == "#f0b020"
  expect tab.attribute(css(".pane:has([data-mood=beaming])"), "data-owners") == "Dame Prudence"
}

test "two qualities' names in capitals don't run into each other" {
  tab = open_tab("/")
  tab.click("Edit")
  tab.type("Second quality", "GOOD WITH CHILDREN")
  tab.type("Third quality", "VALUE FOR MONEY AND WARMTH")
  labels = tab.bounding_boxes(css(".corner"))
  expect not labels[1].overlaps(labels[2])
}

test "the qualities' names stay apart and in the drawing, whatever their letters and length" {
  set_time_limit(120s)
  tab = open_tab("/")
  tab.click("Edit")
  frame = tab.bounding_box(css(".window"))
  for character in ["i", "m", "W", "Ж", "—"] {
    for length in [3, 12, 19, 32] {
      for field in ["First quality", "Second quality", "Third quality"] {
        tab.type(field, character.repeat(length))
      }

      expect tab.texts(css(".corner")) == List.filled(3, character.repeat(length))
      labels = tab.bounding_boxes(css(".corner"))
      expect not labels[1].overlaps(labels[2])
      expect labels.all(it => frame.x <= it.x and it.x + it.width <= frame.x + frame.width)
    }
  }
}

test "on a phone, each weight can be read beside its corner during a drag" {
  set_time_limit(120s)
  long = "W".repeat(32)
  tab = open_link(each(party, Contest { ..party, qualities: [long, long, long] }))
  expect not tab.is_visible(css(".reading"))
  tab.resize(390, 700)
  point_at(tab, 10.0, 10.0)
  tab.pointer_down()
  point_at(tab, 50.0, 20.0)
  expect tab.texts(css(".reading")) == ["50%", "30%", "20%"]
  names = tab.bounding_boxes(css(".corner"))
  for quality, box in tab.bounding_boxes(css(".reading")) {
    name = names[quality]
    expect 0.0 <= box.x and box.x + box.width <= 390.0 and box.height > 12.0
    expect 0.0 <= box.y and box.y + box.height <= tab.bounding_box(css(".exhibit")).y
    expect box.overlaps(BoundingBox {
      ..name,
      width: name.width + 10.0,
      height: name.height + 10.0,
    })
  }
}

test "each friend has a flag at their balance, in every tab" {
  tab = open_link(party)
  for room in ["Scores", "Edit", "Portraits", "Friends"] {
    tab.click(room)
    expect tab.texts(css(".flag")) == ["1 Ann", "2 Bo", "3 Cy"]
  }

  for i, (top, right) in [(70.0, 10.0), (10.0, 20.0), (20.0, 70.0)] {
    (x, y) = spot(top, right)
    pole = attribute_of(tab, ".flags > path:nth-of-type({i + 1})", "d")
    expect pole.starts_with("M{x.to_fixed(1)},{y.to_fixed(1)} ")
  }

  tab.click("Remove Ann")
  tab.type("Name of friend 2", "")
  expect tab.texts(css(".flag")) == ["1 Bo", "Friend 2"]
}

test "a flag leaves out its number just if its name already says it" {
  named = ["Ann", "Friend 2", "   "].map(name => friend(name, [1, 1, 1]))
  tab = open_link(Contest { ..party, friends: named })
  expect tab.texts(css(".flag")) == ["1 Ann", "Friend 2", "Friend 3"]
  tab.click("Friends")
  tab.click("Remove Ann")
  expect tab.texts(css(".flag")) == ["1 Friend 2", "Friend 2"]
}

test "the flags' lettering is larger up to 1100 pixels, and follows the page's width" {
  tab = open_link(party)
  for (width, size) in [(1101, 15), (1100, 22), (1101, 15)] {
    tab.resize(width, 800)
    wait(100ms)
    expect attribute_of(tab, ".window", "style").contains("font-size: {size}px")
  }
}

test "a drag that begins on a flag moves the balance, and no flag" {
  tab = open_link(party)
  tab.click("Friends")
  (rows, flown) = (friends(tab), tab.bounding_boxes(css(".flag")))
  point_at(tab, 75.0, 12.0)
  tab.pointer_down()
  expect weights(tab) == ["75%", "13%", "12%"] and flown[0].overlaps(tab.bounding_box(css(".spot")))
  point_at(tab, 50.0, 20.0)
  tab.pointer_up()
  expect weights(tab) == ["50%", "30%", "20%"]
  expect friends(tab) == rows and tab.bounding_boxes(css(".flag")) == flown
}

test "eight friends at one balance can be told apart, on a phone too" {
  set_time_limit(120s)
  name = each("", "Willingness to do the washing up")
  tab = open_link(Contest { ..party, friends: List.filled(8, friend(name, [1, 1, 1])) })
  for (width, height) in [(1280, 800), (390, 700)] {
    tab.resize(width, height)
    wait(100ms)
    expect tab.texts(css(".flag"))
      == List.filled_by(8, i => if name == "" { "Friend {i + 1}" } else { "{i + 1} {name}" })
    flown = tab.bounding_boxes(css(".flag"))
    for i, flag in flown {
      expect flag.height > 12.0 and not flown[..i].any(other => other.overlaps(flag))
    }
  }
}
