import test_tabs { BoundingBox, css, open_tab, wait }
import ../helpers { attribute_of, friend, friends, open_link, party, point_at, spot, weights }
import ../rules/contest { Contest }

with test_tabs

test "each friend has a flag at their balance, in every tab" {
  tab = open_link(party)
  for room in ["Scores", "Edit", "Portraits", "Friends"] {
    tab.click(room)
    expect tab.texts(css(".flag")) == ["1 Ann", "2 Bo", "3 Cy"]
  }

  for i, (top, right) in [(70.0, 10.0), (10.0, 20.0), (20.0, 70.0)] {
    (x, y) = spot(top, right)
    pole = attribute_of(tab, ".flags > path:nth-of-type({i + 1})", "d")
    expect pole.starts_with("M{x.to_fixed(1)},{y.to_fixed(1)} ")
  }

  tab.click("Remove Ann")
  tab.type("Name of friend 2", "")
  expect tab.texts(css(".flag")) == ["1 Bo", "Friend 2"]
}

test "a flag leaves out its number just if its name already says it" {
  named = ["Ann", "Friend 2", "   "].map(name => friend(name, [1, 1, 1]))
  tab = open_link(Contest { ..party, friends: named })
  expect tab.texts(css(".flag")) == ["1 Ann", "Friend 2", "Friend 3"]
  tab.click("Friends")
  tab.click("Remove Ann")
  expect tab.texts(css(".flag")) == ["1 Friend 2", "Friend 2"]
}

test "the flags' lettering is larger up to 1100 pixels, and follows the page's width" {
  tab = open_link(party)
  for (width, size) in [(1101, 15), (1100, 22), (1101, 15)] {
    tab.resize(width, 800)
    wait(100ms)
    expect attribute_of(tab, ".window", "style").contains("font-size: {size}px")
  }
}

test "a drag that begins on a flag moves the balance, and no flag" {
  tab = open_link(party)
  tab.click("Friends")
  (rows, flown) = (friends(tab), tab.bounding_boxes(css(".flag")))
  point_at(tab, 75.0, 12.0)
  tab.pointer_down()
  expect weights(tab) == ["75%", "13%", "12%"] and flown[0].overlaps(tab.bounding_box(css(".spot")))
  point_at(tab, 50.0, 20.0)
  tab.pointer_up()
  expect weights(tab) == ["50%", "30%", "20%"]
  expect friends(tab) == rows and tab.bounding_boxes(css(".flag")) == flown
}

test "eight friends at one balance can be told apart, on a phone too" {
  set_time_limit(120s)
  name = each("", "Willingness to do the washing up")
  tab = open_link(Contest { ..party, friends: List.filled(8, friend(name, [1, 1, 1])) })
  for (width, height) in [(1280, 800), (390, 700)] {
    tab.resize(width, height)
    wait(100ms)
    expect tab.texts(css(".flag"))
      == List.filled_by(8, i => if name == "" { "Friend {i + 1}" } else { "{i + 1} {name}" })
    flown = tab.bounding_boxes(css(".flag"))
    for i, flag in flown {
      expect flag.height > 12.0 and not flown[..i].any(other => other.overlaps(flag))
    }
  }
}
