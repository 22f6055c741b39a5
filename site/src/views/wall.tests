import test_tabs { BrowserTab, css, open_tab, wait }
import ../helpers { crowned, open_named, sitter, standing }
import ../rules/samples

with test_tabs

test "each plate has an exact score, and shows a tie" {
  tab = open_tab("/")
  expect tab.texts(css(".standing")) == [
    "Tied 4th · 5⅔", "Tied 6th · 5⅓", "8th · 5", "1st · 6⅓", "Tied 2nd · 6", "Tied 2nd · 6",
    "Tied 4th · 5⅔", "Tied 6th · 5⅓", "9th · 3⅓",
  ]
  expect crowned(tab) == ["Dame Prudence"]
}

test "everyone who is level for first has a crown" {
  tab = open_tab("/")
  tab.type("Weight of Looks", "50")
  expect crowned(tab) == ["Prince Florian", "Captain Dash", "Contessa Luxe"]
  expect standing(tab, "Captain Dash") == "Tied 1st · 6.5"
  expect standing(tab, "Dame Prudence") == "4th · 6.25"
}

test "a face falls with its sitter's fortunes" {
  tab = open_tab("/")
  for (percent, mood) in [("100", "beaming"), ("50", "hopeful"), ("34", "wary"), ("0", "glum")] {
    tab.type("Weight of Fortune", percent)
    expect tab.attribute(sitter("Baron Bullion", part: "[data-mood]"), "data-mood") == mood
  }
}

test "a new leader rises to the middle of the top row, and swells" {
  tab = open_tab("/")
  tab.set_reduced_motion(true)
  baron = sitter("Baron Bullion", part: ".frame")
  before = tab.bounding_box(baron)
  tab.type("Weight of Fortune", "100")
  wait(1s)
  (after, wall) = (tab.bounding_box(baron), tab.bounding_box(css(".wall")))
  expect after.width > 1.5 * before.width and after.y + after.height < before.y
  expect ((after.x + after.width / 2.0) - (wall.x + wall.width / 2.0)).abs() < 1.0
}

test "nine portraits hang in three rows up to 600 pixels, and follow the page's width" {
  tab = open_tab("/")
  tab.set_reduced_motion(true)
  for (width, rows) in [(601, 2), (600, 3), (601, 2)] {
    tab.resize(width, 800)
    wait(1s)
    tops = tab.bounding_boxes(css(".plate")).map(plate => plate.y.to_fixed(0))
    expect Set.of(tops).size == rows
  }
}

const tunbridge = "Royal Tunbridge Wells"

fn open_twelve(name_of: fn(Size) -> Text, width: Int, height: Int) -> BrowserTab {
  field = samples.suitors.field() + [[6, 6, 4], [9, 5, 1], [1, 9, 5]]
  tab = open_named(List.filled_by(12, who => (name_of(who), field[who])))
  tab.set_reduced_motion(true)
  tab.resize(width, height)
  tab
}

// Looks at the wall from the middle of the glass, and then from each corner.
fn at_each_extreme(tab: BrowserTab, look: fn()) {
  look()
  for quality in ["X", "Y", "Z"] {
    tab.type("Weight of {quality}", "100")
    look()
  }
}

test "at 1280 by 800, all twelve plates are in view, however long the names" {
  set_time_limit(120s)
  name = each("Ada", "Willingness to do the washing up")
  tab = open_twelve(_ => name, 1280, 800)
  at_each_extreme(tab, () => {
    plates = tab.bounding_boxes(css(".plate"))
    expect tab.bounding_box(css("h1")).y >= 0.0 and plates.size == 12
    expect plates.all(plate => plate.y + plate.height <= 800.0)
  })
}

test "on a phone, a long name can be read in full, wherever it hangs" {
  set_time_limit(120s)
  tab = open_twelve(who => if who == 5 { tunbridge } else { "Ada" }, 390, 700)
  at_each_extreme(tab, () => {
    // The inner box holds every line, including any that's cut off.
    shown = tab.bounding_box(sitter(tunbridge, part: ".name"))
    words = tab.bounding_box(sitter(tunbridge, part: ".name > span"))
    expect words.width <= shown.width + 1.0 and words.height <= shown.height + 2.0
  })
}

test "a name takes two lines at most, and its plate stays clear of the other portraits" {
  set_time_limit(120s)
  tab = open_twelve(_ => "W".repeat(32), each(320, 390, 620, 870, 1280), 800)
  wall = tab.bounding_box(css(".wall"))
  (plates, frames) = (tab.bounding_boxes(css(".plate")), tab.bounding_boxes(css(".frame")))
  for who, name in tab.bounding_boxes(css(".name")) {
    plate = plates[who]
    expect 0.5 * plate.height < name.height < 0.7 * plate.height
    expect plate.y + plate.height < wall.y + wall.height
    expect not frames.any(it => it.overlaps(plate))
      and not plates[..who].any(it => it.overlaps(plate))
  }
}
