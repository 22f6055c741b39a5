import random
import test_tabs { BoundingBox, BrowserTab, css, open_blank_tab, open_tab, wait }
import ../helpers {
  drag_to, friend, friends, open_contest, open_in_fives, open_link, party, point_at, spot, weights,
}
import ../rules/contest { Contest, Glass }
import ../rules/territory
import ../rules/helpers as rule_helpers { covers, letter }
import ../rules/ranking { Marks }

with test_tabs

test "each suitor who can win has a pane, and the other two have none" {
  tab = open_tab("/")
  expect tab.count(css(".pane")) == 7
  expect tab.count(css("[data-owners='Dame Prudence']")) == 1
  expect tab.count(css("[data-owners*='Middling'], [data-owners*='Dreary']")) == 0
}

test "a pane has its owner's color and corners" {
  tab = open_tab("/")

  // Prince Florian's corners are at 2:5:0, 1:2:1, 0:5:2 and 0:1:0.
  expect tab.attribute(css(".pane:has([fill='#3577e6']) .leading"), "d")
    == "M71.4,309.3 187.5,324.8 142.9,433.0 0.0,433.0Z"
}

test "the ring marks the balance, and the panes of those who lead there are lit" {
  tab = open_tab("/")
  tab.type("Weight of Wit", "60")
  expect tab.attribute(css(".ring"), "transform") == "translate(250.0 173.2)"
  expect tab.attribute(css(".pane.lit"), "data-owners") == "Lady Quill"
  tab.click("Weigh them evenly")
  tab.type("Weight of Looks", "50")
  expect tab.count(css(".pane.lit")) == 3
}

test "the balance follows a drag, even past the edge, and stays where it's let go" {
  tab = open_tab("/")
  point_at(tab, 50.0, 20.0)
  expect weights(tab) == ["33⅓%", "33⅓%", "33⅓%"]
  tab.pointer_down()
  expect weights(tab) == ["50%", "30%", "20%"]
  point_at(tab, 40.0, 95.0)
  tab.pointer_up()
  point_at(tab, 10.0, 10.0)
  expect weights(tab) == ["40%", "0%", "60%"]
}

test "a drag goes to the nearest round balance only while the box is ticked" {
  tab = open_in_fives()
  drag_to(tab, 68.0, 11.0)
  expect weights(tab) == ["70%", "20%", "10%"]
  point_at(tab, 43.0, 21.0)
  tab.pointer_down()
  expect weights(tab) == ["45%", "35%", "20%"]
  point_at(tab, 112.0, -6.0)
  tab.pointer_up()
  expect weights(tab) == ["100%", "0%", "0%"]
  tab.click("In fives")
  drag_to(tab, 68.0, 11.0)
  expect weights(tab) == ["68%", "21%", "11%"]
}

test "the latest finger has the ring, and a canceled touch lets it go" {
  tab = open_blank_tab()
  tab.add_touch_screen()
  tab.visit("/")
  (first, second) = (spot(50.0, 20.0), spot(10.0, 70.0))
  tab.finger_down(css(".window"), first.0, first.1)
  tab.finger_down(css(".window"), second.0, second.1, finger: 2)
  tab.finger_move(css(".window"), first.0, first.1 + 40.0)
  expect weights(tab) == ["10%", "20%", "70%"] and tab.count(css(".held")) == 1
  tab.cancel_touch()
  expect tab.count(css(".held")) == 0
}

test "each pane has its owner's face, which beams while they lead" {
  tab = open_tab("/")
  expect tab.count(css(".medallion")) == 7
  expect tab.attribute(css("[data-owners='Baron Bullion'] .medallion rect"), "fill") == "#f0b020"
  expect tab.attribute(css(".pane:has([data-mood=beaming])"), "data-owners") == "Dame Prudence"
}

test "two qualities' names in capitals don't run into each other" {
  tab = open_tab("/")
  tab.click("Edit")
  tab.type("Second quality", "GOOD WITH CHILDREN")
  tab.type("Third quality", "VALUE FOR MONEY AND WARMTH")
  labels = tab.bounding_boxes(css(".corner"))
  expect not labels[1].overlaps(labels[2])
}

test "the qualities' names stay apart and in the drawing, whatever their letters and length" {
  set_time_limit(120s)
  tab = open_tab("/")
  tab.click("Edit")
  frame = tab.bounding_box(css(".window"))
  for character in ["i", "m", "W", "Ж", "—"] {
    for length in [3, 12, 19, 32] {
      for field in ["First quality", "Second quality", "Third quality"] {
        tab.type(field, character.repeat(length))
      }

      expect tab.texts(css(".corner")) == List.filled(3, character.repeat(length))
      labels = tab.bounding_boxes(css(".corner"))
      expect not labels[1].overlaps(labels[2])
      expect labels.all(it => frame.x <= it.x and it.x + it.width <= frame.x + frame.width)
    }
  }
}

test "on a phone, each weight can be read beside its corner during a drag" {
  set_time_limit(120s)
  long = "W".repeat(32)
  tab = open_link(each(party, Contest { ..party, qualities: [long, long, long] }))
  expect not tab.is_visible(css(".reading"))
  tab.resize(390, 700)
  point_at(tab, 10.0, 10.0)
  tab.pointer_down()
  point_at(tab, 50.0, 20.0)
  expect tab.texts(css(".reading")) == ["50%", "30%", "20%"]
  names = tab.bounding_boxes(css(".corner"))
  for quality, box in tab.bounding_boxes(css(".reading")) {
    name = names[quality]
    expect 0.0 <= box.x and box.x + box.width <= 390.0 and box.height > 12.0
    expect 0.0 <= box.y and box.y + box.height <= tab.bounding_box(css(".exhibit")).y
    expect box.overlaps(BoundingBox {
      ..name,
      width: name.width + 10.0,
      height: name.height + 10.0,
    })
  }
}

test "each friend has a flag at their balance, in every tab" {
  tab = open_link(party)
  for room in ["Scores", "Edit", "Portraits", "Friends"] {
    tab.click(room)
    expect tab.texts(css(".flag")) == ["1 Ann", "2 Bo", "3 Cy"]
  }

  for i, (top, right) in [(70.0, 10.0), (10.0, 20.0), (20.0, 70.0)] {
    (x, y) = spot(top, right)
    pole = attribute_of(tab, ".flags > path:nth-of-type({i + 1})", "d")
    expect pole.starts_with("M{x.to_fixed(1)},{y.to_fixed(1)} ")
  }

  tab.click("Remove Ann")
  tab.type("Name of friend 2", "")
  expect tab.texts(css(".flag")) == ["1 Bo", "Friend 2"]
}

test "a drag that begins on a flag moves the balance, and no flag" {
  tab = open_link(party)
  tab.click("Friends")
  (rows, flown) = (friends(tab), tab.bounding_boxes(css(".flag")))
  point_at(tab, 75.0, 12.0)
  tab.pointer_down()
  expect weights(tab) == ["75%", "13%", "12%"] and flown[0].overlaps(tab.bounding_box(css(".spot")))
  point_at(tab, 50.0, 20.0)
  tab.pointer_up()
  expect weights(tab) == ["50%", "30%", "20%"]
  expect friends(tab) == rows and tab.bounding_boxes(css(".flag")) == flown
}

test "eight friends at one balance can be told apart, on a phone too" {
  set_time_limit(120s)
  name = each("", "Willingness to do the washing up")
  tab = open_link(Contest { ..party, friends: List.filled(8, friend(name, [1, 1, 1])) })
  for (width, height) in [(1280, 800), (390, 700)] {
    tab.resize(width, height)
    wait(100ms)
    expect tab.texts(css(".flag"))
      == List.filled_by(8, i => if name == "" { "Friend {i + 1}" } else { "{i + 1} {name}" })
    flown = tab.bounding_boxes(css(".flag"))
    for i, flag in flown {
      expect flag.height > 12.0 and not flown[..i].any(other => other.overlaps(flag))
    }
  }
}

// A shape in the drawing, which is painted as far as `reach` on each side of its outline.
data Coat { color: Text, shape: Polygon, reach: F64, is_filled: Bool = false }

fn number(text: Str) -> F64 { text.to_float() else panic("'{text}' isn't a number") }

fn attribute_of(tab: BrowserTab, selector: Str, name: Str) -> Text {
  tab.attribute(css(selector), name) else panic("{selector} has no {name}")
}

fn shape_of(tab: BrowserTab, path: Str) -> Polygon {
  outline = attribute_of(tab, path, "d")
  Polygon(outline[1..outline.size - 1].split(' ').list().map(pair => {
    (x, y) = pair.cut(',')
    Point { x: number(x), y: number(y else "") }
  }))
}

// What the window has drawn, from the bottom up. A pane's shards are read as one sheet.
fn coats(tab: BrowserTab) -> List<Coat> {
  var found = List<Coat>()
  for i in 1..=tab.count(css(".window > g")) {
    group = ".window > g:nth-of-type({i})"
    if tab.count(css("{group} > .leading")) > 0 {
      shape = shape_of(tab, "{group} > .leading")
      color = attribute_of(tab, "{group} > path:first-of-type", "fill")
      found.push(Coat { color, shape, reach: 0.0, is_filled: true })
      found.push(Coat { color: "lead", shape, reach: 2.5 })
    }

    for layer in 1..=tab.count(css("{group} > .seam")) {
      path = "{group} > path:nth-of-type({layer})"
      reach = number(attribute_of(tab, path, "stroke-width")) / 2.0
      found.push(Coat {
        color: attribute_of(tab, path, "stroke"),
        shape: shape_of(tab, path),
        reach,
      })
    }

    found += tags(tab, group)
  }

  found
}

// A pin's label is read at its largest, as a block in the color of each contestant that it names.
fn tags(tab: BrowserTab, group: Str) -> List<Coat> {
  count = tab.count(css("{group} .tag"))
  List.filled_by(count, i => {
    [x, y, width, height] = ["x", "y", "width", "height"].map(
      it => number(attribute_of(tab, "{group} > :last-child", it))
    ) else panic("there are four")
    (left, right) = (x + width * F64(i) / F64(count), x + width * F64(i + 1) / F64(count))
    shape =
      Polygon([left, right].flat_map(side => [y, y + height].map(it => Point { x: side, y: it })))
    name = tab.texts(css("{group} .tag"))[i]
    Coat { color: Glass.all[name[0] - 'A'].color, shape, reach: 0.0, is_filled: true }
  })
}

fn Coat.paints(self, point: Point) -> Bool {
  if @is_filled { return covers(@shape, point) }
  @shape.edges().any(((from, to)) => {
    steps = from.distance_to(to).ceil().to_int_clamped(1, 500)
    List
      .filled_by(steps + 1, i => from + (to - from) * (F64(i) / F64(steps)))
      .any(dab => dab.distance_to(point) <= @reach)
  })
}

// Whether a patch of this color is left on top, near the middle of something that has it.
fn can_be_seen(color: Str, drawn: [Coat]) -> Bool {
  for coat in drawn.filter(it => it.color == color) {
    var patch = 0
    for x in -10..=10 {
      for y in -10..=10 {
        point = coat.shape.center() + Point { x: F64(x), y: F64(y) }
        if drawn.last_where(it => it.paints(point))?.color == color { patch += 1 }
        if patch == 12 { return true }
      }
    }
  }

  false
}

// E and F each win outright in a speck near the middle.
const two_specks: List<Marks> = [
  [2, 4, 9],
  [4, 2, 9],
  [2, 5, 8],
  [6, 0, 10],
  [8, 3, 5],
  [7, 2, 7],
  [10, 4, 2],
  [0, 10, 5],
]

test "a speck of territory can be seen, though the speck beside it is drawn wider" {
  drawn = coats(open_contest(two_specks))
  expect can_be_seen(Glass.all[5].color, drawn)
  expect can_be_seen(Glass.all[4].color, drawn)
}

test "two panes that would be hidden have a pin each, which is a label and not a bead" {
  field: List<Marks> = [
    [1, 5, 10],
    [3, 9, 4],
    [4, 5, 7],
    [1, 8, 6],
    [4, 8, 4],
    [2, 10, 4],
    [5, 10, 0],
    [8, 2, 6],
  ]
  tab = open_contest(field)
  expect tab.count(css(".pin")) == 2 and tab.count(css(".pin .seam")) == 0
  for who in [1, 4] {
    expect tab.count(css(".pin .tag", text: letter(who))) == 1
    expect can_be_seen(Glass.all[who].color, coats(tab))
  }
}

// Whether two small panes are nearly on top of each other.
fn has_close_specks(panes: [Pane]) -> Bool {
  small = panes.map(pane => pane.shape).filter(it => it.clearance() < 6.0)
  for i, shape in small {
    if small[..i].any(it => it.center().distance_to(shape.center()) < 9.0) { return true }
  }

  false
}

// The owners of the panes whose middles are under a thread or a bead that's drawn later.
fn buried(panes: [Pane]) -> List<Size> {
  var found = List<Size>()
  for i, pane in panes {
    middle = pane.shape.center()
    if panes[i + 1..].any(it => it.is_sliver() and it.shape.distance_to(middle) < 6.0) {
      found += pane.owners
    }
  }

  found
}

// Draws close contests until one has a window that's crowded.
fn crowded_field(seed: Int, is_crowded: fn([Pane]) -> Bool) -> List<Marks> {
  var dice = random.new(seed)
  loop {
    var field = List<Marks>()
    while field.size < 6 + seed % 7 {
      marks: Marks = [dice.below(11), dice.below(11), dice.below(11)]
      if marks.sum() is 15 | 16 and not field.has(marks) { field.push(marks) }
    }

    if is_crowded(glazing.window(none, field)) { return field }
  }
}

test "everyone who has territory can be seen in a crowded window, and nobody else can" {
  set_time_limit(120s)
  field = crowded_field(each(0..28), has_close_specks)
  drawn = coats(open_contest(field))
  seen = Glass.all.filter(glass => can_be_seen(glass.color, drawn))
  expect seen == territory.contenders(field).map(who => Glass.all[who])
}

test "however many panes are buried, each has a pin, and its owner can be seen" {
  set_time_limit(120s)
  field = crowded_field(each(0..14), panes => buried(panes).size >= 2)
  tab = open_contest(field)
  drawn = coats(tab)
  for who in buried(glazing.window(none, field)) {
    expect tab.count(css(".pin .tag", text: letter(who))) == 1
    expect can_be_seen(Glass.all[who].color, drawn)
  }
}
