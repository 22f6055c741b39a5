// Whoever has territory can be seen on the glass. A test tab has no pixels to read, so these tests
// have a model of painting, which works out what's left on top from the shapes that were drawn.
import random
import test_tabs { BrowserTab, css }
import ../helpers { attribute_of, open_contest }
import ../rules/contest { Glass }
import ../rules/glazing { Pane }
import ../rules/helpers as rule_helpers { covers, letter }
import ../rules/polygon { Point, Polygon }
import ../rules/ranking { Marks }
import ../rules/territory

with test_tabs

// A shape in the drawing, which is painted as far as `reach` on each side of its outline.
data Coat { color: Text, shape: Polygon, reach: F64, is_filled: Bool = false }

fn number(text: Str) -> F64 { text.to_float() else panic("'{text}' isn't a number") }

fn shape_of(tab: BrowserTab, path: Str) -> Polygon {
  outline = attribute_of(tab, path, "d")
  Polygon(outline[1..outline.size - 1].split(' ').list().map(pair => {
    (x, y) = pair.cut(',')
    Point { x: number(x), y: number(y else "") }
  }))
}

// What the window has drawn, from the bottom up. A pane's shards are read as one sheet.
fn coats(tab: BrowserTab) -> List<Coat> {
  var found = List<Coat>()
  for i in 1..=tab.count(css(".window > g")) {
    group = ".window > g:nth-of-type({i})"
    if tab.count(css("{group} > .leading")) > 0 {
      shape = shape_of(tab, "{group} > .leading")
      color = attribute_of(tab, "{group} > path:first-of-type", "fill")
      found.push(Coat { color, shape, reach: 0.0, is_filled: true })
      found.push(Coat { color: "lead", shape, reach: 2.5 })
    }

    for layer in 1..=tab.count(css("{group} > .seam")) {
      path = "{group} > path:nth-of-type({layer})"
      reach = number(attribute_of(tab, path, "stroke-width")) / 2.0
      found.push(Coat {
        color: attribute_of(tab, path, "stroke"),
        shape: shape_of(tab, path),
        reach,
      })
    }

    found += tags(tab, group)
  }

  found
}

// A pin's label is read at its largest, as a block in the color of each contestant that it names.
fn tags(tab: BrowserTab, group: Str) -> List<Coat> {
  count = tab.count(css("{group} .tag"))
  List.filled_by(count, i => {
    [x, y, width, height] = ["x", "y", "width", "height"].map(
      it => number(attribute_of(tab, "{group} > :last-child", it))
    ) else panic("there are four")
    (left, right) = (x + width * F64(i) / F64(count), x + width * F64(i + 1) / F64(count))
    shape =
      Polygon([left, right].flat_map(side => [y, y + height].map(it => Point { x: side, y: it })))
    name = tab.texts(css("{group} .tag"))[i]
    Coat { color: Glass.all[name[0] - 'A'].color, shape, reach: 0.0, is_filled: true }
  })
}

fn Coat.paints(self, point: Point) -> Bool {
  if @is_filled { return covers(@shape, point) }
  @shape.edges().any(((from, to)) => {
    steps = from.distance_to(to).ceil().to_int_clamped(1, 500)
    List
      .filled_by(steps + 1, i => from + (to - from) * (F64(i) / F64(steps)))
      .any(dab => dab.distance_to(point) <= @reach)
  })
}

// Whether a patch of this color is left on top, near the middle of something that has it.
fn can_be_seen(color: Str, drawn: [Coat]) -> Bool {
  for coat in drawn.filter(it => it.color == color) {
    var patch = 0
    for x in -10..=10 {
      for y in -10..=10 {
        point = coat.shape.center() + Point { x: F64(x), y: F64(y) }
        if drawn.last_where(it => it.paints(point))?.color == color { patch += 1 }
        if patch == 12 { return true }
      }
    }
  }

  false
}

// E and F each win outright in a speck near the middle.
const two_specks: List<Marks> = [
  [2, 4, 9],
  [4, 2, 9],
  [2, 5, 8],
  [6, 0, 10],
  [8, 3, 5],
  [7, 2, 7],
  [10, 4, 2],
  [0, 10, 5],
]

test "a speck of territory can be seen, though the speck beside it is drawn wider" {
  drawn = coats(open_contest(two_specks))
  expect can_be_seen(Glass.all[5].color, drawn)
  expect can_be_seen(Glass.all[4].color, drawn)
}

test "two panes that would be hidden have a pin each, which is a label and not a bead" {
  field: List<Marks> = [
    [1, 5, 10],
    [3, 9, 4],
    [4, 5, 7],
    [1, 8, 6],
    [4, 8, 4],
    [2, 10, 4],
    [5, 10, 0],
    [8, 2, 6],
  ]
  tab = open_contest(field)
  expect tab.count(css(".pin")) == 2 and tab.count(css(".pin .seam")) == 0
  for who in [1, 4] {
    expect tab.count(css(".pin .tag", text: letter(who))) == 1
    expect can_be_seen(Glass.all[who].color, coats(tab))
  }
}

// Whether two small panes are nearly on top of each other.
fn has_close_specks(panes: [Pane]) -> Bool {
  small = panes.map(pane => pane.shape).filter(it => it.clearance() < 6.0)
  for i, shape in small {
    if small[..i].any(it => it.center().distance_to(shape.center()) < 9.0) { return true }
  }

  false
}

// The owners of the panes whose middles are under a thread or a bead that's drawn later.
fn buried(panes: [Pane]) -> List<Size> {
  var found = List<Size>()
  for i, pane in panes {
    middle = pane.shape.center()
    if panes[i + 1..].any(it => it.is_sliver() and it.shape.distance_to(middle) < 6.0) {
      found += pane.owners
    }
  }

  found
}

// Draws close contests until one has a window that's crowded.
fn crowded_field(seed: Int, is_crowded: fn([Pane]) -> Bool) -> List<Marks> {
  var dice = random.new(seed)
  loop {
    var field = List<Marks>()
    while field.size < 6 + seed % 7 {
      marks: Marks = [dice.below(11), dice.below(11), dice.below(11)]
      if marks.sum() is 15 | 16 and not field.has(marks) { field.push(marks) }
    }

    if is_crowded(glazing.window(none, field)) { return field }
  }
}

test "everyone who has territory can be seen in a crowded window, and nobody else can" {
  set_time_limit(120s)
  field = crowded_field(each(0..28), has_close_specks)
  drawn = coats(open_contest(field))
  seen = Glass.all.filter(glass => can_be_seen(glass.color, drawn))
  expect seen == territory.contenders(field).map(who => Glass.all[who])
}

test "however many panes are buried, each has a pin, and its owner can be seen" {
  set_time_limit(120s)
  field = crowded_field(each(0..14), panes => buried(panes).size >= 2)
  tab = open_contest(field)
  drawn = coats(tab)
  for who in buried(glazing.window(none, field)) {
    expect tab.count(css(".pin .tag", text: letter(who))) == 1
    expect can_be_seen(Glass.all[who].color, drawn)
  }
}
