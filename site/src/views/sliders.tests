import test_tabs { BrowserTab, css, open_tab, wait }
import ../helpers {
  drag_to, friend, friends, from_menu, in_chromium, link_to, open_in_fives, open_link, party,
  placard, shared_address, sitter, title, weights,
}
import ../rules/contest { Contest }
import ../rules/slider { with_weight }

with test_tabs

test "moving one slider shares the rest between the others" {
  tab = open_tab("/")
  expect weights(tab) == ["33⅓%", "33⅓%", "33⅓%"]
  tab.type("Weight of Wit", "60")
  expect weights(tab) == ["60%", "20%", "20%"]
  tab.type("Weight of Fortune", "60")
  expect weights(tab) == ["30%", "10%", "60%"]
  expect tab.value("Weight of Wit") == "30"
  tab.click("Weigh them evenly")
  expect weights(tab) == ["33⅓%", "33⅓%", "33⅓%"]
}

test "the other weights keep their proportion when a slider goes to the end and back" {
  tab = open_tab("/")
  tab.type("Weight of Wit", "60")
  tab.type("Weight of Fortune", "100")
  expect weights(tab) == ["0%", "0%", "100%"]
  tab.type("Weight of Fortune", "20")
  expect weights(tab) == ["60%", "20%", "20%"]
}

test "in whole percentages, the quality after the one that moved gets more if two are level" {
  tab = open_tab("/")
  for (quality, expected) in [
    ("Wit", "45% 28% 27%"), ("Looks", "27% 45% 28%"), ("Fortune", "28% 27% 45%"),
  ] {
    tab.click("Weigh them evenly")
    tab.type("Weight of {quality}", "45")
    expect weights(tab).join(" ") == expected
  }
}

test "a step out of a corner goes to one quality in whole percentages, and by order in fives" {
  (tab, expected) = if each(true, false) {
    (open_tab("/"), ["99% 0% 1%", "1% 99% 0%", "0% 1% 99%"])
  } else {
    (open_in_fives(), ["95% 5% 0%", "5% 95% 0%", "5% 0% 95%"])
  }

  for quality, name in party.qualities {
    var parts: [balance.Part; 3] = [0; 3]
    parts[quality] = 1
    tab.visit(link_to(party, at: balance.Balance { parts }))
    tab.press_in("Weight of {name}", "left")
    expect weights(tab).join(" ") == expected[quality]
  }
}

test "sliders move in fives, and keep the others' proportion to the end and back" {
  tab = open_in_fives()
  drag_to(tab, 70.0, 10.0)
  tab.press_in("Weight of Wit", "left")
  expect weights(tab) == ["65%", "25%", "10%"]
  tab.type("Weight of Wit", "40")
  expect weights(tab) == ["40%", "40%", "20%"]
  tab.type("Weight of Wit", "100")
  expect weights(tab) == ["100%", "0%", "0%"]
  tab.type("Weight of Wit", "70")
  expect weights(tab) == ["70%", "20%", "10%"]

  drag_to(tab, 50.0, 25.0)
  tab.type("Weight of Fortune", "30")
  expect weights(tab) == ["45%", "25%", "30%"]
  drag_to(tab, 50.0, 25.0)
  tab.type("Weight of Wit", "45")
  expect weights(tab) == ["45%", "30%", "25%"]
}

test "from a weight between two fives, an arrow key goes to the next one" {
  tab = in_chromium(open_in_fives())
  for (from, key, to) in [
    (33, "right", 35), (33, "left", 30), (12, "up", 15), (12, "down", 10), (98, "right", 100),
    (2, "left", 0),
  ] {
    at = balance.Balance { parts: [from, 100 - from, 0] }
    tab.visit(link_to(party, at: at))
    tab.press_in("Weight of Wit", key)
    expect weights(tab) == ["{to}%", "{100 - to}%", "0%"]
  }
}

test "once the box is cleared, a slider shows and moves in whole percentages again" {
  tab = in_chromium(open_in_fives())
  tab.click("Weigh them evenly")
  expect tab.value("Weight of Wit") == "35"
  tab.click("In fives")
  expect tab.value("Weight of Wit") == "33"
  tab.press_in("Weight of Wit", "left")
  expect weights(tab) == ["32%", "34%", "34%"]
}

const wit = "Weight of Wit"

// Where the middle of a thumb is, in pixels from its slider's left end.
fn thumb(tab: BrowserTab, slider: Str) -> F64 {
  percent = tab.value(slider).to_float() else panic("a slider holds a number")
  8.0 + (tab.bounding_box(slider).width - 16.0) * percent / 100.0
}

fn click_thumb(tab: BrowserTab, slider: Str) {
  tab.point_at(slider, thumb(tab, slider), 12.0)
  tab.pointer_down()
  tab.pointer_up()
}

test "in fives, a slider goes to the stop that its thumb is on" {
  set_time_limit(120s)
  tab = open_link(Contest {
    ..party,
    friends: [friend("Ann", [2, 49, 49]), friend("Bo", [98, 1, 1])],
  })

  tab.set_reduced_motion(true)
  tab.click("In fives")
  tab.click("Friends")
  before = friends(tab)

  for key in ["Home", "PageDown"] {
    tab.click("Show Ann")
    tab.press_in("Weight of Looks", "shift+tab")
    expect tab.is_focused(wit) and weights(tab) == ["2%", "49%", "49%"]
    tab.press(key)
    expect weights(tab) == ["0%", "50%", "50%"]
  }

  tab.click("Show Ann")
  tab.point_at(wit, thumb(tab, wit), 12.0)
  tab.pointer_down()
  tab.point_at(wit, -30.0, 12.0)
  tab.pointer_up()
  expect weights(tab) == ["0%", "50%", "50%"]

  for key in ["End", "PageUp"] {
    tab.click("Show Bo")
    tab.press_in(wit, key)
    expect weights(tab) == ["100%", "0%", "0%"]
  }

  tab.click("Weigh them evenly")
  click_thumb(tab, wit)
  expect weights(tab) == ["35%", "35%", "30%"] and friends(tab) == before
}

test "with the box clear, End takes a weight of 99.8% to 100%" {
  at = balance.Balance { parts: [998, 1, 1] }
  tab = in_chromium(open_tab(link_to(party, at: at)))
  tab.press_in(wit, "End")
  expect weights(tab) == ["100%", "0%", "0%"]
  tab.click("Weigh them evenly")
  tab.press_in(wit, "left")
  expect weights(tab) == ["32%", "34%", "34%"]
}

type Pick = home | end | page_down | page_up | left | down | right | up | click | tap | drag

// Uses a slider, and returns the stop that this asks for. The weight is in tenths of a percent.
fn Pick.make(self, tab: BrowserTab, slider: Str, tenths: Int, step: Int) -> Int {
  nearest = (tenths + 5 * step) / (10 * step) * step
  (below, above) = if step == 1 {
    (nearest - 1, nearest + 1)
  } else {
    (5 * (tenths.ceil_div(50) - 1), 5 * (tenths / 50 + 1))
  }

  (key, stop) = match self {
    :home => ("Home", 0)
    :end => ("End", 100)
    :page_down => ("PageDown", nearest - 10)
    :page_up => ("PageUp", nearest + 10)
    :left | :down => (@name, below)
    :right | :up => (@name, above)
    :click => {
      click_thumb(tab, slider)
      return nearest
    }
    :tap | :drag => {
      x = thumb(tab, slider)
      tab.finger_down(slider, x, 12.0)
      is_leftward = nearest < 50
      if self == :drag {
        tab.finger_move(slider, if is_leftward { -30.0 } else { x + 60.0 }, 12.0)
      }

      tab.finger_up()
      return if self == :tap { nearest } else if is_leftward { 0 } else { 100 }
    }
  }

  tab.press_in(slider, key)
  stop.clamp(0, 100)
}

test "every key, click, tap and drag sets the stop that it asks for, from between any two" {
  set_time_limit(5m)
  is_in_fives = each(true, false)
  tab = in_chromium(open_in_fives())
  if not is_in_fives { tab.click("In fives") }

  for i, tenths in [3, 997, 983, 337] {
    quality = i % 3
    var parts: [balance.Part; 3] = [(1000 - tenths) / 3; 3]
    parts[quality] = tenths
    parts[(quality + 1) % 3] = 1000 - tenths - (1000 - tenths) / 3
    at = balance.Balance { parts }
    for pick in Pick.all {
      tab.visit(link_to(party, at: at))
      stop = pick.make(
        tab,
        "Weight of {party.qualities[quality]}",
        tenths,
        if is_in_fives { 5 } else { 1 },
      )
      expected = with_weight(at, quality, stop, if is_in_fives { :fives } else { :ones })
      expect (pick, weights(tab)) == (pick, [0, 1, 2].map(it => "{expected.weight(it).exact()}%"))
    }
  }
}

test "picking the stop that a weight is exactly on leaves its offer open" {
  tab = open_tab("/")
  tab.set_reduced_motion(true)
  tab.click(sitter("Baron Bullion"))
  click_thumb(tab, wit)
  expect weights(tab) == ["13%", "12%", "75%"] and tab.count(css(".verdict")) == 1
}
