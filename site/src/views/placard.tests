import test_tabs { BrowserTab, css, open_tab, wait }
import ../helpers { crowned, open_contest, open_in_fives, open_named, placard, sitter, weights }
import ../rules/helpers as rule_helpers { letter }
import ../rules/ranking { Marks }
import ../rules/territory
import ../rules/verdict

with test_tabs

fn total_weight(tab: BrowserTab) -> Int {
  weights(tab).sum(weight => weight.replace("%", "").to_int() else panic("not a whole number"))
}

test "the placard says who is winning, and by how much" {
  tab = open_tab("/")
  expect placard(tab)[1]
    == "Dame Prudence comes first with 6⅓, which is ⅓ ahead of Captain Dash and Contessa Luxe."
  tab.type("Weight of Looks", "50")
  expect placard(tab)[1]
    == "Prince Florian, Captain Dash and Contessa Luxe are level for first, on 6.5."
}

test "clicking anyone who has a pane crowns them alone" {
  set_time_limit(120s)
  tab = open_tab("/")
  for name in tab.texts(css(".name"))[..7] {
    tab.click(sitter(name))
    wait(1s)
    expect crowned(tab) == [name]
  }
}

test "a glide keeps the weights whole, and ends where the placard says" {
  tab = open_tab("/")
  tab.type("Weight of Wit", "0")
  tab.click(sitter("Lady Quill"))
  always(() => total_weight(tab) == 100, () => wait(450ms))
  expect crowned(tab) == ["Dame Prudence"]
  always(() => total_weight(tab) == 100, () => wait(550ms))
  expect weights(tab) == ["70%", "15%", "15%"]
  expect placard(tab) == [
    "Lady Quill is plainly the best",
    "Simply count Wit for 70%, Looks for 15% and Fortune for 15%. Then Lady Quill comes first with 8.05, which is 0.95 ahead of Captain Dash.",
  ]
}

test "moving the balance stops a glide, and withdraws its offer" {
  tab = open_tab("/")
  tab.click(sitter("Lady Quill"))
  wait(300ms)
  expect tab.count(css(".verdict")) == 1
  tab.type("Weight of Fortune", "100")
  wait(1s)
  expect weights(tab) == ["0%", "0%", "100%"] and tab.count(css(".verdict")) == 0
}

test "a second click takes over from the first" {
  tab = open_tab("/")
  tab.click(sitter("Lady Quill"))
  wait(300ms)
  tab.press_in(sitter("Baron Bullion"), "enter")
  tab.press("enter")
  wait(1s)
  expect crowned(tab) == ["Baron Bullion"]
  expect tab.is_focused(sitter("Baron Bullion"))
}

test "a verdict is closed by its button or by Escape" {
  tab = open_tab("/")
  tab.click(sitter("Lord Dreary"))
  expect tab.count(css(".verdict")) == 1
  if each(true, false) { tab.click("Close the verdict") } else { tab.press("escape") }
  expect tab.count(css(".verdict")) == 0
}

test "someone who wants less motion is taken straight there" {
  tab = open_tab("/")
  tab.set_reduced_motion(true)
  tab.click(sitter("Lady Quill", part: ".frame"))
  expect weights(tab) == ["70%", "15%", "15%"]
}

test "someone who is outclassed is shown the rivals who beat them, and the balance stays put" {
  tab = open_tab("/")
  tab.click(sitter("Lord Dreary"))
  wait(1s)
  expect placard(tab) == [
    "No flattery can help Lord Dreary",
    "Lady Quill and Dame Prudence each have higher marks for all three qualities.",
    "Here, Dame Prudence is 3 ahead.",
    "To have a chance, Lord Dreary would need 10 for Wit, 10 for Looks or 9 for Fortune.",
  ]
  expect tab.texts(css(".blocker .name")) == ["Lady Quill", "Dame Prudence"]
  expect weights(tab) == ["33⅓%", "33⅓%", "33⅓%"]
}

test "a rival who can never win is named, and gets no glass" {
  tab = open_named([
    ("Ada", [9, 3, 2]),
    ("Ben", [0, 5, 10]),
    ("Cleo", [6, 10, 0]),
    ("Dov", [5, 7, 2]),
    ("Eli", [4, 6, 1]),
  ])
  tab.click(sitter("Eli"))
  expect tab.attribute(css(".window"), "aria-label")
    == "A triangle of every balance, divided among Ada, Ben and Cleo"
  expect tab.count(css(".pane")) == 3 and tab.attribute(css(".pane.lit"), "data-owners") == "Cleo"
  expect tab.texts(css(".sitter:has(.ribbon) .name")) == ["Dov"]
  expect placard(tab) == [
    "No flattery can help Eli",
    "Dov has higher marks for all three qualities.",
    "Here, Dov is 1 ahead.",
    "To have a chance, Eli would need 8 for X, 10 for Y or 6 for Z.",
  ]
}

test "a verdict about a blend divides the glass, and one about being outclassed doesn't" {
  tab = open_tab("/")
  for (name, panes) in [("Lord Dreary", 7), ("Sir Middling", 2), ("Lord Dreary", 7)] {
    tab.click(sitter(name))
    expect tab.count(css(".pane")) == panes
    expect placard(tab)[2].starts_with("The glass now shows who is in the way.") == (panes == 2)
  }
}

test "the glass shows only the blockers while the visitor tries other balances" {
  tab = open_tab("/")
  tab.click(sitter("Sir Middling"))
  expect placard(tab)[1]
    == "A blend of 1 part Lady Quill and 2 parts Contessa Luxe would win on Wit (4⅔ to 4), Looks (6⅔ to 6) and Fortune (6⅓ to 6), so one of them is always ahead."
  expect tab.texts(css(".blocker .name")) == ["Lady Quill", "Contessa Luxe"]
  tab.type("Weight of Fortune", "100")
  expect placard(tab)[2].ends_with("Here, Contessa Luxe is 2 ahead.")
  expect tab.count(css(".pane")) == 2
  expect tab.attribute(css(".pane.lit"), "data-owners") == "Contessa Luxe"
  tab.click("Close the verdict")
  expect tab.count(css(".pane")) == 7 and tab.count(css(".blocker")) == 0
}

test "the placard explains a thread and a bead" {
  tab = open_named([
    ("Edinburgh", [9, 7, 5]),
    ("London", [8, 9, 4]),
    ("Glasgow", [6, 8, 8]),
    ("Bristol", [7, 7, 7]),
    ("Bath", [9, 6, 5]),
    ("Manchester", [5, 9, 7]),
    ("York", [8, 8, 6]),
  ])
  tab.set_frame_rate(4)
  for (name, offer, glass) in [
    ("Bath", "75% 0% 25%", "thread"), ("Bristol", "50% 0% 50%", "bead"),
  ] {
    tab.click(sitter(name))
    wait(2s)
    expect weights(tab).join(" ") == offer
    expect placard(tab)[2..]
      == ["A tie is the best that {name} can do. That's why their glass is only a {glass}."]
  }

  tab.click(sitter("York"))
  expect placard(tab)[0] == "York is plainly the best" and placard(tab).size == 2
}

test "a twin can only tie, and has a pane all the same" {
  tab = open_named([("Ada", [8, 4, 4]), ("Ben", [8, 4, 4]), ("Cleo", [4, 8, 4])])
  tab.click(sitter("Ada"))
  expect placard(tab)[2..] == ["A tie is the best that Ada can do."]
}

test "an offer is in fives only while the box is ticked" {
  set_time_limit(120s)
  tab = open_in_fives()
  tab.click(sitter("Baron Bullion"))
  wait(2s)
  expect weights(tab) == ["15%", "10%", "75%"]
  expect placard(tab)[1..] == [
    "Simply count Wit for 15%, Looks for 10% and Fortune for 75%. Then Baron Bullion comes first with 8.15, which is 0.85 ahead of Raja Riddle.",
  ]
  tab.click(sitter("Captain Dash"))
  wait(2s)
  expect weights(tab) == ["45%", "45%", "10%"]
  expect placard(tab)[1].ends_with("Dash comes first with 7.4, which is 0.8 ahead of Lady Quill.")
  tab.click(sitter("Sir Middling"))
  wait(2s)
  expect placard(tab)[0] == "No flattery can help Sir Middling"
  expect weights(tab) == ["45%", "45%", "10%"]

  tab.click("In fives")
  tab.click(sitter("Baron Bullion"))
  wait(2s)
  expect weights(tab) == ["13%", "12%", "75%"] and placard(tab).size == 2
}

test "clearing the box leaves a glide and its offer as they were" {
  tab = open_in_fives()
  tab.click(sitter("Baron Bullion"))
  offer = placard(tab)
  tab.click("In fives")
  wait(2s)
  expect weights(tab) == ["15%", "10%", "75%"] and placard(tab) == offer
}

test "an offer that can't be in fives still crowns its contestant, and says why" {
  cases: List<(List<Marks>, Text)> = [
    ([[3, 7, 3], [9, 0, 1], [1, 9, 9]], "52% 47% 1%"),
    ([[3, 3, 3], [9, 0, 0], [0, 9, 0], [0, 0, 9]], "33⅓% 33⅓% 33⅓%"),
  ]
  (field, offer) = cases[each(0..cases.size)]
  tab = open_contest(field)
  tab.set_frame_rate(5)
  tab.click("In fives")
  tab.click(sitter("A"))
  wait(2s)
  expect weights(tab).join(" ") == offer and crowned(tab).has("A")
  expect placard(tab).last()
    == "No balance in fives does as well for A, so these weights aren't rounded."
}

test "the placard counts those who can't be helped" {
  expect placard(open_tab("/"))[2] == "No flattery can help 2 of these 9. Can you tell which?"
}

test "asking about someone who can't be helped stops a glide" {
  tab = open_tab("/")
  tab.click(sitter("Lady Quill"))
  wait(300ms)
  tab.click(sitter("Lord Dreary"))
  stopped_at = weights(tab)
  wait(1s)
  expect weights(tab) == stopped_at
}

test "going to edit the contest brings back the whole window" {
  tab = open_tab("/")
  tab.click(sitter("Sir Middling"))
  tab.click("Edit")
  expect tab.count(css(".pane")) == 7
}

fn with_glass(tab: BrowserTab) -> List<Text> {
  [0, 1, 2, 3, 4].map(letter).filter(name => tab.count(css(".pane[data-owners*='{name}']")) > 0)
}

test "three rivals with territory are named, though two would do if one had none" {
  tab = open_contest([[9, 3, 2], [0, 5, 10], [6, 10, 0], [5, 7, 2], [3, 6, 5]])
  expect with_glass(tab) == ["A", "B", "C"]
  tab.click(sitter("E"))
  expect tab.texts(css(".blocker .name")) == ["A", "B", "C"] and with_glass(tab) == ["A", "B", "C"]
}

const awkward_fields: List<List<Marks>> = [
  [[5, 5, 5], [5, 5, 5], [5, 5, 5], [0, 0, 0], [5, 0, 0]],  // Triplets, and a bead in a corner.
  [[8, 2, 5], [5, 5, 5], [2, 8, 5], [4, 4, 4], [5, 4, 5]],  // A thread, and a blend of two.
  [[3, 3, 2], [9, 0, 0], [3, 3, 3], [0, 9, 0], [0, 0, 9]],  // A bead in the middle.
  [[1, 1, 1], [5, 5, 5], [0, 0, 10], [6, 6, 6], [9, 2, 2]],  // A blocker who is outclassed.
  [[5, 7, 4], [4, 2, 8], [5, 9, 3], [7, 0, 4], [4, 4, 5]],  // A sliver, with no whole percentages.
  [[5, 5, 5], [8, 2, 5], [2, 8, 5], [5, 5, 5], [0, 0, 9]],  // Twins who share a thread.
  [[9, 3, 2], [0, 5, 10], [6, 10, 0], [5, 7, 2], [3, 6, 5]],  // A blend of three.
  [[9, 3, 2], [0, 5, 10], [6, 10, 0], [5, 7, 2], [4, 6, 1]],  // A blocker who is outflanked.
]

// What the placard should add, going by the crowns and by the corners of the pane that's drawn.
fn explanation(tab: BrowserTab, name: Str) -> List<Text> {
  if crowned(tab) == [name] { return [] }

  outline = tab.attribute(css(".pane[data-owners*='{name}'] > path:last-of-type"), "d")
    else panic("{name} has no pane")
  glass = match outline.split(' ').list().size {
    1 => " That's why their glass is only a bead."
    2 => " That's why their glass is only a thread."
    else => ""
  }

  ["A tie is the best that {name} can do.{glass}"]
}

// The verdicts themselves are proved, so this is about what the page does with them.
test "in an awkward contest, a click shows the verdict on whoever was clicked" {
  set_time_limit(120s)
  field = awkward_fields[each(0..awkward_fields.size)]
  tab = open_contest(field)
  tab.set_frame_rate(4)
  winners = territory.contenders(field).map(letter)
  for who, marks in field {
    tab.click(sitter(letter(who)))
    wait(2s)
    answer = verdict.judge(marks, field)
    expect tab.texts(css(".blocker .name")) == answer.blockers().map(letter)
    if answer is :flattered(at) {
      // A tab reads every kind of space as a plain one.
      offered = [0, 1, 2].map(quality => "{at.weight(quality).exact()}%".replace("\u{a0}", " "))
      expect weights(tab) == offered
      expect crowned(tab).has(letter(who))
      expect placard(tab)[2..] == explanation(tab, letter(who))
    } else {
      expect placard(tab)[0] == "No flattery can help {letter(who)}"
      expect not crowned(tab).has(letter(who)) and not with_glass(tab).has(letter(who))
    }

    expect with_glass(tab).all(name => winners.has(name))
    if answer is not :outflanked(_) { expect with_glass(tab) == winners }
    for other, own in field {
      is_outclassed = field.any(it => it[0] > own[0] and it[1] > own[1] and it[2] > own[2])
      expect not (is_outclassed and with_glass(tab).has(letter(other)))
    }
  }
}
