import test_tabs { BrowserTab, css, open_tab, wait }
import ../helpers { open_named, placard, weights }

with test_tabs

fn row(tab: BrowserTab, number: Int) -> List<Text> {
  tab.texts(css("tbody tr:nth-child({number}) > *"))
}

test "the table has everyone's marks, exact score and territory, and follows the balance" {
  tab = open_tab("/")
  tab.click("Scores")
  expect tab.texts(css("thead th"))[2..5] == ["Wit", "Looks", "Fortune"]
  expect row(tab, 9) == ["Lord Dreary", "9th", "5", "3", "2", "3⅓", "None"]
  tab.click("Flatter Lady Quill")
  wait(1s)
  expect row(tab, 1) == ["Lady Quill", "1st", "10", "4", "3", "8.05", "18.4%"]
}

test "the table can be sorted by territory" {
  tab = open_tab("/")
  tab.click("Scores")
  tab.click(css("th button", text: "Territory"))
  expect tab.texts(css(".entrant"))[..3] == ["Sir Middling", "Lord Dreary", "Dame Prudence"]
}

test "no territory sorts before a point, a line and an area, and the placard agrees" {
  tab = open_named([
    ("Ada", [8, 2, 5]),
    ("Ben", [5, 5, 5]),
    ("Cleo", [2, 8, 5]),
    ("Dov", [1, 1, 5]),
    ("Eli", [0, 0, 0]),
  ])
  tab.set_frame_rate(5)
  tab.click("Scores")
  tab.click(css("th button", text: "Territory"))
  expect tab.texts(css(".entrant")) == ["Eli", "Dov", "Ben", "Ada", "Cleo"]
  expect tab.texts(css("tbody tr > :last-child")) == ["None", "A point", "A line", "50.0%", "50.0%"]
  for (name, offer, glass) in [("Ben", "25% 25% 50%", "thread"), ("Dov", "0% 0% 100%", "bead")] {
    tab.click("Flatter {name}")
    wait(2s)
    expect weights(tab).join(" ") == offer
    expect placard(tab)[2].ends_with("That's why their glass is only a {glass}.")
  }
}
