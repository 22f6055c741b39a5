import test_tabs { BrowserTab, css, open_tab, wait }

with test_tabs

fn row(tab: BrowserTab, number: Int) -> List<Text> {
  tab.texts(css("tbody tr:nth-child({number}) > *"))
}

test "the table has everyone's marks, exact score and territory, and follows the balance" {
  tab = open_tab("/")
  tab.click("Scores")
  expect tab.texts(css("thead th"))[2..5] == ["Wit", "Looks", "Fortune"]
  expect row(tab, 9) == ["Lord Dreary", "9th", "5", "3", "2", "3⅓", "None"]
  tab.click("Flatter Lady Quill")
  wait(1s)
  expect row(tab, 1) == ["Lady Quill", "1st", "10", "4", "3", "8.05", "18.4%"]
}

test "the table can be sorted by territory" {
  tab = open_tab("/")
  tab.click("Scores")
  tab.click(css("th button", text: "Territory"))
  expect tab.texts(css(".entrant"))[..3] == ["Sir Middling", "Lord Dreary", "Dame Prudence"]
}
