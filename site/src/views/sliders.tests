import test_tabs { open_tab }
import ../helpers { weights }

with test_tabs

test "moving one slider shares the rest between the others" {
  tab = open_tab("/")
  expect weights(tab) == ["33⅓%", "33⅓%", "33⅓%"]
  tab.type("Weight of Wit", "60")
  expect weights(tab) == ["60%", "20%", "20%"]
  tab.type("Weight of Fortune", "60")
  expect weights(tab) == ["30%", "10%", "60%"]
  expect tab.value("Weight of Wit") == "30"
  tab.click("Weigh them evenly")
  expect weights(tab) == ["33⅓%", "33⅓%", "33⅓%"]
}

test "the other weights keep their proportion when a slider goes to the end and back" {
  tab = open_tab("/")
  tab.type("Weight of Wit", "60")
  tab.type("Weight of Fortune", "100")
  expect weights(tab) == ["0%", "0%", "100%"]
  tab.type("Weight of Fortune", "20")
  expect weights(tab) == ["60%", "20%", "20%"]
}
