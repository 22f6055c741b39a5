import test_tabs { css, open_tab }
import ../helpers { from_menu, new_contest }

with test_tabs

test "Undo takes back a removal, and then a whole slide at once" {
  tab = new_contest()
  for mark in ["7", "6", "5"] { tab.type("Quality 1 of Contestant 1", mark) }
  tab.type("Quality 2 of Contestant 1", "0")
  tab.click("Remove Contestant 1")
  for expected in ["5 0 4", "5 4 4", "8 4 4"] {
    tab.click("Undo")
    expect tab.texts(css(".easel:first-child .mark")).join(" ") == expected
  }

  expect tab.is_disabled("Undo")
  tab.click("Redo")
  expect tab.value("Quality 1 of Contestant 1") == "5"
}

test "Undo brings back a title that was typed over on a later visit" {
  tab = new_contest()
  tab.type("Title", "Best Dog")
  for room in ["Portraits", "Edit"] { tab.click(room) }
  tab.type("Title", "x")
  tab.click("Undo")
  expect tab.value("Title") == "Best Dog"
}

test "keeping the same picture is nothing to undo, and leaves Redo as it was" {
  tab = new_contest()
  tab.type("Title", "Best Dog")
  tab.click("Undo")
  tab.click("Picture of Contestant 1")
  tab.click(css("[role=option][aria-selected=true]"))
  expect tab.is_disabled("Undo") and tab.is_enabled("Redo")
}

type Choice = Int where 0 <= it <= 1
type Visit = retitle(Choice) | slide(Choice) | repaint(Choice) | go_back | go_forward
type Visits = List<Visit> where it.size <= 10

test "Undo and Redo stop at each version that a visit to a control has left" (visits: Visits) {
  set_time_limit(120s)
  tab = new_contest()
  var versions: List<Text?> = [tab.stored(:unsent, "contests")], at = 0
  for visit in visits {
    tab.focus("Share")
    match visit {
      :retitle(choice) => tab.type("Title", "{choice}")
      :slide(choice) => tab.type("Quality 1 of Contestant 1", "{8 - choice}")
      :repaint(choice) => {
        tab.click("Picture of Contestant 1")
        tab.click(css("[role=option]:nth-child({10 + choice})"))
      }
      :go_back => if at > 0 {
        tab.click("Undo")
        at -= 1
      }
      :go_forward => if at + 1 < versions.size {
        tab.click("Redo")
        at += 1
      }
    }

    now = tab.stored(:unsent, "contests")
    if visit is not (:go_back | :go_forward) and now != versions[at] {
      at += 1
      versions.truncate(at)
      versions.push(now)
    }

    expect now == versions[at]
    expect tab.is_enabled("Undo") == (at > 0) and tab.is_enabled("Redo") == (at + 1 < versions.size)
  }

  for earlier in reverse 0..at {
    tab.click("Undo")
    expect tab.stored(:unsent, "contests") == versions[earlier]
  }
}

test "Undo can't overwrite another contest, or another tab's work" {
  tab = new_contest()
  tab.type("Title", "Mine")
  expect tab.is_enabled("Undo")
  if each(true, false) {
    from_menu(tab, "Best in Show")
  } else {
    other = open_tab("/")
    other.click("Edit")
    other.type("First quality", "Theirs")
  }

  expect tab.is_disabled("Undo")
}
