import test_tabs { BrowserTab, css, open_tab, wait }
import ../helpers { crowned, from_menu, new_contest, placard, saved, sitter, title, weights }
import ../portraits/portrait
import ../rules/contest { Contest }
import ../rules/samples

with test_tabs

fn set_marks(tab: BrowserTab, name: Str, marks: [Int]) {
  for i, mark in marks { tab.type("Quality {i + 1} of {name}", "{mark}") }
}

test "friends can set up a contest of their own, which is kept beside the others" {
  tab = new_contest()
  expect tab.is_focused("Title")
  tab.type("Title", "Best Dog")
  tab.type("Pictures", "Pets")
  tab.type("Second quality", "Zoomies")
  tab.type("Name of contestant 3", "Rex")
  tab.type("Zoomies of Rex", "10")
  tab.click("Picture of Rex")
  tab.click("White dog")
  tab.reload()
  from_menu(tab, "The Royal Suitors")
  from_menu(tab, "Best Dog")
  expect placard(tab)[1]
    == "Rex comes first with 7⅓, which is 2 ahead of Contestant 1 and Contestant 2."
  tab.click("Edit")
  expect tab.texts(css(".easel:last-child .mark")) == ["4", "10", "8"]
  tab.click("Picture of Rex")
  expect tab.name_of(css("[role=option][aria-selected=true]")) == "White dog"
}

// The outline of the first stroke in each portrait, which tells the pictures apart.
fn pictures(tab: BrowserTab) -> List<Text?> {
  tab.click("Portraits")
  tab.texts(css(".name")).map(
    name => tab.attribute(sitter(name, part: ".portrait > g:first-of-type > path:first-child"), "d")
  )
}

fn paintings(subject: Subject, count: Size) -> List<Text?> {
  List.filled_by(count, likeness => portrait.painting(subject, likeness).strokes[0].path)
}

test "setting Pictures to Towns makes every portrait a town, even after a reload" {
  tab = open_tab("/")
  expect pictures(tab) == paintings(:people, 9)
  tab.click("Edit")
  tab.type("Pictures", "Towns")
  expect pictures(tab) == paintings(:towns, 9)
  tab.reload()
  expect pictures(tab) == paintings(:towns, 9)
}

test "a new title leaves the pets as pets, and all else as it was" {
  tab = open_tab("/")
  from_menu(tab, "Best in Show")
  tab.click("Edit")
  tab.type("Title", "Our pets")
  expect pictures(tab) == paintings(:pets, 8)
  expect saved(tab).contests[1] == Contest { ..samples.pets, title: "Our pets" }
}

test "each control makes its own change, and no other" {
  set_time_limit(120s)
  open = each(0..3)
  var expected = copy samples.all
  edit show = expected[open]
  tab = open_tab("/")
  from_menu(tab, show.title)
  tab.click("Edit")

  // Each contest has its turn with a different contestant and quality.
  (who, quality) = (3 * open + 1, open)
  name = copy show.contestants[who].name
  match each(0..8) {
    0 => {
      tab.type("Title", "New")
      show.title = "New"
    }
    1 => {
      show.subject = Subject.all[(open + each(1, 2)) % 3]
      tab.type("Pictures", show.subject.label)
    }
    2 => {
      tab.type("{["First", "Second", "Third"][quality]} quality", "New")
      show.qualities[quality] = "New"
    }
    3 => {
      tab.click("Add a contestant")
      next = show.contestants.size
      show.contestants.push(Contestant {
        glass: contest.Glass.all[next],
        name: "",
        likeness: next,
        marks: [5, 5, 5],
      })
    }
    4 => {
      tab.click("Remove {name}")
      show.contestants.remove(who)
    }
    5 => {
      tab.type("Name of contestant {who + 1}", "New")
      show.contestants[who].name = "New"
    }
    6 => {
      tab.click("Picture of {name}")
      tab.click(css("[role=option]:last-child"))
      show.contestants[who].likeness = 11
    }
    else => {
      tab.type("{show.qualities[quality]} of {name}", "0")
      show.contestants[who].marks[quality] = 0
    }
  }

  expect saved(tab).contests == expected
}

test "a contest that's left blank still reads properly" {
  tab = new_contest()
  tab.click("Portraits")
  expect title(tab) == "Untitled contest"
  expect tab.texts(css(".corner")) == ["Quality 1", "Quality 2", "Quality 3"]
  expect placard(tab)[2] == "Everyone here is first, or level for first, somewhere."
}

test "a pane goes as soon as its owner is beaten on all three qualities, and twins share one" {
  tab = new_contest()
  set_marks(tab, "Contestant 2", [9, 5, 5])
  expect tab.count(css(".pane")) == 2 and tab.count(css("[data-owners*='Contestant 1']")) == 0
  set_marks(tab, "Contestant 2", [8, 4, 4])
  expect tab.count(css("[data-owners='Contestant 1 and Contestant 2'] .medallion")) == 2
}

test "someone who is level at one point has a bead, and the glide lands exactly on it" {
  tab = new_contest()
  tab.click("Add a contestant")
  expect tab.is_focused("Name of contestant 4")
  for i, marks in [[8, 0, 0], [0, 4, 0], [0, 0, 2], [2, 1, 1]] {
    set_marks(tab, "Contestant {i + 1}", marks)
  }

  tab.click("Portraits")
  expect tab.attribute(css(".pane:has(.seam)"), "data-owners") == "Contestant 4"
  tab.click(sitter("Contestant 4"))
  wait(1s)
  expect weights(tab) == ["14 2/7%", "28 4/7%", "57 1/7%"]
  expect tab.texts(css(".standing")) == List.filled(4, "Tied 1st · 1 1/7")
}

test "the wall holds from one portrait to twelve" {
  tab = new_contest()
  for _ in 0..9 { tab.click("Add a contestant") }
  expect tab.is_disabled("Add a contestant")
  for number in 1..=11 { tab.click("Remove Contestant {number}") }
  expect tab.is_disabled("Remove Contestant 12")
  tab.click("Portraits")
  expect crowned(tab) == ["Contestant 12"]
}

test "the mark that the placard asks for earns some glass, and one less doesn't" {
  tab = open_tab("/")
  tab.click(sitter("Lord Dreary"))
  (quality, needed) = each(("Wit", 10), ("Looks", 10), ("Fortune", 9))
  expect placard(tab)[3].contains("{needed} for {quality}")
  tab.click("Edit")
  tab.type("{quality} of Lord Dreary", "{needed - 1}")
  expect tab.count(css("[data-owners*='Dreary']")) == 0
  tab.type("{quality} of Lord Dreary", "{needed}")
  expect tab.count(css("[data-owners*='Dreary']")) == 1
}
