// Steps and questions that the page's tests share.
import json
import test_tabs { BrowserTab, css, open_tab }
import ./rules/balance { Balance }
import ./rules/contest { Contest, Friend }
import ./rules/helpers { contest_of, lettered }
import ./rules/invitation { Invitation }
import ./rules/ranking { Marks }
import ./rules/samples
import ./rules/shelf { Shelf }

// Asking for a layout moves a test to Chromium, whose fields have an undo of their own, and whose
// sliders put a thumb on its nearest step.
pub fn in_chromium(tab: BrowserTab) -> BrowserTab {
  _ = tab.bounding_box(css("html"))
  tab
}

pub fn attribute_of(tab: BrowserTab, selector: Str, name: Str) -> Text {
  tab.attribute(css(selector), name) else panic("{selector} has no {name}")
}

pub fn weights(tab: BrowserTab) -> List<Text> { tab.texts(css(".weight")) }

// Where the balance with these percentages at the top and on the right is, in the window's drawing.
pub fn spot(top: F64, right: F64) -> (F64, F64) { (5.0 * right + 2.5 * top, 4.33 * (100.0 - top)) }

pub fn point_at(tab: BrowserTab, top: F64, right: F64) {
  (x, y) = spot(top, right)
  tab.point_at(css(".window"), x, y)
}

pub fn drag_to(tab: BrowserTab, top: F64, right: F64) {
  point_at(tab, top, right)
  tab.pointer_down()
  tab.pointer_up()
}

pub fn new_contest() -> BrowserTab {
  tab = open_tab("/")
  tab.click("New contest")
  tab
}

pub fn open_in_fives() -> BrowserTab {
  tab = open_tab("/")
  tab.set_frame_rate(5)
  tab.click("In fives")
  tab
}

pub fn sitter(name: Str, part: Str = "") -> Text { css(".sitter[data-name='{name}'] {part}") }

pub fn standing(tab: BrowserTab, name: Str) -> Text {
  tab.texts(sitter(name, part: ".standing")).join("|")
}

pub fn crowned(tab: BrowserTab) -> List<Text> { tab.texts(css(".sitter:has(.crown) .name")) }

pub fn placard(tab: BrowserTab) -> List<Text> { tab.texts(css(".placard h3, .placard p")) }

pub fn from_menu(tab: BrowserTab, item: Str) {
  tab.click("Contests")
  tab.click(item)
}

pub fn delete_contest(tab: BrowserTab) {
  from_menu(tab, "Delete this contest")
  tab.click("Delete")
}

pub fn saved(tab: BrowserTab) -> Shelf {
  json.decode<Shelf>(tab.stored(:unsent, "contests") else panic("nothing is saved"))
}

// Saves as another tab would, if this one was frozen or hadn't had the news yet.
pub fn save_unheard(tab: BrowserTab, theirs: Shelf) {
  tab.store(:unsent, "contests", json.encode(theirs), is_heard: false)
}

pub const refusal = "Another tab changed this contest first, so your last change wasn't made."

pub fn title(tab: BrowserTab) -> Text { tab.texts(css(".exhibit h2")).join("|") }

pub fn link_to(show: Contest, at: Balance = balance.even) -> Text {
  "/#{Invitation { show, at }.packed()}"
}

pub fn open_link(show: Contest) -> BrowserTab { open_tab(link_to(show)) }

pub fn open_contest(field: [Marks]) -> BrowserTab { open_link(lettered(field)) }

pub fn open_named(entries: [(Text, Marks)]) -> BrowserTab { open_link(contest_of(entries)) }

pub fn shared_address(tab: BrowserTab) -> Text {
  tab.click("Share")
  (_, fragment) = (tab.copied() else panic("nothing was copied")).cut('#')
  "/#{fragment else panic("the link has no fragment")}"
}

pub fn friend(name: Str, parts: [balance.Part; 3]) -> Friend {
  Friend { name, at: Balance { parts }.reduced() }
}

pub const party = Contest {
  ..samples.suitors,
  friends: [friend("Ann", [70, 20, 10]), friend("Bo", [10, 70, 20]), friend("Cy", [20, 10, 70])],
}

// Each friend's row in the Friends tab, as their name, their weights and their favorites.
pub fn friends(tab: BrowserTab) -> List<Text> {
  List.filled_by(tab.count(css(".friend")), i => {
    row = ".friend:nth-child({i + 1})"
    typed = tab.value(css("{row} input"))
    name = if typed.is_empty() {
      tab.attribute(css("{row} input"), "placeholder") else ""
    } else {
      typed
    }

    "{name}: {tab.texts(css("{row} .percent")).join(" ")}: {tab.texts(css("{row} .favorites")).join("|")}"
  })
}
