// Steps and questions that the page's tests share.
import test_tabs { BrowserTab, css, open_tab }
import ./rules/balance
import ./rules/contest { Contest, Contestant, Glass }
import ./rules/invitation { Invitation }
import ./rules/ranking { Marks }

pub fn weights(tab: BrowserTab) -> List<Text> { tab.texts(css(".weight")) }

// Where the balance with these percentages at the top and on the right is, in the window's drawing.
pub fn spot(top: F64, right: F64) -> (F64, F64) { (5.0 * right + 2.5 * top, 4.33 * (100.0 - top)) }

pub fn point_at(tab: BrowserTab, top: F64, right: F64) {
  (x, y) = spot(top, right)
  tab.point_at(css(".window"), x, y)
}

pub fn sitter(name: Str, part: Str = "") -> Text { css(".sitter[data-name='{name}'] {part}") }

pub fn standing(tab: BrowserTab, name: Str) -> Text {
  tab.texts(sitter(name, part: ".standing")).join("|")
}

pub fn crowned(tab: BrowserTab) -> List<Text> { tab.texts(css(".sitter:has(.crown) .name")) }

pub fn placard(tab: BrowserTab) -> List<Text> { tab.texts(css(".placard h3, .placard p")) }

pub fn from_menu(tab: BrowserTab, item: Str) {
  tab.click("Contests")
  tab.click(item)
}

pub fn title(tab: BrowserTab) -> Text { tab.texts(css(".exhibit h2")).join("|") }

pub fn letter(who: Size) -> Text { "ABCDEFGHIJKL"[who..who + 1] }

pub fn open_contest(field: [Marks]) -> BrowserTab {
  open_named(List.filled_by(field.size, who => (letter(who), field[who])))
}

pub fn open_named(entries: [(Text, Marks)]) -> BrowserTab {
  contestants = List.filled_by(entries.size, who => {
    Contestant { glass: Glass.all[who], name: entries[who].0, likeness: who, marks: entries[who].1 }
  })

  show = Contest { title: "", subject: :people, qualities: ["X", "Y", "Z"], contestants }
  open_tab("/#{Invitation { show, at: balance.even }.packed()}")
}
