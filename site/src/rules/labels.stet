// How a title or a name is shown. What's saved and shared is just what was typed.
import unicode

// A label isn't text, so whoever shows one has to choose a shape. `plain` is for an attribute, or
// an element that has `dir="auto"` or is a <bdi>, and `isolated` is for putting among other words.
pub type Label { pub readonly plain: Text }

// A name is blank while it's being retyped, and may be left that way.
pub fn Label.new(name: Str, stand_in: Str) -> Label {
  Label { plain: if unicode.trim(name).is_empty() { stand_in } else { unicode.trim(name) } }
}

// This keeps its direction of writing to itself. It's only for showing, and never for comparing.
pub fn Label.isolated(self) -> Text { enclosed(@plain) }

// These invisible marks enclose text that takes its direction from its own first letter.
const opening = '\u{2068}'
const closing = '\u{2069}'

fn is_opening(c: Char) -> Bool { c is '\u{2066}'..='\u{2068}' }

// A new paragraph would end the enclosure early.
fn ends_paragraph(c: Char) -> Bool {
  c is '\n' | '\r' | '\u{1c}'..='\u{1e}' | '\u{85}' | '\u{2029}'
}

// The blocks that Unicode keeps for scripts that run from right to left, and its direction marks.
fn can_turn_text(c: Char) -> Bool {
  c is '\u{590}'..='\u{8ff}' | '\u{fb1d}'..='\u{fdff}' | '\u{fe70}'..='\u{fefe}'
    | '\u{10800}'..='\u{10fff}' | '\u{1e800}'..='\u{1efff}' | '\u{200f}' | '\u{202a}'..='\u{202e}'
    | '\u{2066}'..='\u{2069}'
}

// Pasted text can have such marks of its own, so these are paired up. The page runs from left to
// right, and a name that can only do the same needs nothing.
fn enclosed(name: Str) -> Text {
  if not name.chars.any(can_turn_text) { return name }

  var shown = "{opening}", depth = 1
  for c in name.chars {
    if c == closing and depth == 1 { continue }
    if c == closing { depth -= 1 } else if is_opening(c) { depth += 1 }
    shown.push_char(if ends_paragraph(c) { ' ' } else { c })
  }

  shown + "{closing}".repeat(depth)
}

expect Label(" ", "Nobody").plain == "Nobody"
expect enclosed("Zoë’s 猫 🐈") == "Zoë’s 猫 🐈"
expect enclosed("שכל") == "\u{2068}שכל\u{2069}"
expect enclosed("\u{2069}a\u{2067}b\u{2029}c") == "\u{2068}a\u{2067}b c\u{2069}\u{2069}"
expect enclosed("a\u{2067}b\u{2069}c") == "\u{2068}a\u{2067}b\u{2069}c\u{2069}"
