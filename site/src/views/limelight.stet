// A verdict sticks to the foot of the screen, so the page scrolls to keep one portrait above it:
// the one that was clicked, or that took the focus.
import browser
import page
import ../state/viewing

// This is the gap under the verdict in placard.css, and is also left around the portrait.
const margin = 8.0

// A portrait takes half a second to reach its spot, by wall.css.
const settling_time = 700ms

// Each room gives this id to the button that flatters a contestant.
pub fn button_id(who: Size) -> HtmlName { "flatter-{who}" }

pub fn flatter(who: Size) {
  viewing.flatter(who)
  Window.scroll("placard", 0, 0)
  follow(who, is_clicked: true)
}

// Keeps a portrait clear until it comes to rest, unless the visitor scrolls away.
pub action follow(who: Size, is_clicked: Bool = false) {
  restart if running

  if viewing.finding is none { return }

  // A press gives the focus too, and would miss its click if the page moved before it ended.
  await next_draw()
  while not is_clicked and page.exists("#{button_id(who)}:active") { _ = await Window.next_frame() }

  var moved_at = Clock.monotonic()
  while Clock.monotonic() - moved_at < settling_time {
    uncover(who)
    left_at = window.scroll_y
    _ = await Window.next_frame()
    await next_draw()
    if window.scroll_y != left_at { return }
    if viewing.is_gliding { moved_at = Clock.monotonic() }
  }
}

// Scrolls as little as it can. If there isn't room for the whole portrait, its top goes out of
// view.
fn uncover(who: Size) {
  verdict = page.rect(".verdict") else return
  parts =
    ["", ".frame", ".crown", ".thumbnail"].filter_map(part => page.rect("#{button_id(who)} {part}"))
  top = parts.map(part => part.y).min() else return
  bottom = parts.map(part => part.y + part.height).max() else return
  floor = F64(Window.size().1) - verdict.height - 2.0 * margin
  window.scroll_by(top: max(bottom - floor, min(top - margin, 0.0)), behavior: :instant)
}
