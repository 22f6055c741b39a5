// The slider for a mark or a weight. It differs from a browser's own in two ways. A finger sets
// nothing until it's clear that it isn't scrolling, and the stop that the thumb is on can be
// picked.
import browser
import ../rules/slider { Thumb }

// How far a finger goes, in pixels, before it counts as moving.
const tap_slack = 10.0

// `stop` is the one under the finger.
data Landing { id: Int, x: F64, y: F64, stop: Int, is_page_moving: Bool }

type Finger = lifted | landed(Landing) | sliding | scrolling

fn touch_event(handle: EventHandle) -> TouchEvent? { browser.event_of(handle)?.as<TouchEvent>() }

pub view RangeField(thumb: Thumb, on.pick: Int, ...input) {
  var finger = Finger.lifted

  fn land(event: TouchEvent) {
    [touch] = event.target_touches else {
      @finger = :scrolling
      return
    }

    // A touch can't be canceled while the page is scrolling or coasting.
    is_page_moving = not event.cancelable
    @finger = :landed(Landing {
      id: touch.identifier,
      x: touch.client_x,
      y: touch.client_y,
      stop: thumb.stop,
      is_page_moving,
    })
  }

  fn steer(event: TouchEvent) {
    :landed(start) = copy @finger else return
    touch = event.changed_touches.first_where(it => it.identifier == start.id) else return
    (across, up) = ((touch.client_x - start.x).abs(), (touch.client_y - start.y).abs())
    if max(across, up) < tap_slack { return }

    // The browser may scroll for a diagonal that its own rounding tips the other way.
    @finger = if across > up + 1.0 { :sliding } else { :scrolling }
    if @finger == :sliding { on.pick(start.stop) }
  }

  fn lift(event: TouchEvent) {
    if not event.target_touches.is_empty() { return }

    // A browser keeps a finger's first few moves to itself.
    steer(event)
    if @finger is :landed(start) and not start.is_page_moving { on.pick(start.stop) }
    @finger = :lifted
  }

  fn hear(value: Int) {
    match @finger {
      :lifted | :sliding => on.pick(value)
      :landed(start) => @finger = :landed(Landing { ..start, stop: value })
      :scrolling => {}
    }
  }

  <input
    type="range"
    style.touch-action="pan-y pinch-zoom"
    min="0"
    max={thumb.top}
    step={thumb.step}
    value={thumb.stop}
    on.input={hear(value)}
    // A browser reports only a thumb that moves, but a weight can be a little off its stop.
    on.mousedown={if event.button == 0 { on.pick(thumb.stop) }}
    on.keydown={
      if thumb.is_picked_by(event.key) {
        event.prevent_default()
        on.pick(thumb.stop)
      }
    }
    on.touchstart={land(touch_event(event.handle) else return)}
    on.touchmove={steer(touch_event(event.handle) else return)}
    on.touchend={lift(touch_event(event.handle) else return)}
    on.touchcancel={@finger = :lifted}
    on.pointercancel={if @finger != :lifted { @finger = :scrolling }}
    ...
  />
}
