// A drawing that can be dragged across. The pointer that was pressed last has the drag.
import ../rules/polygon { Point }

// `origin` and `extent` frame the drawing, and `on.drag` gets a point in the drawing's own units.
pub view DragSurface(origin: Point, extent: Point, children: view(), on.drag: Point, ...svg) {
  var dragging_pointer: Int? = none

  fn follow(event: PointerEvent) {
    if @dragging_pointer != event.id { return }
    on.drag(origin + Point { x: event.x, y: event.y } * (extent.x / event.width))
  }

  fn grab(event: PointerEvent) {
    if event.button != 0 { return }
    @dragging_pointer = event.id
    follow(event)
  }

  fn release(event: PointerEvent) {
    if @dragging_pointer == event.id { @dragging_pointer = none }
  }

  <svg
    class="surface"
    class.held={@dragging_pointer is not none}
    viewBox="{origin.x} {origin.y} {extent.x} {extent.y}"
    on.pointerdown={grab(event)}
    on.pointermove={follow(event)}
    on.pointerup={release(event)}
    on.pointercancel={release(event)}
    ...
  >
    children()
  </svg>
}
