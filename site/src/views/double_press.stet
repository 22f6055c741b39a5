// When a press removes a row, another row's button takes its place, under the rest of a double
// click. This tells that from a press that's meant for the new row.

// Two presses that are this close together are one double click. Rows are further apart.
const max_gap_ms = 500.0
const max_gap_pixels = 44.0

// A press, and how many rows it left. A key's press is at the top of the window.
pub type Press { at_ms: F64, y: F64, rows_left: Size }

pub fn Press.new(event: PointerEvent, rows_left: Size) -> Press {
  Press { at_ms: event.time_stamp, y: event.client_y, rows_left }
}

pub fn Press.is_repeated_by(self, event: PointerEvent, rows: Size) -> Bool {
  rows == @rows_left
    and event.time_stamp - @at_ms < max_gap_ms
    and (event.client_y - @y).abs() < max_gap_pixels
}
