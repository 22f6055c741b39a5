// Which of the tabs beside the window is open.
import ./viewing

pub table Room | label: Str {
  wall         | "Portraits"
  scores       | "Scores"
  friends      | "Friends"
  studio       | "Edit"
}

pub var room = Room.wall

pub fn enter(next: Room) {
  viewing.dismiss()
  @room = next
}
