// What's laid out by the width of the screen, where a style sheet can't do it.
import ../rules/hanging { Wall }
import ../rules/signs { Lettering }

pub var lettering = lettering_for_screen()
pub var wall = wall_for_screen()

fn lettering_for_screen() -> Lettering {
  if Window.matches_media("(max-width: 1100px)") { :large } else { :fine }
}

fn wall_for_screen() -> Wall {
  if Window.matches_media("(max-width: 600px)") { :narrow } else { :wide }
}

task follow_screen {
  loop {
    await Window.wait_for(["resize"])
    @lettering = lettering_for_screen()
    @wall = wall_for_screen()
  }
}
