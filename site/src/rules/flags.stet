// Plants a flag on the window for each friend.
import ./balance { Balance }
import ./glazing { Pane, Pin }
import ./signs { Lettering, Sign }
import ./triangle

// A pole is upright if it can be, and friends who share a balance then share it.
const leans = [0.0, 20.0, 60.0]

// A flag could hide a pane that has less than this much room around its center.
const small_pane = 40.0

pub fn plant(friends: [Balance], shown: [Pane], pins: [Pin], lettering: Lettering) -> List<Sign> {
  feet = friends.map(triangle.position)
  specks = shown.map(pane => pane.shape).filter(shape => shape.clearance() < small_pane)
  sights = feet + specks.map(shape => shape.center())
  var posted = pins.map(pin => pin.sign)
  for foot in feet {
    posted.push(signs.post(foot, leans, lettering, posted, sights))
  }

  posted[pins.size..]
}
