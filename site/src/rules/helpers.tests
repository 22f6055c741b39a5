// What tests share that needs no page.
import ./balance { Balance }
import ./contest { Contest, Contestant, Glass }
import ./polygon { Point, Polygon }
import ./ranking { Marks }

pub fn covers(shape: Polygon, point: Point) -> Bool {
  shape.edges().all(((from, to)) => if shape.has_area() {
    (to.x - from.x) * (point.y - from.y) - (to.y - from.y) * (point.x - from.x) > -1e-6
  } else {
    from.distance_to(point) + point.distance_to(to) < from.distance_to(to) + 1e-9
  })
}

pub fn percentages(at: Balance) -> Text {
  [0, 1, 2].map(quality => at.weight(quality).exact()).join(", ")
}

pub fn contest_of(entries: [(Text, Marks)]) -> Contest {
  contestants = List.filled_by(entries.size, who => {
    Contestant { glass: Glass.all[who], name: entries[who].0, likeness: who, marks: entries[who].1 }
  })

  Contest { title: "", subject: :people, qualities: ["X", "Y", "Z"], contestants }
}

pub fn letter(who: Size) -> Text { "ABCDEFGHIJKL"[who..who + 1] }

// The contestants are called A, B, C and so on.
pub fn lettered(field: [Marks]) -> Contest {
  contest_of(List.filled_by(field.size, who => (letter(who), field[who])))
}

pub const specialists: List<Marks> = [[9, 0, 0], [0, 9, 0], [0, 0, 9]]
