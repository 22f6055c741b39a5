// Turns the territories into the panes of a stained-glass window.
import ./balance { Balance }
import ./polygon { Polygon }
import ./ranking { Marks }
import ./territory
import ./triangle

// A pane has several owners if they're level all over it, as twins are.
pub data Pane { owners: List<Size>, shape: Polygon }

// A line, a point, or a pane so thin that the lead around its neighbors would hide it.
pub fn Pane.is_sliver(self) -> Bool { @shape.clearance() < 4.0 }

// Slivers come last, with points last of all, so that they're drawn on top.
pub fn panes(field: [Marks]) -> List<Pane> {
  var owners_of = Map<List<Balance>, List<Size>>()
  for who, marks in field {
    corners =
      territory.corners(marks, field).sorted_by(at => (at.parts[0], at.parts[1], at.parts[2]))
    if not corners.is_empty() { owners_of.get_or_insert(corners, []).push(who) }
  }

  owners_of
    .map((corners, owners) => Pane { owners, shape: triangle.outline(corners) })
    .sorted_by(pane => (pane.is_sliver(), -min(pane.shape.points.size, 3)))
}

// The panes that there would be if only these contestants took part.
pub fn panes_among(chosen: [Size], field: [Marks]) -> List<Pane> {
  panes(chosen.map(who => field[who]))
    .map(pane => Pane { ..pane, owners: pane.owners.map(i => chosen[i]) })
}

pub data Shard { owner: Size, shape: Polygon }

const shard_width = 64.0

// Cuts a pane into two rings of shards around its center, and deals them out among its owners.
pub fn Pane.shards(self) -> List<Shard> {
  center = @shape.center()
  var pieces = List<Polygon>()
  for (from, to) in @shape.edges() {
    cuts = (from.distance_to(to) / shard_width).round().to_int_clamped(@owners.size.ceil_div(3), 9)
    step = (to - from) / F64(cuts)
    for cut in 0..cuts {
      (a, b) = (from + step * F64(cut), from + step * F64(cut + 1))
      (inner_a, inner_b) = (center + (a - center) * 0.68, center + (b - center) * 0.68)
      pieces.push(Polygon([center, inner_a, inner_b]))
      pieces.push(Polygon([inner_a, a, b, inner_b]))
    }
  }

  List.filled_by(pieces.size, i => Shard {
    owner: @owners[(i + 1) / 2 % @owners.size],
    shape: pieces[i],
  })
}
