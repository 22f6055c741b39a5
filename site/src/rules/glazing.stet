// Turns the territories into the panes of a stained-glass window.
import ./balance { Balance }
import ./contest
import ./polygon { Point, Polygon }
import ./ranking { Marks, outclasses }
import ./signs { Lettering, Sign }
import ./territory { has_territory }
import ./triangle
import ./verdict { Verdict }

// A pane has several owners if they're level all over it, as twins are.
pub data Pane { owners: List<Size>, shape: Polygon }

// A line, a point, or a pane so thin that the lead around its neighbors would hide it.
pub fn Pane.is_sliver(self) -> Bool { @shape.clearance() < 4.0 }

// A sliver is drawn this wide, as a bead or a thread, with a pale rim on each side.
pub fn Pane.seam_width(self) -> F64 {
  if @shape.form() == :point { 20.0 } else { 8.0 }
}

pub const seam_rim = 2.0

type Corners = List<Balance> where not it.is_empty()

// In this order, two territories are the same just if their lists of corners are.
fn corners_in_order(marks: Marks, field: [Marks]) -> List<Balance> {
  claim is_permutation(result, territory.corners(marks, field))
  claim result.is_empty() == not has_territory(marks, field)
  claim never panics

  territory.corners(marks, field).sorted_by(at => (at.parts[0], at.parts[1], at.parts[2]))
}

// Slivers come last, with points last of all, so that they're drawn on top.
fn panes(field: [Marks]) -> List<Pane> {
  // Only those who are first somewhere have glass, and it's cut to the corners of their territory.
  claim every pane in result {
    not pane.owners.is_empty() and every who in pane.owners {
      who < field.size
        and has_territory(field[who], field)
        and identical(pane.shape, triangle.outline(corners_in_order(field[who], field)))
    }
  }

  // All of them have some.
  claim every who in 0..field.size {
    if has_territory(field[who], field) {
      any pane in result { pane.owners.has(who) }
    }
  }

  claim never panics

  var owners_of = Map<Corners, List<Size>>()
  for who, marks in field {
    invariant every corners, owners in owners_of {
      not owners.is_empty() and every owner in owners {
        owner < who
          and has_territory(field[owner], field)
          and corners == corners_in_order(field[owner], field)
      }
    }

    invariant every done in 0..who {
      if has_territory(field[done], field) {
        owners_of.get(corners_in_order(field[done], field)) is some(owners) and owners.has(done)
      }
    }

    corners = corners_in_order(marks, field)
    if not corners.is_empty() { owners_of.get_or_insert(corners, []).push(who) }
  }

  owners_of
    .map((corners, owners) => Pane { owners, shape: triangle.outline(corners) })
    .sorted_by(pane => (pane.is_sliver(), -Int(pane.shape.form())))
}

// The panes that there would be if only these contestants took part.
fn panes_among(chosen: [Size], field: [Marks]) -> List<Pane> {
  require every who in chosen { who < field.size }
  spec few = chosen.map(who => field[who])
  claim every pane in result {
    not pane.owners.is_empty() and every who in pane.owners {
      chosen.has(who)
        and has_territory(field[who], few)
        and identical(pane.shape, triangle.outline(corners_in_order(field[who], few)))
    }
  }

  claim every who in chosen {
    if has_territory(field[who], few) {
      any pane in result { pane.owners.has(who) }
    }
  }

  claim never panics

  among = panes(chosen.map(who => field[who]))
  prove every pane in among {
    every i in pane.owners { i < chosen.size }
  }

  among.map(pane => Pane { ..pane, owners: pane.owners.map(i => chosen[i]) })
}

// While a verdict about a blend is open, the glass is divided among just the blend's members.
pub fn window(answer: Verdict?, field: [Marks]) -> List<Pane> {
  require if answer is some(:outflanked(mixture)) {
    every who in mixture.members() { who < field.size }
  }

  claim identical(result, match answer {
    some(:outflanked(mixture)) => panes_among(mixture.members(), field)
    else => panes(field)
  })

  claim every pane in result {
    every who in pane.owners {
      who < field.size
        and if answer is some(:outflanked(mixture)) {
          mixture.members().has(who)
        } else {
          has_territory(field[who], field)
        }
    }
  }

  some(:outflanked(mixture)) = answer else return panes(field)
  panes_among(mixture.members(), field)
}

// Someone who is never first, or level for first, has no glass, whoever has been asked about.
// Nor has anyone who is beaten on all three qualities.
pub proof fn only_winners_have_glass(asked: Size, field: [Marks]) {
  require asked < field.size <= contest.max_contestants
  claim every pane in window(verdict.judge(field[asked], field), field) {
    every who in pane.owners {
      has_territory(field[who], field)
        and every rival in field { not outclasses(rival, field[who]) }
    }
  }
}

// A label with the names of a pane's owners, which stands clear of the crowd and has a line back
// to the pane.
pub data Pin { owners: List<Size>, sign: Sign }

const pin_reaches = [36.0, 72.0]

// A pane needs this much room around its center to be made out.
const min_patch = 2.0

// A sliver is drawn wider than it is, and so can hide a small neighbor, which then gets a pin.
pub fn pins(shown: [Pane], lettering: Lettering) -> List<Pin> {
  // Every pane that would be hidden has one pin, and no other pane has any.
  claim result.map(pin => pin.owners)
    == range_list(0, shown.size).filter(i => is_hidden(i, shown)).map(i => shown[i].owners)

  centers = shown.map(pane => pane.shape.center())
  var found = List<Pin>()
  for i, pane in shown {
    foot = pane.shape.center()
    if not shown[i + 1..].any(above => above.hides(foot)) { continue }
    sign = signs.post(foot, pin_reaches, lettering, found.map(pin => pin.sign), centers)
    found.push(Pin { owners: pane.owners, sign })
  }

  found
}

// Whether the middle of this pane is under one that's drawn after it.
spec fn is_hidden(i: Int, shown: [Pane]) -> Bool {
  0 <= i < shown.size
    and any above in i + 1..shown.size { shown[above].hides(shown[i].shape.center()) }
}

fn Pane.hides(self, point: Point) -> Bool {
  @is_sliver() and @shape.distance_to(point) < @seam_width() / 2.0 + seam_rim + min_patch
}

pub data Shard { owner: Size, shape: Polygon }

const shard_width = 64.0

// Cuts a pane into two rings of shards around its center, and deals them out among its owners.
pub fn Pane.shards(self) -> List<Shard> {
  claim every shard in result { @owners.has(shard.owner) }

  center = @shape.center()
  var pieces = List<Polygon>()
  for (from, to) in @shape.edges() {
    cuts = (from.distance_to(to) / shard_width).round().to_int_clamped(@owners.size.ceil_div(3), 9)
    step = (to - from) / F64(cuts)
    for cut in 0..cuts {
      (a, b) = (from + step * F64(cut), from + step * F64(cut + 1))
      (inner_a, inner_b) = (center + (a - center) * 0.68, center + (b - center) * 0.68)
      pieces.push(Polygon([center, inner_a, inner_b]))
      pieces.push(Polygon([inner_a, a, b, inner_b]))
    }
  }

  List.filled_by(pieces.size, i => Shard {
    owner: @owners[(i + 1) / 2 % @owners.size],
    shape: pieces[i],
  })
}
