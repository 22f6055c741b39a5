// Arranges the portraits on the wall. Every length is a percentage of the wall's width.
import ./ranking { Standing }

// `plate` is the room under each frame for a name of two lines, and `name` is the least width of
// a spot, unless its row is too full. `row` is the average height of a row's frames, unless
// together they would pass `frames`, which keeps the tallest wide wall on a laptop's screen.
pub table Wall | per_row: Int | headroom: F64 | row: F64 | frames: F64 | plate: F64 | name: F64 {
  wide         | 6            | 6.0           | 23.5     | 55.0        | 9.6        | 14.0
  narrow       | 4            | 8.0           | 27.0     | 108.0       | 14.2       | 28.0
}

const podium_size = 3
const height_per_width = 1.25
const usable_width = 96.0
const min_gap = 3.5
const max_gap = 12.0

// A spot is centered on x, and holds a frame that stands on the line `base`, with a plate below.
pub data Spot { standing: Standing, x: F64, base: F64, width: F64, frame: F64 }

// The spots are in the contestants' own order, whatever their places.
pub data Hanging { height: F64, spots: List<Spot> }

// The wall's height depends only on how many portraits it has, so the page stays still in a drag.
pub fn hang(standings: [Standing], wall: Wall) -> Hanging {
  require not standings.is_empty()

  rows = in_rows(standings, wall)
  sizes = rows.map(row => row.map(standing => swell(standing, standings[0])))
  frames_height = min(wall.row * max(F64(rows.size), 1.7), wall.frames)
  scale = largest_scale(sizes, frames_height, wall)
  slack = (frames_height - scale * sizes.sum(row => height_of(row))) / F64(rows.size)

  var spots = List<Spot>(), top = wall.headroom
  for i, row in rows {
    base = top + slack / 2.0 + scale * height_of(sizes[i])
    spots += spaced_out(row, sizes[i].map(size => scale * size), base, wall)
    top = base + slack / 2.0 + wall.plate
  }

  Hanging {
    height: wall.headroom + frames_height + wall.plate * F64(rows.size),
    spots: spots.sorted_by(spot => spot.standing.who),
  }
}

pub fn points_behind(standing: Standing, best: Standing) -> F64 {
  best.score.to_float() - standing.score.to_float()
}

// A portrait grows as it closes on the leader, and swells suddenly when it gets there.
fn swell(standing: Standing, best: Standing) -> F64 {
  if standing.place == 1 { 1.0 } else { 0.3 + 0.48 / (1.0 + 0.45 * points_behind(standing, best)) }
}

// The top row is a podium, with the winner in the middle. The rest follow in even rows.
fn in_rows(standings: [Standing], wall: Wall) -> List<List<Standing>> {
  if standings.size < podium_size { return [standings] }

  var rows: List<List<Standing>> = [[standings[1], standings[0], standings[2]]]
  rest = standings[podium_size..]
  count = rest.size.ceil_div(wall.per_row)
  for i in 0..count {
    rows.push(rest[i * rest.size / count..(i + 1) * rest.size / count])
  }

  rows
}

fn height_of(sizes: [F64]) -> F64 { height_per_width * (sizes.max() else 0.0) }

fn least_width(count: Size, wall: Wall) -> F64 { min(wall.name, usable_width / F64(count)) }

fn largest_scale(sizes: [List<F64>], frames_height: F64, wall: Wall) -> F64 {
  var scale = frames_height / sizes.sum(row => height_of(row))
  for row in sizes {
    // However many of the smallest frames have spots of the least width, the rest have to fit.
    ascending = row.sorted()
    for small in 0..row.size {
      room = usable_width - least_width(row.size, wall) * F64(small)
      scale = min(scale, (room - min_gap * F64(row.size - small)) / ascending[small..].sum())
    }
  }

  scale
}

fn spaced_out(row: [Standing], frames: [F64], base: F64, wall: Wall) -> List<Spot> {
  needs = frames.map(frame => max(frame + min_gap, least_width(row.size, wall)))
  spare = min(max_gap - min_gap, (usable_width - needs.sum()) / F64(row.size))
  var spots = List<Spot>(), left = (100.0 - needs.sum() - spare * F64(row.size)) / 2.0
  for i, standing in row {
    width = needs[i] + spare
    spots.push(Spot { standing, x: left + width / 2.0, base, width, frame: frames[i] })
    left += width
  }

  spots
}
