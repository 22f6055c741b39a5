// The panes of glass, which are lit while their owners lead.
import ../portraits/portrait
import ../rules/glazing { Pane }
import ../rules/polygon { Polygon }
import ../rules/ranking
import ../state/library
import ../state/viewing

fn path_of(shape: Polygon) -> Text {
  "M{shape.points.map(point => "{point.x.to_fixed(1)},{point.y.to_fixed(1)}").join(" ")}Z"
}

pub view Panes(panes: [Pane]) {
  live shown = panes.map(pane => library.field[pane.owners[0]])

  <defs>
    <radialGradient id="daylight" r="0.62">
      <stop offset="0" stop-color="#fff8dc" stop-opacity="0.6"/>
      <stop offset="0.55" stop-color="#fff8dc" stop-opacity="0.06"/>
      <stop offset="1" stop-color="#10061a" stop-opacity="0.3"/>
    </radialGradient>
    <clipPath id="roundel"><circle cy="56" r="50"/></clipPath>
  </defs>
  for i, pane in panes key i {
    is_lit = ranking.is_first(@shown[i], @shown, viewing.weights)
    owners = library.current.isolated_names(pane.owners)
    <g class="pane" class.lit={is_lit} data-owners={owners}>
      <title>{owners}</title>
      if pane.is_sliver() { <Seam pane={pane}/> } else { <Mosaic pane={pane} is_lit={is_lit}/> }
    </g>
  }
}

view Mosaic(pane: Pane, is_lit: Bool) {
  for i, shard in pane.shards() key i {
    // Hand-made glass is uneven, so neighboring shards let through different amounts of light.
    brightness = 0.72 + 0.04 * F64((i * 5 + i / 3) % 8)
    <path
      class="shard"
      d={path_of(shard.shape)}
      fill={library.current.color(shard.owner)}
      fill-opacity={brightness}
    />
  }
  <path class="leading" d={path_of(pane.shape)} fill="url(#daylight)"/>
  <Medallions pane={pane} mood={if is_lit { :beaming } else { :hopeful }}/>
}

// The owners' faces, side by side, if there's room to make them out.
view Medallions(pane: Pane, mood: portrait.Mood) {
  count = F64(pane.owners.size)
  radius = min(30.0, (pane.shape.clearance() - 5.0) / count)

  if radius < 8.0 { return }

  center = pane.shape.center()

  for i, who in pane.owners key who {
    x = center.x + radius * (2.0 * F64(i) + 1.0 - count)
    <g
      class="medallion"
      transform="translate({x} {center.y}) scale({radius / 50.0}) translate(0 -56)"
    >
      <g clip-path="url(#roundel)">
        <portrait.Canvas
          subject={library.current.subject}
          sitter={library.current.contestants[who]}
          mood={mood}
        />
      </g>
      <circle cy="56" r="50"/>
    </g>
  }
}

// A sliver is drawn as a thread or a bead, with a layer for each owner.
view Seam(pane: Pane) {
  width = pane.seam_width()

  <path
    class="seam"
    d={path_of(pane.shape)}
    stroke="#fff6dd"
    stroke-width={width + 2.0 * glazing.seam_rim}
  />
  for layer, who in pane.owners key who {
    thinner = width * (1.0 - F64(layer) / F64(pane.owners.size))
    <path
      class="seam"
      d={path_of(pane.shape)}
      stroke={library.current.color(who)}
      stroke-width={thinner}
    />
  }
}
