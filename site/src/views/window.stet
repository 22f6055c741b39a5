// The stained-glass triangle, which has every balance in the color of its winner.
import ../portraits/portrait
import ../rules/balance { Quality }
import ../rules/flags
import ../rules/glazing { Pane, Pin }
import ../rules/polygon { Point, Polygon }
import ../rules/ranking
import ../rules/signs { Sign }
import ../rules/triangle
import ../state/library
import ../state/screen
import ../state/viewing

// The drawing is larger than the triangle, to leave room for its frame and its labels.
const origin = Point { x: -45.0, y: -76.0 }
const extent = Point { x: 590.0, y: 570.0 }

fn path_of(shape: Polygon) -> Text {
  "M{shape.points.map(point => "{point.x.to_fixed(1)},{point.y.to_fixed(1)}").join(" ")}Z"
}

fn color_of(who: Size) -> Literal { library.current.contestants[who].glass.color }

pub view StainedGlass() {
  live panes = glazing.window(viewing.finding?.verdict, library.field)
  live shown = @panes.map(pane => library.field[pane.owners[0]])
  live pins = glazing.pins(@panes, screen.lettering)
  live balances = library.current.balances()
  live planted = flags.plant(@balances, @panes, @pins, screen.lettering)
  var dragging_pointer: Int? = none

  fn follow(event: PointerEvent) {
    if @dragging_pointer != event.id { return }
    point = origin + Point { x: event.x, y: event.y } * (extent.x / event.width)
    viewing.drag_to(point)
  }

  fn grab(event: PointerEvent) {
    if event.button != 0 { return }
    @dragging_pointer = event.id
    follow(event)
  }

  fn release(event: PointerEvent) {
    if @dragging_pointer == event.id { @dragging_pointer = none }
  }

  <svg
    id="glass"
    class="window"
    viewBox="{origin.x} {origin.y} {extent.x} {extent.y}"
    role="img"
    aria-label="A triangle of every balance, divided among {library.current.isolated_names(@panes.flat_map(pane => pane.owners))}"
    style.font-size="{screen.lettering.size}px"
    class.held={@dragging_pointer is not none}
    on.pointerdown={grab(event)}
    on.pointermove={follow(event)}
    on.pointerup={release(event)}
    on.pointercancel={release(event)}
  >
    <Surround/>
    for i, pane in @panes key i {
      is_lit = ranking.is_first(@shown[i], @shown, viewing.weights)
      <g class="pane" class.lit={is_lit} data-owners={library.current.isolated_names(pane.owners)}>
        <title>{library.current.isolated_names(pane.owners)}</title>
        if pane.is_sliver() { <Seam pane={pane}/> } else { <Glass pane={pane} is_lit={is_lit}/> }
      </g>
    }
    for i, pin in @pins key i { <Callout pin={pin}/> }
    <Ring/>
    <Flags planted={@planted}/>
  </svg>
}

view Ring() {
  live at = triangle.position(viewing.weights)

  <g class="ring" transform="translate({@at.x.to_fixed(1)} {@at.y.to_fixed(1)})">
    <circle class="rim" r="32"/>
    <path class="handle" d="M25,25 41,41"/>
    <circle class="spot" r="2.4"/>
  </g>
}

view Surround() {
  <defs>
    <radialGradient id="daylight" r="0.62">
      <stop offset="0" stop-color="#fff8dc" stop-opacity="0.6"/>
      <stop offset="0.55" stop-color="#fff8dc" stop-opacity="0.06"/>
      <stop offset="1" stop-color="#10061a" stop-opacity="0.3"/>
    </radialGradient>
    <clipPath id="roundel"><circle cy="56" r="50"/></clipPath>
  </defs>
  <path class="stone" d="M250,-36 531,451 -31,451Z"/>
  <path class="studs" d="M250,-20 517.3,443 -17.3,443Z"/>
  <Corners top="-77">
    <Corner name={library.current.quality(0).plain}/><Reading quality={0}/>
  </Corners>
  <Corners top="455">
    <Corner name={library.current.quality(1).plain}/>
    <Corner name={library.current.quality(2).plain}/>
  </Corners>
  <Corners top="485"><Reading quality={1}/><Reading quality={2}/></Corners>
}

// These are laid out as HTML, so that the browser keeps them apart however wide their letters are.
view Corners(top: Str, children: view()) {
  <foreignObject x="-32" y={top} width="564" height="38">
    <div class="corners">children()</div>
  </foreignObject>
}

// A long name is set smaller, so that it seldom has to be cut short.
view Corner(name: Str) {
  <span class="corner" dir="auto" style.font-size="{min(27, 520 / max(name.char_count(), 1))}px">
    {name}
  </span>
}

// A corner's weight, which shows only where the sliders are far from the glass.
view Reading(quality: Quality) {
  <b class="reading">"{viewing.weights.weight(quality).exact()}%"</b>
}

view Glass(pane: Pane, is_lit: Bool) {
  for i, shard in pane.shards() key i {
    // Hand-made glass is uneven, so neighboring shards let through different amounts of light.
    brightness = 0.72 + 0.04 * F64((i * 5 + i / 3) % 8)
    <path
      class="shard"
      d={path_of(shard.shape)}
      fill={color_of(shard.owner)}
      fill-opacity={brightness}
    />
  }
  <path class="leading" d={path_of(pane.shape)} fill="url(#daylight)"/>
  <Medallions pane={pane} mood={if is_lit { :beaming } else { :hopeful }}/>
}

// The owners' faces, side by side, if there's room to make them out.
view Medallions(pane: Pane, mood: portrait.Mood) {
  count = F64(pane.owners.size)
  radius = min(30.0, (pane.shape.clearance() - 5.0) / count)

  if radius < 8.0 { return }

  center = pane.shape.center()

  for i, who in pane.owners key who {
    x = center.x + radius * (2.0 * F64(i) + 1.0 - count)
    <g
      class="medallion"
      transform="translate({x} {center.y}) scale({radius / 50.0}) translate(0 -56)"
    >
      <g clip-path="url(#roundel)">
        <portrait.Canvas
          subject={library.current.subject}
          sitter={library.current.contestants[who]}
          mood={mood}
        />
      </g>
      <circle cy="56" r="50"/>
    </g>
  }
}

// A sliver is drawn as a thread or a bead, with a layer for each owner.
view Seam(pane: Pane) {
  width = pane.seam_width()

  <path
    class="seam"
    d={path_of(pane.shape)}
    stroke="#fff6dd"
    stroke-width={width + 2.0 * glazing.seam_rim}
  />
  for layer, who in pane.owners key who {
    thinner = width * (1.0 - F64(layer) / F64(pane.owners.size))
    <path class="seam" d={path_of(pane.shape)} stroke={color_of(who)} stroke-width={thinner}/>
  }
}

view Callout(pin: Pin) {
  (foot, joint) = (pin.sign.foot, pin.sign.joint)

  <g class="pin">
    <title>{library.current.isolated_names(pin.owners)}</title>
    <line x1={foot.x} y1={foot.y} x2={joint.x} y2={joint.y}/>
    <Lettered sign={pin.sign}>
      for who in pin.owners {
        <span class="tag" dir="auto" style.border-bottom-color={color_of(who)}>
          {library.current.name(who).plain}
        </span>
      }
    </Lettered>
  </g>
}

// The poles are all drawn first, so that none crosses a name.
view Flags(planted: [Sign]) {
  <g class="flags">
    for i, sign in planted key i { <path class="casing" d={pole_of(sign)}/> }
    for i, sign in planted key i { <path class="pole" d={pole_of(sign)}/> }
    for position, friend in library.current.friends key position {
      <Lettered sign={planted[position]}>
        <span class="flag">
          // The number tells apart names that are the same, or are cut short alike.
          if not friend.goes_by_number(position) { <b>"{position + 1} "</b> }
          <bdi>{friend.label(position).plain}</bdi>
        </span>
      </Lettered>
    }
  </g>
}

// A pole has a small cross at its foot, and runs the whole height of its flag.
fn pole_of(sign: Sign) -> Text {
  (top, bottom) = (sign.area.top, sign.area.bottom)
  (near, far) = if sign.joint.y < sign.foot.y { (bottom, top) } else { (top, bottom) }
  "M{sign.foot.x.to_fixed(1)},{sign.foot.y.to_fixed(1)} m-3,-3 l6,6 m0,-6 l-6,6 m3,-3 L{sign.joint.x},{near} V{far}"
}

// This is laid out as HTML, so that the browser fits a sign to its words, or cuts them short.
view Lettered(sign: Sign, children: view()) {
  area = sign.area

  <foreignObject
    x={area.left}
    y={area.top}
    width={area.right - area.left}
    height={area.bottom - area.top}
  >
    <div class="sign" class.leftward={sign.is_leftward()}>children()</div>
  </foreignObject>
}
