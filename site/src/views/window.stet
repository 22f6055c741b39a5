// The stained-glass triangle, which has every balance in the color of its winner.
import ../rules/flags
import ../rules/glazing
import ../rules/polygon { Point }
import ../rules/triangle
import ../state/library
import ../state/screen
import ../state/viewing
import ./drag_surface { DragSurface }
import ./panes { Panes }
import ./signposts { Callout, Flags }
import ./surround { Surround }

// The drawing is larger than the triangle, to leave room for its frame and its labels.
const origin = Point { x: -45.0, y: -76.0 }
const extent = Point { x: 590.0, y: 570.0 }

pub view StainedGlass() {
  live panes = glazing.window(viewing.finding?.verdict, library.field)
  live pins = glazing.pins(@panes, screen.lettering)
  live balances = library.current.balances()
  live planted = flags.plant(@balances, @panes, @pins, screen.lettering)

  <DragSurface
    id="glass"
    class="window"
    origin={origin}
    extent={extent}
    role="img"
    aria-label="A triangle of every balance, divided among {library.current.isolated_names(@panes.flat_map(pane => pane.owners))}"
    style.font-size="{screen.lettering.size}px"
    on.drag={viewing.drag_to(value)}
  >
    <Surround/>
    <Panes panes={@panes}/>
    for i, pin in @pins key i { <Callout pin={pin}/> }
    <Ring/>
    <Flags planted={@planted}/>
  </DragSurface>
}

view Ring() {
  live at = triangle.position(viewing.weights)

  <g class="ring" transform="translate({@at.x.to_fixed(1)} {@at.y.to_fixed(1)})">
    <circle class="rim" r="32"/>
    <path class="handle" d="M25,25 41,41"/>
    <circle class="spot" r="2.4"/>
  </g>
}
