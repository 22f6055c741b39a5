// A painting is a list of brush strokes, from back to front. Its canvas runs from -50 to 50 across,
// so that a stroke can be mirrored, and from 0 to 125 down.

pub const ink: Literal = "#2b1a22"
pub const gold: Literal = "#f2c94c"
pub const white: Literal = "#fdf6e8"
pub const pink: Literal = "#f3a5b1"

pub data Stroke { path: Text, fill: Literal, edge: Literal, width: F64, is_mirrored: Bool = false }

// The eyes and the mouth change with the sitter's mood, so a painting only says where they go.
pub data Face { x: Int = 0, y: Int = 58, scale: F64 = 1.0, eye_gap: Int = 9, mouth_drop: Int = 14 }

// What's `over` is painted after the face, as spectacles are.
pub data Painting {
  title: Text,
  strokes: List<Stroke>,
  face: Face = Face {},
  over: List<Stroke> = [],
}

// A shape with an outline.
pub fn shape(fill: Literal, path: Str) -> Stroke { Stroke { path, fill, edge: ink, width: 1.0 } }

// A shape without one.
pub fn wash(fill: Literal, path: Str) -> Stroke { Stroke { path, fill, edge: "none", width: 0.0 } }

pub fn line(edge: Literal, width: F64, path: Str) -> Stroke {
  Stroke { path, fill: "none", edge, width }
}

// The stroke and its mirror image.
pub fn pair(stroke: Stroke) -> Stroke { Stroke { ..stroke, is_mirrored: true } }

pub fn oval(x: Int, y: Int, across: Int, down: Int) -> Text {
  arc = "a{across},{down} 0 1 0"
  "M{x - across},{y} {arc} {2 * across},0 {arc} {-2 * across},0Z"
}

pub fn circle(x: Int, y: Int, radius: Int) -> Text { oval(x, y, radius, radius) }

// A row of circles on each side, for curls, pearls or a ruff.
pub fn beads(fill: Literal, radius: Int, centers: [(Int, Int)]) -> List<Stroke> {
  centers.map(((x, y)) => pair(shape(fill, circle(x, y, radius))))
}
