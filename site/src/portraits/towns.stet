// Twelve towns. The sun over each one has its face.
import ./brush {
  Face, Painting, Stroke, beads, circle, gold, ink, line, oval, pair, pink, shape, wash, white,
}

const grass: Literal = "#5aa84e"
const water: Literal = "#2a6cb0"
const stone: Literal = "#c9c0b8"
const brick: Literal = "#c2453a"
const slate: Literal = "#3d3858"

pub const all: List<Painting> = [
  harbor(), mountains(), windmill(), skyscrapers(), castle(), bridge(), village(), factory(),
  dome(), pagoda(), fairground(), beach(),
]

fn scene(title: Str, ground: Literal, sights: List<Stroke>) -> Painting {
  backdrop: List<Stroke> = [
    wash("#fff3b055", circle(0, 29, 23)),
    shape("#ffdf6b", circle(0, 29, 18)),
    shape(ground, "M-52,100 Q0,92 52,100 V127 H-52Z"),
  ]
  Painting {
    title,
    strokes: backdrop + sights,
    face: Face { y: 27, scale: 0.8, eye_gap: 8, mouth_drop: 11 },
  }
}

// A cottage, whose door is at this point.
fn house(x: Int, y: Int, walls: Literal) -> List<Stroke> {
  [
    shape(walls, "M{x - 9},{y} v-14 h18 v14Z"),
    shape(brick, "M{x - 11},{y - 14} l11,-10 11,10Z"),
    wash(slate, "M{x - 6},{y} v-9 h5 v9Z M{x + 2},{y - 5} v-4 h4 v4Z"),
  ]
}

fn waves() -> Stroke {
  pair(line("#ffffffaa", 1.2, "M3,119 q3,-3 6,0 t6,0 M20,113 q3,-3 6,0 t6,0"))
}

fn harbor() -> Painting {
  scene("Harbor", water, [
    shape(stone, "M-48,108 Q-22,88 2,108Z"),
    shape(white, "M-31,101 -27,62 H-17 L-13,101Z"),
    wash(brick, "M-28,70 H-16 L-15,78 H-29Z M-30,87 H-14 L-14,94 H-30Z"),
    shape(gold, "M-26,62 V54 H-18 V62Z"),
    shape(brick, "M-29,54 -22,47 -15,54Z"),
    shape(white, "M19,98 V66 Q34,84 34,98Z M16,98 V74 L5,98Z"),
    shape(brick, "M5,101 H35 L29,108 H10Z"),
    waves(),
  ])
}

fn mountains() -> Painting {
  peaks: List<Stroke> = [
    shape("#6f7aa0", "M-8,98 27,46 62,102Z"),
    shape("#8d98ba", "M-60,102 -22,50 16,98Z"),
    shape(
      white,
      "M27,46 37,62 30,59 26,65 22,59 17,61Z M-22,50 -10,65 -17,63 -22,68 -26,63 -33,65Z",
    ),
  ]
  scene("Mountains", grass, peaks + house(-12, 112, "#d9a273") + house(13, 108, white))
}

fn windmill() -> Painting {
  mill: List<Stroke> = [
    shape(white, "M-29,108 -24,74 Q-16,62 -8,74 L-3,108Z"),
    wash(slate, "M-20,108 v-8 q4,-6 8,0 v8Z"),
    shape(
      "#a5683a",
      "M-16,74 -37,58 -31,52Z M-16,74 0,53 6,59Z M-16,74 5,90 -1,96Z M-16,74 -32,95 -38,89Z",
    ),
    shape(brick, circle(-16, 74, 2)),
  ]
  scene("Windmill", grass, mill + house(31, 100, pink) + house(16, 112, white))
}

fn skyscrapers() -> Painting {
  var city: List<Stroke> = [
    pair(shape("#575088", "M22,108 V54 L30,44 38,54 V108Z")),
    shape(slate, "M-24,112 V72 H-9 V56 H9 V78 H24 V112Z"),
    line("#ff6fc8", 2.0, "M-23,72 H-10 M-8,56 H8 M10,78 H23"),
  ]
  for (x, top) in [(-30, 58), (-17, 78), (-3, 62), (4, 62), (17, 84), (31, 58)] {
    for y in top..106 by 7 { city.push(wash(gold, "M{x - 2},{y} h3 v3 h-3Z")) }
  }

  scene("Skyscrapers", "#262238", city)
}

fn castle() -> Painting {
  scene("Castle", grass, [
    shape(stone, "M-20,108 V72 h6 v5 h5 v-5 h6 v5 h6 v-5 h6 v5 h5 v-5 h6 V108Z"),
    pair(shape("#e2dad0", "M18,110 V66 H34 V110Z")),
    pair(shape("#3b5fc0", "M15,66 26,46 37,66Z")),
    pair(shape(brick, "M26,46 V37 L36,40 26,43Z")),
    pair(wash(slate, "M-1,108 V88 Q8,88 8,98 V108Z M24,82 v-7 q2,-4 4,0 v7Z")),
  ])
}

fn bridge() -> Painting {
  arches = shape(
    stone,
    "M-52,90 Q0,76 52,90 V110 H40 C40,92 20,92 20,110 H13 C13,88 -13,88 -13,110 H-20 C-20,92 -40,92 -40,110 H-52Z",
  )
  scene(
    "Bridge",
    water,
    house(-25, 86, pink) + house(25, 86, "#a8d8f0") + house(0, 83, white) + [arches, waves()],
  )
}

fn village() -> Painting {
  church: List<Stroke> = [
    line("#7a4a28", 3.0, "M-27,100 V80"),
    shape("#2f7d46", circle(-27, 76, 12)),
    shape(stone, "M16,104 V70 H32 V104Z"),
    shape(slate, "M14,70 24,44 34,70Z"),
    shape(white, circle(24, 79, 4)),
  ]
  scene("Village", grass, church + house(5, 105, white) + house(-15, 114, gold))
}

fn factory() -> Painting {
  scene("Factory", "#5c5660", [
    wash(
      "#6a6470cc",
      circle(27, 50, 6) + circle(33, 41, 8) + circle(-29, 58, 5) + circle(-33, 50, 7),
    ),
    shape("#7d3a34", "M22,100 24,57 H31 L33,100Z M-32,100 -31,65 H-25 L-24,100Z"),
    shape("#9c5040", "M-35,110 V88 L-18,76 V88 L0,76 V88 L18,76 V88 H35 V110Z"),
    pair(wash(gold, "M3,94 h7 v8 h-7Z M17,94 h7 v8 h-7Z")),
  ])
}

fn dome() -> Painting {
  scene("Dome", "#dcc08a", [
    shape("#3cb0a0", "M-18,82 Q-22,62 0,54 Q22,62 18,82Z"),
    shape(white, "M-24,110 V82 H24 V110Z"),
    pair(shape(white, "M27,108 V62 H34 V108Z")),
    pair(shape(gold, "M25,62 30.5,50 36,62Z")),
    pair(wash(slate, "M-1,110 V89 Q6,90 6,98 V110Z M12,104 v-9 q3,-6 6,0 v9Z")),
  ])
}

fn pagoda() -> Painting {
  var tiers = beads(pink, 9, [(36, 90), (30, 98)])
  for (half, y) in [(16, 96), (12, 80), (8, 64)] {
    tiers.push(shape(white, "M{-half},{y} v15 H{half} v-15Z"))
    tiers.push(wash(brick, "M-3,{y} v15 h6 v-15Z"))
    tiers.push(
      shape(
        slate,
        "M{-half - 11},{y - 3} Q-6,{y - 2} 0,{y - 11} Q6,{y - 2} {half + 11},{y - 3} Q0,{y + 8} {-half - 11},{y - 3}Z",
      )
    )
  }

  scene("Pagoda", grass, tiers)
}

fn fairground() -> Painting {
  wheel: List<Stroke> = [
    pair(line(white, 1.4, circle(0, 79, 25) + "M0,54 V104 M0,79 H25 M-18,61 18,97")),
    pair(line(slate, 3.0, "M0,79 15,114")),
  ]
  scene(
    "Fairground",
    grass,
    wheel
      + beads(gold, 4, [(0, 54), (25, 79), (0, 104)])
      + beads("#6cc4f5", 4, [(18, 61), (18, 97)]),
  )
}

fn beach() -> Painting {
  palm: List<Stroke> = [
    shape("#f5d98a", oval(0, 104, 40, 7)),
    line("#8a5a34", 4.0, "M-18,103 Q-16,82 -22,66"),
    shape(
      "#2f9a52",
      "M-22,66 q-16,-6 -20,10 q10,-8 20,-10 q-6,-16 -19,-9 q12,2 19,9 q6,-16 19,-9 q-12,2 -19,9 q18,-6 21,10 q-10,-8 -21,-10Z",
    ),
    waves(),
  ]
  scene("Beach", water, palm + house(15, 104, "#8fe0dc"))
}
