// Twelve pets.
import ./brush {
  Face, Painting, Stroke, beads, circle, gold, ink, line, oval, pair, pink, shape, wash, white,
}

pub const all: List<Painting> = [
  cat("Ginger cat", "#f0a050"), dog("Golden dog", "#e8b878", "#a5683a"), rabbit(), owl(), frog(),
  pig(), fox(), hamster(), cat("Gray cat", "#a7a9b8"), dog("White dog", "#f3ede2", "#3a3038"),
  parrot(), sheep(),
]

fn chest(fur: Literal, bib: Literal) -> List<Stroke> {
  [shape(fur, "M-36,127 Q-36,88 -17,74 H17 Q36,88 36,127Z"), wash(bib, oval(0, 114, 17, 24))]
}

fn collar(color: Literal) -> List<Stroke> {
  [shape(color, "M-21,78 Q0,90 21,78 L24,84 Q0,98 -24,84Z"), shape(gold, circle(0, 95, 5))]
}

fn bow_tie(color: Literal) -> List<Stroke> {
  [pair(shape(color, "M0,90 15,83 Q18,90 15,98Z")), shape(color, circle(0, 90, 3))]
}

fn nose(color: Literal) -> Stroke { shape(color, "M-4,64 Q0,62 4,64 Q3,68 0,69 Q-3,68 -4,64Z") }

fn whiskers() -> Stroke { pair(line(white, 0.9, "M16,66 39,62 M16,69 39,71")) }

fn pointed_ears(fur: Literal, inside: Literal) -> List<Stroke> {
  [pair(shape(fur, "M6,38 Q16,24 28,19 Q31,36 26,52Z")), pair(wash(inside, "M13,38 25,26 24,44Z"))]
}

fn cat(title: Str, fur: Literal) -> Painting {
  head = [
    shape(fur, oval(0, 59, 29, 25)),
    wash(white, oval(0, 72, 13, 10)),
    pair(line("#00000033", 2.6, "M0,36 v8 M7,37 l-1,6 M28,56 h-6")),
    nose("#e56b82"),
    whiskers(),
  ]
  Painting {
    title,
    strokes: chest(fur, white) + collar("#1f8f86") + pointed_ears(fur, pink) + head,
    face: Face { eye_gap: 12 },
  }
}

fn dog(title: Str, fur: Literal, ears: Literal) -> Painting {
  head = [
    shape(fur, oval(0, 56, 25, 28)),
    wash("#00000022", oval(11, 53, 8, 10)),
    wash(white, oval(0, 71, 15, 12)),
    pair(shape(ears, "M13,31 Q34,26 39,62 Q39,78 29,74 Q21,62 13,31Z")),
    shape(ink, oval(0, 64, 6, 4)),
  ]
  Painting {
    title,
    strokes: chest(fur, white) + collar("#c22a44") + head,
    face: Face { y: 53, mouth_drop: 20 },
  }
}

fn rabbit() -> Painting {
  fur: Literal = "#eee6e4"
  head = [
    pair(shape(fur, "M4,42 Q0,8 14,5 Q28,12 17,44Z")),
    pair(wash(pink, "M9,38 Q7,16 14,12 Q20,18 14,39Z")),
    shape(fur, oval(0, 61, 25, 24)),
    nose("#e56b82"),
    whiskers(),
  ]
  Painting {
    title: "Rabbit",
    strokes: chest(fur, "#fff") + head + bow_tie("#3b6fd0"),
    face: Face { eye_gap: 11 },
  }
}

fn owl() -> Painting {
  feathers: Literal = "#93643e"
  head = [
    pair(line(feathers, 1.4, "M2,106 q4,5 8,0 M-4,114 q4,5 8,0")),
    shape(feathers, "M-29,25 Q-12,36 0,33 Q12,36 29,25 Q40,86 0,86 Q-40,86 -29,25Z"),
    pair(wash("#f3ddb5", "M-1,50 Q14,34 26,52 Q30,80 -1,83Z")),
  ]
  over = [
    pair(line(ink, 1.4, circle(12, 58, 10) + "M0,57 h2")),
    shape("#f09a28", "M-5,64 Q0,60 5,64 L0,74Z"),
  ]
  Painting {
    title: "Owl",
    strokes: chest(feathers, "#f3ddb5") + head + bow_tie("#27866a"),
    face: Face { eye_gap: 12 },
    over,
  }
}

fn frog() -> Painting {
  skin: Literal = "#9ad14e"
  head = [
    shape(
      skin,
      "M-28,52 C-34,28 -6,26 -5,44 H5 C6,26 34,28 28,52 C44,72 24,85 0,85 C-24,85 -44,72 -28,52Z",
    ),
    pair(wash(ink, circle(3, 58, 1))),
    pair(wash("#6aa634", circle(27, 68, 2) + circle(22, 74, 2))),
  ]
  face = Face { y: 47, scale: 1.4, eye_gap: 12, mouth_drop: 15 }
  Painting { title: "Frog", strokes: chest(skin, "#f0f2b8") + head + bow_tie("#302838"), face }
}

fn pig() -> Painting {
  skin: Literal = "#fac6c0"
  head = [
    shape(skin, oval(0, 58, 29, 27)),
    pair(shape("#ee9a9e", "M10,34 Q22,20 36,28 Q36,42 26,46 Q22,36 10,34Z")),
    shape("#ee9a9e", oval(0, 63, 10, 7)),
    pair(wash("#8a3a48", oval(4, 63, 2, 3))),
  ]
  face = Face { y: 53, eye_gap: 13, mouth_drop: 22 }
  Painting { title: "Pig", strokes: chest(skin, "#fde0da") + collar("#3b6fd0") + head, face }
}

fn fox() -> Painting {
  fur: Literal = "#ea7430"
  head = [
    shape(fur, "M-35,66 Q-26,34 0,34 Q26,34 35,66 Q18,86 0,87 Q-18,86 -35,66Z"),
    pair(wash(white, "M34,66 Q16,58 -1,68 V86 Q18,85 34,66Z")),
    nose(ink),
  ]
  Painting {
    title: "Fox",
    strokes: chest(fur, white) + pointed_ears(fur, ink) + head,
    face: Face { y: 56, eye_gap: 12, mouth_drop: 17 },
  }
}

fn hamster() -> Painting {
  fur: Literal = "#d9a868"
  head = [
    shape(fur, "M-24,52 C-22,28 22,28 24,52 C42,72 28,88 0,88 C-28,88 -42,72 -24,52Z"),
    pair(wash(white, oval(13, 74, 16, 12))),
    nose("#e56b82"),
    shape("#57464a", "M0,94 Q12,112 0,114 Q-12,112 0,94Z"),
    pair(shape(pink, oval(8, 106, 5, 3))),
  ]
  ears = beads(fur, 9, [(19, 35)]) + beads(pink, 5, [(19, 35)])
  Painting {
    title: "Hamster",
    strokes: chest(fur, white) + ears + head,
    face: Face { y: 56, eye_gap: 11, mouth_drop: 16 },
  }
}

fn parrot() -> Painting {
  feathers: Literal = "#3cb868"
  head = [
    pair(shape("#3577e6", "M22,84 Q42,100 38,127 H24 Q18,104 22,84Z")),
    pair(shape(gold, "M0,36 Q4,18 18,16 Q16,30 0,36Z")),
    shape("#e8463f", "M0,36 Q-10,20 0,8 Q10,20 0,36Z"),
    shape(feathers, oval(0, 58, 25, 27)),
    pair(wash("#f5f0b8", oval(9, 62, 13, 19))),
  ]
  beak = shape("#f09a28", "M-6,62 Q0,54 6,62 Q5,70 0,75 Q-5,70 -6,62Z")
  Painting {
    title: "Parrot",
    strokes: chest(feathers, gold) + head,
    face: Face { eye_gap: 12 },
    over: [beak],
  }
}

fn sheep() -> Painting {
  skin: Literal = "#d8b9a0"
  fleece =
    beads(white, 14, [(28, 120), (8, 120), (24, 102), (0, 102), (12, 86), (19, 70), (19, 50)])
  head = [
    pair(shape(skin, "M18,50 Q34,44 42,58 Q28,64 18,56Z")),
    shape(skin, oval(0, 61, 20, 24)),
    nose(ink),
  ]
  Painting {
    title: "Sheep",
    strokes: fleece + head + beads(white, 8, [(15, 38), (8, 32), (0, 37)]),
  }
}
