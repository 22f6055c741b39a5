// Twelve courtiers.
import ./brush {
  Painting, Stroke, beads, circle, gold, ink, line, oval, pair, pink, shape, wash, white,
}

const fair: Literal = "#fbdcc4"
const peach: Literal = "#f2c09a"
const olive: Literal = "#d9a273"
const brown: Literal = "#b87a50"
const deep: Literal = "#96603f"

pub const all: List<Painting> = [
  lady(), prince(), baron(), dame(), captain(), contessa(), raja(), knight(), poet(), princess(),
  jester(), painter(),
]

fn shoulders(skin: Literal, coat: Literal) -> List<Stroke> {
  [
    shape(coat, "M-46,127 Q-45,95 -13,90 H13 Q45,95 46,127Z"),
    shape(skin, "M-8,74 V87 L-15,91 Q0,108 15,91 L8,87 V74Z"),
  ]
}

fn head(skin: Literal) -> List<Stroke> {
  [
    pair(shape(skin, oval(21, 61, 4, 5))),
    shape(skin, oval(0, 58, 21, 25)),
    line("#00000055", 1.2, "M1,60 q4,6 -2,6"),
  ]
}

fn parting(hair: Literal) -> Stroke { pair(shape(hair, "M0,30 Q26,30 22,58 Q16,44 0,39Z")) }

fn pearls() -> List<Stroke> { beads(white, 2, [(11, 90), (8, 93), (4, 95), (0, 96)]) }

fn ruff() -> List<Stroke> { beads(white, 6, [(23, 82), (19, 88), (12, 92), (4, 94)]) }

fn cravat() -> Stroke {
  shape(white, "M-13,87 H13 L6,97 9,104 4,106 0,118 -4,106 -9,104 -6,97Z")
}

fn mustache(hair: Literal) -> Stroke {
  pair(shape(hair, "M0,66 Q6,63 11,67 Q16,69 18,63 Q17,75 0,69Z"))
}

fn lady() -> Painting {
  wig: Literal = "#ece6f2"
  strokes = [shape(wig, oval(0, 31, 24, 24))]
    + shoulders(fair, "#4a2580")
    + pearls()
    + head(fair)
    + [parting(wig), pair(line("#b7aac9", 1.0, "M3,27 Q12,20 6,11 M13,29 Q21,23 15,16"))]
    + beads(wig, 7, [(25, 70), (27, 59), (26, 48)])
    + [shape(pink, "M16,32 Q18,10 37,8 Q35,26 16,32Z"), wash(ink, circle(12, 70, 1))]
  Painting { title: "Lady", strokes }
}

fn prince() -> Painting {
  hair: Literal = "#f0c050"
  strokes = [shape(hair, "M-24,45 Q-34,66 -27,74 Q-34,86 -14,84 H14 Q34,86 27,74 Q34,66 24,45Z")]
    + shoulders(peach, white)
    + [
      shape("#c22a44", "M-30,96 -19,92 28,127 H8Z"),
      shape(gold, "M24,102 l3,5 5,3 -5,3 -3,5 -3,-5 -5,-3 5,-3Z"),
    ]
    + head(peach)
    + [
      shape(
        hair,
        "M-23,58 Q-32,28 -10,28 Q2,16 18,26 Q30,34 23,58 Q20,48 14,44 Q0,48 -11,38 Q-18,46 -23,58Z",
      ),
    ]
  Painting { title: "Prince", strokes }
}

fn baron() -> Painting {
  strokes = shoulders(peach, "#3b3040") + [cravat()] + head(peach) + [
    pair(shape("#d8d4d0", "M20,44 Q31,52 25,60 Q29,76 15,77 Q21,62 20,44Z")),
    shape("#302838", "M-18,39 -21,11 Q0,6 21,11 L18,39Z"),
    shape("#b02840", "M-19,30 H19 L18,39 H-18Z"),
    shape("#302838", oval(0, 40, 31, 4)),
  ]
  monocle = line("#b8860b", 1.4, circle(9, 58, 7) + "M16,60 Q28,84 20,104")
  Painting { title: "Baron", strokes, over: [mustache("#d8d4d0"), monocle] }
}

fn dame() -> Painting {
  hair: Literal = "#b9b6c2"
  strokes = [line(gold, 2.0, "M-19,15 17,27"), shape(hair, circle(0, 24, 12))]
    + shoulders(brown, "#611428")
    + ruff()
    + head(brown)
    + [parting(hair), shape(gold, oval(0, 110, 5, 6)), shape("#2aa58a", oval(0, 110, 3, 4))]
  Painting {
    title: "Dame",
    strokes,
    over: [pair(line(gold, 1.3, circle(9, 58, 7) + "M0,57 h2 M16,57 h5"))],
  }
}

fn captain() -> Painting {
  hair: Literal = "#b5451f"
  strokes = [shape(hair, "M-22,40 Q-36,60 -29,72 Q-40,92 -20,98 H20 Q40,92 29,72 Q36,60 22,40Z")]
    + shoulders(fair, "#1c2f5c")
    + [cravat(), pair(shape(gold, "M22,92 Q38,92 44,104 l-3,7 -3,-6 -3,5 -3,-7 -4,3 -1,-6 -6,-2Z"))]
    + beads(gold, 2, [(13, 110), (11, 119)])
    + head(fair)
    + [
      parting(hair),
      shape(
        "#20243c",
        "M-41,36 Q-25,32 -18,20 Q0,8 18,20 Q25,32 41,36 Q28,48 16,42 L0,47 -16,42 Q-28,48 -41,36Z",
      ),
      pair(line(gold, 1.8, "M39,36 Q14,26 0,45")),
    ]
  Painting { title: "Captain", strokes }
}

fn contessa() -> Painting {
  hair: Literal = "#2f1d24"
  strokes = beads(hair, 13, [(24, 62), (27, 47), (21, 32), (8, 25)])
    + shoulders(deep, "#a3175c")
    + beads(white, 8, [(40, 118), (35, 107), (26, 99)])
    + pearls()
    + head(deep)
    + [
      parting(hair),
      pair(line(gold, 1.8, circle(23, 71, 5))),
      shape(gold, "M-15,35 -16,25 -8,29 0,18 8,29 16,25 15,35 Q0,30 -15,35Z"),
    ]
  Painting { title: "Contessa", strokes }
}

fn raja() -> Painting {
  strokes = shoulders(olive, "#14505e")
    + [pair(line(gold, 3.0, "M17,92 Q9,108 4,127"))]
    + head(olive)
    + [
      shape("#3a2a2c", "M-21,60 Q-22,86 0,103 Q22,86 21,60 Q16,80 0,81 Q-16,80 -21,60Z"),
      shape(white, "M-22,54 Q-40,22 0,15 Q40,22 22,54 Q14,44 0,41 Q-14,44 -22,54Z"),
      pair(line("#c9b99a", 1.0, "M0,40 Q12,28 24,28 M6,42 Q18,36 27,39 M0,32 Q6,22 14,19")),
      shape("#e8563f", "M0,32 Q-8,16 5,5 Q8,20 0,32Z"),
      shape(gold, oval(0, 35, 4, 5)),
    ]
  Painting { title: "Raja", strokes }
}

fn knight() -> Painting {
  steel: Literal = "#b4bfcc"
  strokes = [shape("#b01f38", "M-2,28 Q-4,4 20,8 Q36,12 36,32 Q22,14 4,28Z")]
    + shoulders(steel, "#8d99a8")
    + [pair(shape(steel, "M20,92 Q46,92 48,120 Q28,116 20,92Z")), shape(steel, oval(0, 57, 28, 33))]
    + head(peach)
    + [
      shape("#7a4a28", "M-20,49 Q-18,32 0,32 Q18,32 20,49 Q0,44 -20,49Z"),
      shape("#d5dde6", "M-29,48 Q-24,26 0,24 Q24,26 29,48 Q0,34 -29,48Z"),
      pair(line(ink, 1.4, "M3,29 v8 M10,30 v8 M17,34 v6")),
    ]
  Painting { title: "Knight", strokes }
}

fn poet() -> Painting {
  hair: Literal = "#2c2838"
  pale: Literal = "#ead9cf"
  strokes = [shape(hair, "M-27,92 Q-32,28 0,28 Q32,28 27,92Z")]
    + shoulders(pale, "#3d3d48")
    + [pair(shape(white, "M0,92 9,84 25,95 12,109Z"))]
    + head(pale)
    + [pair(shape(hair, "M0,29 Q30,28 26,88 L19,78 Q21,48 0,37Z")), shape(hair, "M-4,80 H4 L0,91Z")]
  Painting { title: "Poet", strokes, over: [pair(line("#8a7390", 0.8, "M5,64 q4,2 8,0"))] }
}

fn princess() -> Painting {
  hair: Literal = "#2a2030"
  strokes = [wash("#ffffff88", "M3,5 Q44,24 44,92 Q26,70 3,5Z")]
    + shoulders(olive, "#e86a9a")
    + pearls()
    + head(olive)
    + beads(hair, 5, [(25, 100), (25, 92), (24, 84), (23, 76), (23, 68)])
    + [
      parting(hair),
      shape("#e86a9a", "M-18,36 3,4 18,36 Q0,29 -18,36Z"),
      line(gold, 3.0, "M-18,36 Q0,29 18,36"),
    ]
  Painting { title: "Princess", strokes }
}

fn jester() -> Painting {
  strokes = shoulders(fair, "#27866a")
    + [
      shape(gold, "M-12,86 -32,100 -16,100 -16,114 -5,104 0,118 5,104 16,114 16,100 32,100 12,86Z"),
    ]
    + head(fair)
    + [
      shape(gold, "M-12,38 Q-10,20 0,12 Q10,20 12,38Z"),
      pair(shape("#27866a", "M0,42 Q8,16 28,22 Q38,28 38,42 Q28,32 22,52 Q12,43 0,42Z")),
    ]
    + beads(gold, 4, [(38, 45), (0, 11)])
  Painting { title: "Jester", strokes }
}

fn painter() -> Painting {
  hair: Literal = "#33211c"
  strokes = shoulders(brown, "#44679c")
    + [pair(shape("#c22a44", "M0,96 17,89 Q21,98 16,107Z"))]
    + beads(hair, 7, [(22, 55), (21, 46)])
    + head(brown)
    + [
      shape(
        "#c22a44",
        "M-21,45 Q-42,34 -16,24 L-3,21 -2,15 2,21 Q34,20 27,38 L20,44 Q0,36 -21,45Z",
      ),
    ]
  Painting { title: "Painter", strokes, over: [mustache(hair)] }
}
