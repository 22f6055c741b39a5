// Draws a painting, with a face that shows how its sitter is doing.
import ../rules/contest { Contestant, Likeness, Subject }
import ./brush { Face, Painting, Stroke, circle, ink, line, oval, pair, shape, wash }
import ./people
import ./pets
import ./towns

pub table Mood | brow: Str          | mouth: Str {
  beaming      | "m-4,-8 q4,-4 8,0" | "m-8,-2 q8,2 16,0 q-2,9 -8,9 q-6,0 -8,-9Z"
  hopeful      | "m-4,-8 q4,-2 8,1" | "m-6,0 q6,6 12,0"
  wary         | "m-4,-6 l8,-2"     | "m-5,2 l10,-1"
  glum         | "m-4,-9 q3,3 8,3"  | "m-6,4 q6,-6 12,0"
}

pub fn painting(subject: Subject, likeness: Likeness) -> Painting {
  match subject {
    :people => people.all[likeness]
    :pets => pets.all[likeness]
    :towns => towns.all[likeness]
  }
}

pub view Portrait(subject: Subject, sitter: Contestant, mood: Mood = :hopeful) {
  <svg class="portrait" viewBox="-50 0 100 125" aria-hidden="true">
    <Canvas subject={subject} sitter={sitter} mood={mood}/>
  </svg>
}

// The picture alone, to go inside another drawing.
pub view Canvas(subject: Subject, sitter: Contestant, mood: Mood) {
  live picture = painting(subject, sitter.likeness)

  <rect x="-52" y="-2" width="104" height="129" fill={sitter.glass.color}/>
  <circle cy="56" r="52" fill="#fff" opacity="0.12"/>
  <circle cy="56" r="40" fill="#fff" opacity="0.16"/>
  <Strokes strokes={@picture.strokes}/>
  <g
    data-mood={mood.name}
    transform="translate({@picture.face.x} {@picture.face.y}) scale({@picture.face.scale})"
  >
    <Strokes strokes={features(@picture.face, mood)}/>
  </g>
  <Strokes strokes={@picture.over}/>
}

// These are measured from the point between the eyes.
fn features(face: Face, mood: Mood) -> List<Stroke> {
  eye = face.eye_gap
  brows = pair(line(ink, 1.4, "M{eye},0 {mood.brow}"))
  mouth = "M0,{face.mouth_drop} {mood.mouth}"
  if mood == :beaming {
    blush = pair(wash("#f0506066", oval(eye + 4, 7, 5, 3)))
    return [blush, brows, pair(line(ink, 1.8, "M{eye - 4},1 q4,-6 8,0")), shape("#a32638", mouth)]
  }

  var strokes: List<Stroke> = [
    brows,
    pair(wash("#fff", circle(eye, 0, 4))),
    pair(line(ink, 4.8, "M{eye},{if mood == :glum { 1.0 } else { -0.6 }} h0")),
    line(ink, 1.6, mouth),
  ]
  if mood == :glum {
    strokes.push(wash("#6cc4f5", "M{eye + 3},4 q5,8 0,8 q-5,0 0,-8Z"))
  }

  strokes
}

view Strokes(strokes: [Stroke]) {
  <g stroke-linecap="round" stroke-linejoin="round">
    for i, stroke in strokes key i {
      <Mark stroke={stroke}/>
      if stroke.is_mirrored { <Mark stroke={stroke} transform="scale(-1 1)"/> }
    }
  </g>
}

view Mark(stroke: Stroke, transform: Str? = none) {
  <path
    d={stroke.path}
    fill={stroke.fill}
    stroke={stroke.edge}
    stroke-width={stroke.width}
    transform={transform}
  />
}

test "each of a subject's likenesses is a different painting" (subject: Subject) {
  titles = List.filled_by(contest.likeness_count, likeness => painting(subject, likeness).title)
  expect Set.of(titles).size == contest.likeness_count
}
