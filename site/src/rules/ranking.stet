// Scores and places. The contestants' marks make up a field, and each is known by its position
// there.
import ./balance { Balance }
import ./fraction { Fraction }

pub const top_mark = 10

pub type Mark = Int where 0 <= it <= top_mark
pub type Marks = [Mark; 3]

// Whether a rival has a higher mark for all three qualities.
pub spec fn outclasses(rival: Marks, marks: Marks) -> Bool {
  every quality in 0..3 { rival[quality] > marks[quality] }
}

// A score, multiplied by the balance's total so that it's a whole number.
pub fn points(marks: Marks, at: Balance) -> Int {
  marks[0] * at.parts[0] + marks[1] * at.parts[1] + marks[2] * at.parts[2]
}

// The weighted average of the marks.
pub fn score(marks: Marks, at: Balance) -> Fraction {
  claim result.denominator == at.weight(0).denominator
  claim 100 * result.numerator
    == marks[0] * at.weight(0).numerator
      + marks[1] * at.weight(1).numerator
      + marks[2] * at.weight(2).numerator

  Fraction { numerator: points(marks, at), denominator: at.total() }
}

// Whether these marks come first, or level for first.
pub fn is_first(marks: Marks, field: [Marks], at: Balance) -> Bool {
  claim result == every rival in field { score(rival, at).numerator <= score(marks, at).numerator }

  field.all(rival => points(rival, at) <= points(marks, at))
}

// Everyone who is first, or level for first.
pub fn favorites(field: [Marks], at: Balance) -> List<Size> {
  claim result == range_list(0, field.size).filter(who => is_first(field[who], field, at))

  List.filled_by(field.size, who => Size(who)).filter(who => is_first(field[who], field, at))
}

pub data Standing { who: Size, score: Fraction, place: Int, is_tied: Bool }

pub fn Standing.label(self) -> Text { place_label(@place, @is_tied) }

pub fn place_label(place: Int, is_tied: Bool) -> Text {
  ordinal = "{place}{ordinal_suffix(place)}"
  if is_tied { "Tied {ordinal}" } else { ordinal }
}

// A contest is too small to have a 21st.
table ordinal_suffix(place: Int) -> Str {
  1    => "st"
  2    => "nd"
  3    => "rd"
  else => "th"
}

// Those who are level share a place, and the places after them are skipped, as in 1, 2, 2, 4.
pub fn standing_of(who: Size, field: [Marks], at: Balance) -> Standing {
  require who < field.size
  claim result.place
    == 1 + field.count(rival => score(rival, at).numerator > score(field[who], at).numerator)
  claim (result.place == 1) == is_first(field[who], field, at)
  claim result.is_tied == any other in 0..field.size {
    other != who and score(field[other], at) == score(field[who], at)
  }

  claim result.who == who and result.score == score(field[who], at)

  own = points(field[who], at)
  Standing {
    who,
    score: score(field[who], at),
    place: 1 + field.count(rival => points(rival, at) > own),
    is_tied: field.count(rival => points(rival, at) == own) > 1,
  }
}

// Everyone's standing, with the best first.
pub fn standings(field: [Marks], at: Balance) -> List<Standing> {
  claim result.size == field.size
  claim every who in 0..field.size { result.has(standing_of(who, field, at)) }
  claim every i in 1..result.size { result[i - 1].place <= result[i].place }

  List
    .filled_by(field.size, who => standing_of(who, field, at))
    .sorted_by(standing => standing.place)
}

pub proof fn places_follow_scores(a: Size, b: Size, field: [Marks], at: Balance) {
  require a < field.size, b < field.size, a != b

  spec one = standing_of(a, field, at)
  spec other = standing_of(b, field, at)
  claim if one.score.numerator > other.score.numerator { one.place < other.place }
  claim if one.score == other.score { one.place == other.place and one.is_tied }
}
