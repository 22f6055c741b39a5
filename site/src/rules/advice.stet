// The mark that it would take to give a chance to someone whom no flattery can help.
import ./balance { Balance, Quality }
import ./ranking { Mark, Marks, is_first }
import ./territory { has_territory }

part proofs/advice

// The lowest mark for one quality that would give some territory to a contestant who has none.
// There's always one, since the top mark is at least level in that quality's corner.
pub fn mark_needed(marks: Marks, quality: Quality, field: [Marks]) -> Mark {
  claim result >= marks[quality] and has_territory(with_mark(marks, quality, result), field)
  claim if not has_territory(marks, field) {
    every lower: Mark {
      if lower < result { not has_territory(with_mark(marks, quality, lower), field) }
    }
  }

  claim never panics
  claim terminates

  var raised = marks
  while territory.corners(raised, field).is_empty() {
    invariant raised[quality] >= marks[quality]
      and raised == with_mark(marks, quality, raised[quality])

    decreases ranking.top_mark - raised[quality]

    proof the_top_mark_is_enough(raised, quality, field)
    raised[quality] += 1
  }

  raised[quality]
}

spec fn with_mark(marks: Marks, quality: Quality, mark: Mark) -> Marks {
  var changed = marks
  changed[quality] = mark
  changed
}

// Someone who has no territory gets some from an edit to one mark just if it follows the advice.
pub proof fn the_advice_is_exact(
  who: Size,
  quality: Quality,
  mark: Mark,
  field: [Marks],
  edited: [Marks],
) {
  require who < field.size, not has_territory(field[who], field), edited.size == field.size
  require every i in 0..field.size {
    edited[i] == if i == who { with_mark(field[who], quality, mark) } else { field[i] }
  }

  claim has_territory(edited[who], edited) == (mark >= mark_needed(field[who], quality, field))

  spec needed = mark_needed(field[who], quality, field)
  old_marks_are_no_obstacle(who, field, edited)
  if mark >= needed {
    higher_marks_keep_territory(with_mark(field[who], quality, needed), edited[who], field)
  }
}
