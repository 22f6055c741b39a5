// Lemmas about what a higher mark does for a territory.
part of advice

proof fn the_top_mark_is_enough(marks: Marks, quality: Quality, field: [Marks]) {
  claim if marks[quality] == ranking.top_mark { has_territory(marks, field) }

  spec corner = Balance {
    parts: [
      if quality == 0 { 1 } else { 0 },
      if quality == 1 { 1 } else { 0 },
      if quality == 2 { 1 } else { 0 },
    ],
  }

  prove if marks[quality] == ranking.top_mark { is_first(marks, field, corner) }
}

proof fn higher_marks_keep_territory(lower: Marks, higher: Marks, field: [Marks]) {
  require every quality in 0..3 { lower[quality] <= higher[quality] }
  claim if has_territory(lower, field) { has_territory(higher, field) }
}

// Marks that have no territory are never all that stands in the way of those that replace them.
proof fn old_marks_are_no_obstacle(who: Size, field: [Marks], edited: [Marks]) {
  require who < field.size, not has_territory(field[who], field), edited.size == field.size
  require every i in 0..field.size { i == who or edited[i] == field[i] }
  claim has_territory(edited[who], edited) == has_territory(edited[who], field)
}
