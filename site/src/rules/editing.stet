// The changes that can be made to a contest.
import ./balance { Quality }
import ./contest { Contest, Contestant, Glass, Likeness, Name, Subject }
import ./ranking { Mark }

pub type Edit =
  | retitle(Name)
  | set_subject(Subject)
  | rename_quality(Quality, Name)
  | add
  | remove(Glass)
  | rename(Glass, Name)
  | repaint(Glass, Likeness)
  | set_mark(Glass, Quality, Mark)

// Typing in one field or moving one slider is many edits, which are undone together.
pub fn Edit.continues(self, previous: Edit) -> Bool {
  match (self, previous) {
    (:retitle(_), :retitle(_)) => true
    (:rename_quality(a, _), :rename_quality(b, _)) => a == b
    (:rename(a, _), :rename(b, _)) => a == b
    (:set_mark(a, p, _), :set_mark(b, q, _)) => a == b and p == q
    else => false
  }
}

spec fn Edit.is_about(self, glass: Glass) -> Bool {
  match self {
    :remove(it) | :rename(it, _) | :repaint(it, _) | :set_mark(it, _, _) => it == glass
    else => false
  }
}

spec fn Edit.keeps_the_rest(self, before: Contestant, after: Contestant) -> Bool {
  after.glass == before.glass
    and (after.name == before.name or self is :rename(_, _))
    and (after.likeness == before.likeness or self is :repaint(_, _))
    and every q in 0..3 {
      after.marks[q] == before.marks[q] or (self is :set_mark(_, it, _) and it == q)
    }
}

// An edit that isn't possible, such as one to a contestant who has gone, does nothing.
pub fn apply(edit show: Contest, change: Edit) {
  // No contestant is changed or lost by an edit that isn't about them.
  claim every before in old show.contestants {
    change.is_about(before.glass) or show.contestants.has(before)
  }

  // Only a removal loses anyone, and nothing that was typed or slid goes but what's being edited.
  claim change is :retitle(_) or show.title == old show.title
  claim every q in 0..3 {
    show.qualities[q] == old show.qualities[q] or (change is :rename_quality(it, _) and it == q)
  }

  claim change is :remove(_) or every i, before in old show.contestants {
    i < show.contestants.size and change.keeps_the_rest(before, show.contestants[i])
  }

  match change {
    :retitle(title) => show.title = title
    :set_subject(subject) => show.subject = subject
    :rename_quality(quality, name) => show.qualities[quality] = name
    :add => show.contestants.push(newcomer(show) else return)
    :remove(glass) => if show.contestants.size > 1 {
      show.contestants.retain(it => it.glass != glass)
    }
    :rename(glass, name) => show.contestants[position(show, glass) else return].name = name
    :repaint(glass, likeness) =>
      show.contestants[position(show, glass) else return].likeness = likeness
    :set_mark(glass, quality, mark) =>
      show.contestants[position(show, glass) else return].marks[quality] = mark
  }
}

fn position(show: Contest, glass: Glass) -> Size? {
  show.contestants.find_where(it => it.glass == glass)
}

// Someone with middling marks, and a color and a picture that nobody else has.
fn newcomer(show: Contest) -> Contestant? {
  glass = try Glass.all.first_where(it => position(show, it) is none)
  var likeness = 0
  while show.contestants.any(it => it.likeness == likeness) { likeness += 1 }
  Contestant { glass, name: "", likeness, marks: [5, 5, 5] }
}

// A new contest starts with three specialists, so that its window already has something to show.
pub const blank = Contest {
  title: "",
  subject: :people,
  qualities: ["", "", ""],
  contestants: [
    Contestant { glass: :amethyst, name: "", likeness: 9, marks: [8, 4, 4] },
    Contestant { glass: :sapphire, name: "", likeness: 10, marks: [4, 8, 4] },
    Contestant { glass: :amber, name: "", likeness: 11, marks: [4, 4, 8] },
  ],
}
