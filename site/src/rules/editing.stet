// The changes that can be made to a contest.
import ./balance { Balance, Quality }
import ./contest {
  Contest, Contestant, Friend, Friends, Glass, Likeness, Name, Subject, max_contestants,
  max_friends,
}
import ./ranking { Mark }

pub type Edit =
  | retitle(Name)
  | set_subject(Subject)
  | rename_quality(Quality, Name)
  | add
  | remove(Glass)
  | rename(Glass, Name)
  | repaint(Glass, Likeness)
  | set_mark(Glass, Quality, Mark)
  | friends(FriendEdit)

pub type FriendEdit = add(Balance) | remove(Size) | rename(Size, Name) | move(Size, Balance)

// Typing in one field or moving one slider is many edits, which are undone together.
pub fn Edit.continues(self, previous: Edit) -> Bool {
  match (self, previous) {
    (:retitle(_), :retitle(_)) => true
    (:rename_quality(a, _), :rename_quality(b, _)) => a == b
    (:rename(a, _), :rename(b, _)) => a == b
    (:set_mark(a, p, _), :set_mark(b, q, _)) => a == b and p == q
    (:friends(:rename(a, _)), :friends(:rename(b, _))) => a == b
    else => false
  }
}

spec fn Edit.is_about(self, glass: Glass) -> Bool {
  match self {
    :remove(it) | :rename(it, _) | :repaint(it, _) | :set_mark(it, _, _) => it == glass
    else => false
  }
}

// Each of a contestant's details is what the edit names, or else is as it was.
spec fn Edit.turns(self, before: Contestant, after: Contestant) -> Bool {
  is_theirs = @is_about(before.glass)
  after.glass == before.glass
    and after.name == (if is_theirs and self is :rename(_, name) { name } else { before.name })
    and after.likeness == (if is_theirs and self is :repaint(_, it) { it } else { before.likeness })
    and every q in 0..3 {
      after.marks[q]
        == if is_theirs and self is :set_mark(_, quality, mark) and quality == q {
          mark
        } else {
          before.marks[q]
        }
    }
}

spec fn is_new_to(show: Contest, sitter: Contestant) -> Bool {
  sitter.name == "" and sitter.marks == [5, 5, 5] and every other in show.contestants {
    other.glass != sitter.glass and other.likeness != sitter.likeness
  }
}

// An edit makes its own change, and no other. One that isn't possible, such as one to a contestant
// who has gone, does nothing.
pub fn apply(edit show: Contest, change: Edit) {
  // Each setting is what the edit names, or else is as it was.
  claim show.title == if change is :retitle(title) { title } else { old show.title }
  claim show.subject == if change is :set_subject(subject) { subject } else { old show.subject }
  claim every q in 0..3 {
    show.qualities[q]
      == if change is :rename_quality(quality, name) and quality == q {
        name
      } else {
        old show.qualities[q]
      }
  }

  // A removal takes just the one that it names, unless they're the last. Any other edit keeps
  // everyone in their place, and only an addition brings someone new, whenever there's room.
  spec cast = old show.contestants
  claim if change is :remove(glass) and cast.size > 1 {
    show.contestants == cast.filter(it => it.glass != glass)
  } else {
    show.contestants.size
        == cast.size + (if change is :add and cast.size < max_contestants { 1 } else { 0 })
      and every i, after in show.contestants {
        if i < cast.size { change.turns(cast[i], after) } else { is_new_to(old show, after) }
      }
  }

  // Only an edit to the friends changes them.
  claim if change is :friends(it) {
    it.turns(old show.friends, show.friends)
  } else {
    identical(show.friends, old show.friends)
  }

  match change {
    :retitle(title) => show.title = title
    :set_subject(subject) => show.subject = subject
    :rename_quality(quality, name) => show.qualities[quality] = name
    :add => show.contestants.push(newcomer(show) else return)
    :remove(glass) => if show.contestants.size > 1 {
      show.contestants.retain(it => it.glass != glass)
    }
    :rename(glass, name) => show.contestants[position(show, glass) else return].name = name
    :repaint(glass, likeness) =>
      show.contestants[position(show, glass) else return].likeness = likeness
    :set_mark(glass, quality, mark) =>
      show.contestants[position(show, glass) else return].marks[quality] = mark
    :friends(it) => apply_to_friends(edit show.friends, it)
  }
}

// A removal takes just the friend that it names, and an addition brings one whenever there's room.
// Everyone else's name and balance are what the edit names, or else are as they were.
spec fn FriendEdit.turns(self, before: [Friend], after: [Friend]) -> Bool {
  match self {
    :add(at) if before.size < max_friends => after.size == before.size + 1
      and after[..before.size] == before
      and after[before.size].name == ""
      and after[before.size].at.is_same_point(at)
    :remove(gone) if gone < before.size => after == before[..gone] + before[gone + 1..]
    else => after.size == before.size and every i, friend in after {
      friend.name == (if self is :rename(who, name) and who == i { name } else { before[i].name })
        and if self is :move(who, at) and who == i {
          friend.at.is_same_point(at)
        } else {
          friend.at == before[i].at
        }
    }
  }
}

// A balance is kept in its lowest terms, so that contests are equal however it was reached.
fn apply_to_friends(edit friends: Friends, change: FriendEdit) {
  claim change.turns(old friends, friends)

  match change {
    :add(at) => if friends.size < max_friends {
      friends.push(Friend { name: "", at: at.reduced() })
    }
    :remove(who) => if who < friends.size { friends.remove(who) }
    :rename(who, name) => if who < friends.size { friends[who].name = name }
    :move(who, at) => if who < friends.size { friends[who].at = at.reduced() }
  }
}

fn position(show: Contest, glass: Glass) -> Size? {
  show.contestants.find_where(it => it.glass == glass)
}

// Someone with middling marks, and a color and a picture that nobody else has.
fn newcomer(show: Contest) -> Contestant? {
  claim if result is none { show.contestants.size == max_contestants }

  glass = Glass.all.first_where(it => position(show, it) is none) else {
    // There are as many colors as places on the wall, so they run out only when it's full.
    proof pigeonhole(Glass.all, it => it, show.contestants.map(it => it.glass))
    return none
  }

  var likeness = 0
  while show.contestants.any(it => it.likeness == likeness) { likeness += 1 }
  Contestant { glass, name: "", likeness, marks: [5, 5, 5] }
}

// A new contest starts with three specialists, so that its window already has something to show.
pub const blank = Contest {
  title: "",
  subject: :people,
  qualities: ["", "", ""],
  contestants: [
    Contestant { glass: :amethyst, name: "", likeness: 9, marks: [8, 4, 4] },
    Contestant { glass: :sapphire, name: "", likeness: 10, marks: [4, 8, 4] },
    Contestant { glass: :amber, name: "", likeness: 11, marks: [4, 4, 8] },
  ],
}
