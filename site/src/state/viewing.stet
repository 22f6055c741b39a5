// The balance that the visitor is looking at, and the portrait that they've asked about.
import storage
import ../rules/balance { Balance, Percent, Quality }
import ../rules/contest { Contest }
import ../rules/fives
import ../rules/polygon { Point }
import ../rules/ranking
import ../rules/slider { Stops }
import ../rules/triangle
import ../rules/verdict { Verdict, judge, judge_in_fives }
import ./library

const glide_ms = 900.0

pub var weights = balance.even

pub live standings = ranking.standings(library.field, @weights)

// This is saved apart from the contests, so it's in no link and no history.
live fives_choice = storage.slot("in-fives", false)
pub live is_in_fives = @fives_choice.value
pub live stops: Stops = if @is_in_fives { :fives } else { :ones }

// The slider that moved last, and the balance from before it did. Working from that balance keeps
// the other two weights in proportion, even after they've been squeezed to nothing.
var sliding: (Quality, Balance)? = none

pub data Finding { about: Contest, who: Size, verdict: Verdict, is_in_fives: Bool }

var latest: Finding? = none

// A verdict is shown only with the very contest that it was reached for.
pub live finding: Finding? = if @latest?.about == library.current { @latest } else { none }
pub live blockers = @finding?.verdict.blockers() else []
pub live is_gliding = glide.running

var destination = balance.even

// The balance that the visitor has chosen, which a glide may not have reached yet.
pub live intended = if @is_gliding { @destination } else { @weights }

pub fn move_to(target: Balance) {
  glide.stop()
  if @latest?.verdict is some(:flattered(_)) { @latest = none }
  @sliding = none
  @weights = target
}

pub fn weigh_in_fives(is_wanted: Bool) {
  @fives_choice.set(is_wanted)
  if is_wanted { move_to(fives.nearest(@weights)) }
}

pub fn drag_to(point: Point) {
  move_to(if @is_in_fives { triangle.round_balance_at(point) } else { triangle.balance_at(point) })
}

pub fn slide(quality: Quality, percent: Percent) {
  start = if @sliding is some((moved, before)) and moved == quality { before } else { @weights }
  target = slider.with_weight(start, quality, percent, @stops)

  // If this leaves the balance just where it was, an offer stays open.
  if target.reduced() == @weights.reduced() and not @is_gliding { return }
  move_to(target)
  @sliding = (quality, start)
}

pub fn flatter(who: Size) {
  marks = library.field[who]
  answer = if @is_in_fives {
    judge_in_fives(marks, library.field)
  } else {
    judge(marks, library.field)
  }

  @latest = Finding { about: library.current, who, verdict: answer, is_in_fives: @is_in_fives }
  if answer is :flattered(target) { glide(target) } else { glide.stop() }
}

pub fn dismiss() { @latest = none }

// A glide and a verdict are about the contest as it was, so they don't outlast an interruption.
task end_when_interrupted {
  restart on library.interruptions

  glide.stop()
  dismiss()
}

// A glide passes through whole percentages, and lands exactly on its target.
pub action glide(target: Balance) {
  restart if running

  @destination = target
  @sliding = none
  if @weights != target and not Window.matches_media("(prefers-reduced-motion: reduce)") {
    (from, to) = (triangle.position(@weights), triangle.position(target))
    start = await Window.next_frame()
    loop {
      progress = (await Window.next_frame() - start) / glide_ms
      if progress >= 1.0 { break }
      eased = progress * progress * (3.0 - 2.0 * progress)
      @weights = triangle.balance_at(from + (to - from) * eased)
    }
  }

  @weights = target
}
