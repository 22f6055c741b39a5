// Where a slider's thumb sits, which keys pick that stop, and what a weight's slider does to the
// balance.
import ./balance { Balance, Percent, Quality, whole }
import ./fives
import ./fraction { Fraction }

// A weight's slider stops at every whole percentage, or else at every five.
pub table Stops | step: Int {
  ones          | 1
  fives         | fives.step
}

pub type Way = down | up

// A thumb is on a stop from 0 to `top`. If its value is between two stops, `approach` may give the
// way that the value has to go to reach this one.
pub data Thumb { stop: Int, top: Int, step: Int = 1, approach: Way? = none }

// A weight's thumb is on the nearest stop. Only in fives does an arrow key go to that stop first.
pub fn thumb_for(weight: Fraction, stops: Stops) -> Thumb {
  (exact, step) = (weight.to_float(), stops.step)
  stop = step * (exact / F64(step)).round().to_int_clamped(0, whole / step)
  approach: Way? = if stops == :ones or F64(stop) == exact {
    none
  } else if F64(stop) < exact {
    :down
  } else {
    :up
  }

  Thumb { stop, top: whole, step, approach }
}

table way_of(key: Str) -> Way? {
  "ArrowLeft" or "ArrowDown" or "PageDown" or "Home" => :down
  "ArrowRight" or "ArrowUp" or "PageUp" or "End" => :up
  else => none
}

// Whether a key asks for the stop that the thumb is already on.
pub fn Thumb.is_picked_by(self, key: Str) -> Bool {
  way = way_of(key) else return false
  can_go_no_further = @stop == if way == :down { 0 } else { @top }
  is_next_stop = key.starts_with("Arrow") and @approach == way
  can_go_no_further or is_next_stop
}

// Whether the first share is at most half a step over its due, and less than half a step under it.
// Two weights of nothing are due the same.
spec fn is_fair_share(first: Int, second: Int, first_had: Int, second_had: Int) -> Bool {
  if first_had + second_had == 0 { return second <= first <= second + 1 }

  excess = first * (first_had + second_had) - (first + second) * first_had
  -(first_had + second_had) < 2 * excess <= first_had + second_had
}

// Sets one weight, to the nearest stop. The other two share the rest as near as they can to the
// proportion that they had.
pub fn with_weight(at: Balance, quality: Quality, percent: Percent, stops: Stops) -> Balance {
  claim if stops == :ones { result.total() == 100 and result.parts[quality] == percent }
  claim if stops == :fives { result.total() == 20 and fives.is_round(result) }
  claim if stops == :fives and percent % 5 == 0 { 5 * result.parts[quality] == percent }
  claim if stops == :fives {
    every earlier in 0..3 {
      every later in earlier + 1..3 {
        if earlier != quality and later != quality {
          is_fair_share(
            result.parts[earlier],
            result.parts[later],
            at.parts[earlier],
            at.parts[later],
          )
        }
      }
    }
  }

  claim never panics

  own = (percent + stops.step / 2) / stops.step
  (others, rest) = (at.total() - at.parts[quality], whole / stops.step - own)
  favored = wins_a_tie(stops, quality, others == 0)
  for_favored = if others == 0 {
    (rest + 1) / 2
  } else {
    (rest * at.parts[favored] + others / 2) / others
  }

  var parts: [balance.Part; 3] = [rest - for_favored; 3]
  parts[quality] = own
  parts[favored] = for_favored
  Balance { parts }
}

// Which of the other two qualities gets more, if two ways to share the rest are as near. The two
// kinds of stops settle this differently, and each has to keep its answers.
fn wins_a_tie(stops: Stops, moved: Quality, are_both_nothing: Bool) -> Quality {
  (next, previous) = ((moved + 1) % 3, (moved + 2) % 3)
  match stops {
    :ones => if are_both_nothing { previous } else { next }
    :fives => min(next, previous)
  }
}
