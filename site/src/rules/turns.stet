// The moments take turns at the frames that pins and essential people have left.
import ./coverage { is_own }
import ./moment { Moment }
import ./part { Part }
import ./picker { Pick, Picker, Reason, filled_before_moments, follows }
import ./plan { Plan }
import ./scores { Scores }
import ./shot { Seconds, Shot }

// A pick that's made for a moment is one of its own shots, and it makes no more than it wants.
pub spec fn are_turns_fair(picks: [Pick], shots: [Shot], plan: Plan) -> Bool {
  are_own = every pick in picks {
    if pick.reason is :moment(moment) {
      plan.moments.all.has(moment) and is_own_pick(pick, moment, shots, plan)
    }
  }

  are_own and every moment in plan.moments.all { turns_of(moment, picks) <= moment.wanted }
}

pub spec fn turns_of(moment: Moment, picks: [Pick]) -> Int {
  picks.count(pick => pick.reason == Reason.moment(moment))
}

fn is_own_pick(pick: Pick, moment: Moment, shots: [Shot], plan: Plan) -> Bool {
  pick.at < shots.size and is_own(shots[pick.at], moment, plan)
}

// Every pick counts for its moments, however it was made.
pub fn held_by(moment: Moment, picks: [Pick], shots: [Shot], plan: Plan) -> Int {
  picks.count(pick => is_own_pick(pick, moment, shots, plan))
}

// It has all that it wants, or else the rules allow no more of its shots.
spec fn is_served(moment: Moment, picker: Picker, shots: [Shot], plan: Plan) -> Bool {
  held_by(moment, picker.picks, shots, plan) >= moment.wanted
    or every at in 0..min(shots.size, picker.candidates.size) {
      not (is_own(shots[at], moment, plan) and picker.is_open(at))
    }
}

// The moment with the fewest shots chooses next, or the first added of those that tie.
pub fn serve_moments(edit picker: Picker, edit scores: Scores, shots: [Shot], plan: Plan) {
  proved require picker.picks.all(pick => pick.reason.comes_before_moments())
  claim follows(picker, old picker)
  claim every pick in picker.picks { pick.reason is :moment(_) or (old picker).picks.has(pick) }
  claim every part: Part {
    filled_before_moments(picker.picks, part) == filled_before_moments((old picker).picks, part)
  }

  claim are_turns_fair(picker.picks, shots, plan)
  claim every moment in plan.moments.all { is_served(moment, picker, shots, plan) }

  var waiting = plan.moments.all
  while waiting.min_by(other => held_by(other, picker.picks, shots, plan)) is some(moment) {
    decreases picker.free_frames() + waiting.size
    invariant waiting.all(other => plan.moments.all.has(other))
    invariant are_turns_fair(picker.picks, shots, plan)
    invariant every other in plan.moments.all {
      turns_of(other, picker.picks) <= held_by(other, picker.picks, shots, plan)
    }

    invariant every other in plan.moments.all {
      waiting.has(other) or is_served(other, picker, shots, plan)
    }

    if next_shot_for(moment, picker, scores, shots, plan) is some(at) {
      picker.add(at, :moment(moment))
      scores.record(at)
    } else {
      waiting = waiting.filter(other => other != moment)
    }
  }
}

// A moment that's short takes the most stars, then the shot that's farthest from the nearest that
// it has, so that poses vary, and then the best score.
fn next_shot_for(
  moment: Moment,
  picker: Picker,
  scores: Scores,
  shots: [Shot],
  plan: Plan,
) -> Size? {
  claim if result is some(at) {
    at < min(shots.size, picker.candidates.size)
      and is_own(shots[at], moment, plan)
      and picker.is_open(at)
      and held_by(moment, picker.picks, shots, plan) < moment.wanted
  } else {
    is_served(moment, picker, shots, plan)
  }

  if held_by(moment, picker.picks, shots, plan) >= moment.wanted { return none }
  held = picker.picks.filter(pick => is_own_pick(pick, moment, shots, plan))
  times = held.map(pick => shots[pick.at].time)
  open = List
    .filled_by(shots.size, at => at)
    .filter(at => is_own(shots[at], moment, plan) and picker.is_open(at))
  open.max_by(at => (scores.stars(at), distance_to_nearest(shots[at].time, times), scores.of(at)))
}

// With no others, every time is as far as the next.
fn distance_to_nearest(time: Seconds, others: [Seconds]) -> Int {
  others.map(other => (other - time).abs()).min() else 0
}
