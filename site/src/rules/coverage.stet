// Which shots belong to which moment.
import ./celebration_day { dawn, since_dawn }
import ./moment { Minute, Moment }
import ./part { Part }
import ./plan { Plan }
import ./shot { Seconds, Shot }

pub fn minute_of(time: Seconds) -> Minute {
  claim (result + 5 * 60) % (24 * 60) == time / 60 % (24 * 60)

  since_dawn(time) / 60
}

pub fn start_of(minute: Minute) -> Seconds {
  claim minute_of(result) == minute

  dawn + minute * 60
}

// Whether it's one of the moment's own shots. The album's claims call this, so it says what it
// means.
pub fn is_own(shot: Shot, moment: Moment, plan: Plan) -> Bool {
  claim result == (shot.part == moment.part and covers(moment, shot, plan))

  shot.part == moment.part and matches(shot, moment, plan)
}

pub fn count_own(shots: [Shot], moment: Moment, plan: Plan) -> Int {
  claim result == shots.filter(shot => is_own(shot, moment, plan)).size

  shots.count(shot => is_own(shot, moment, plan))
}

// Returns the names of the moments whose own shot it is.
pub fn moments_of(shot: Shot, plan: Plan) -> List<Text> {
  plan.moments.all.filter(moment => is_own(shot, moment, plan)).map(moment => moment.name)
}

// Where a shot ends up if its line doesn't name a part.
pub fn part_after_moves(shot: Shot, plan: Plan) -> Part {
  spec moments = plan.moments.all
  claim if not moments.any(moment => moves(moment, shot, plan)) { result == shot.part }

  // The shortest decides, and then the first added.
  claim every at, moment in moments {
    if moves(moment, shot, plan) and every other_at, other in moments {
      if moves(other, shot, plan) {
        length(moment) < length(other) or (length(moment) == length(other) and at <= other_at)
      }
    } {
      result == moment.part
    }
  }

  var decider: Size? = none
  for at, moment in plan.moments.all {
    invariant if decider is some(best) {
      best < at and moves(moments[best], shot, plan) and every earlier in 0..at {
        if moves(moments[earlier], shot, plan) {
          length(moments[best]) < length(moments[earlier])
            or (length(moments[best]) == length(moments[earlier]) and best <= earlier)
        }
      }
    } else {
      every earlier in 0..at { not moves(moments[earlier], shot, plan) }
    }

    if moment.span is none or not matches(shot, moment, plan) { continue }
    if decider is some(best) and length(plan.moments.all[best]) <= length(moment) { continue }
    decider = at
  }

  plan.moments.all[decider else return shot.part].part
}

spec fn covers(moment: Moment, shot: Shot, plan: Plan) -> Bool {
  is_within = match moment.span {
    some(span) => span.first <= minute_of(shot.time) <= span.last
    none => shot.part == moment.part
  }

  is_of_her_alone = shot.people.size == 1 and plan.group_of(shot.people[0]) == :quinceanera
  is_within and (is_of_her_alone or not moment.is_her_alone)
}

spec fn moves(moment: Moment, shot: Shot, plan: Plan) -> Bool {
  moment.span is not none and covers(moment, shot, plan)
}

// In minutes, or 0 if it has no times.
fn length(moment: Moment) -> Int {
  claim if moment.span is some(span) { result == span.last - span.first + 1 }

  moment.span.map(span => span.last - span.first + 1) else 0
}

// Whether the shot has the times and the person that the moment asks for, whatever its part.
fn matches(shot: Shot, moment: Moment, plan: Plan) -> Bool {
  if moment.span is some(span) and not (span.first <= minute_of(shot.time) <= span.last) {
    return false
  }

  not moment.is_her_alone or (shot.people is [only] and plan.group_of(only) == :quinceanera)
}
