// Which shots belong to which moment.
import ../lists/clock { dawn, since_dawn }
import ./moment { Minute, Moment }
import ./plan { Plan }
import ./shot { Seconds, Shot }

pub fn minute_of(time: Seconds) -> Minute {
  claim (result + 5 * 60) % (24 * 60) == time / 60 % (24 * 60)

  since_dawn(time) / 60
}

pub fn start_of(minute: Minute) -> Seconds {
  claim minute_of(result) == minute

  dawn + minute * 60
}

// Whether it's one of the moment's own shots. The album's claims call this, so it says what it
// means.
pub fn is_own(shot: Shot, moment: Moment, plan: Plan) -> Bool {
  spec is_in_time = if moment.span is some(span) { span.first <= minute_of(shot.time) <= span.last }
  spec is_of_her_alone = shot.people.size == 1 and plan.group_of(shot.people[0]) == :quinceanera
  claim result
    == (shot.part == moment.part and is_in_time and (is_of_her_alone or not moment.is_her_alone))

  shot.part == moment.part and matches(shot, moment, plan)
}

pub fn count_own(shots: [Shot], moment: Moment, plan: Plan) -> Int {
  claim result == shots.filter(shot => is_own(shot, moment, plan)).size

  shots.count(shot => is_own(shot, moment, plan))
}

// Whether the shot has the times and the person that the moment asks for, whatever its part.
fn matches(shot: Shot, moment: Moment, plan: Plan) -> Bool {
  if moment.span is some(span) and not (span.first <= minute_of(shot.time) <= span.last) {
    return false
  }

  not moment.is_her_alone or (shot.people is [only] and plan.group_of(only) == :quinceanera)
}
