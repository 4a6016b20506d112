import random
import ./bursts { Roll }
import ../lists/clock { read_time }
import ./coverage { minute_of }
import ./moment { Draft, Wanted }
import ./part { Part }
import ./plan { Plan }
import ./shot { Person, Rating, Seconds, Shot }

pub fn people(names: Str) -> List<Person> { names.words().list().map(name => Person.named(name)) }

// `who` is first names with spaces between them.
pub fn taken(
  name: Str,
  time: Seconds,
  rating: Rating = 3,
  who: Str = "",
  part: Part = :party,
) -> Shot {
  Shot { name, time, part, rating, people: people(who) }
}

// `times` is blank, or like "23:55 00:05".
pub fn drafted(
  name: Str,
  times: Str = "",
  part: Part = :party,
  wanted: Wanted = 0,
  is_her_alone: Bool = false,
) -> Draft {
  minutes = times.words().list().map(time => minute_of(read_time(time) else panic("it's a time")))
  Draft { name, part, wanted, is_her_alone, first: minutes.first(), last: minutes.last() }
}

// The usual settings, with these moments and with Sofía as the quinceañera.
pub fn plan_with(drafts: [Draft]) -> Plan {
  var plan = Plan {}
  plan.groups["sofia"] = :quinceanera
  for draft in drafts { plan.moments = plan.moments.with_added(draft) }
  plan
}

const cast = ["Mamá", "Papá", "Madrina", "Abuelo", "Amiga", "Chuy", "Luz"]

// Draws a celebration where bursts, pins and essential people get in each other's way, which
// generated lists seldom do.
pub fn crowded_celebration(edit rng: random.Rng) -> (Roll, Plan) {
  var plan = Plan {
    repeat_percent: rng.between(10, 90),
    burst_gap: rng.between(0, 10),
    essential: people(rng.sample(cast, rng.between(0, 7)).join(" ")),
  }

  for edit weight in plan.weights { weight = rng.between(0, 10) }
  var shots = List<Shot>()
  seconds = rng.between(60, 240)
  for at in 0..rng.below(30) {
    who = rng.sample(cast, rng.below(4)).join(" ")
    part = Part.all[rng.below(4)]
    shots.push(taken("s{at}", rng.below(seconds), rating: rng.below(6), who: who, part: part))
    match rng.below(12) {
      0 => plan.marks["s{at}"] = :pinned
      1 | 2 => plan.marks["s{at}"] = :left_out
      else => {}
    }
  }

  (Roll(shots), plan)
}

// Adds up to five moments, which overlap in the few minutes that a crowded celebration lasts.
pub fn with_drawn_moments(take plan: Plan, edit rng: random.Rng) -> Plan {
  for name in ["chuy", "luz"] { plan.groups[name] = :quinceanera }
  plan.essential.truncate(rng.below(4))
  for at in 0..rng.between(1, 5) {
    var draft = drafted(
      "m{at}",
      part: Part.all[rng.between(1, 3)],
      wanted: rng.below(6),
      is_her_alone: rng.below(5) == 0,
    )
    if rng.below(2) == 0 {
      first = rng.below(3)
      draft.first = minute_of(first * 60)
      draft.last = minute_of((first + rng.below(3)) * 60)
    }

    plan.moments = plan.moments.with_added(draft)
  }

  plan
}
