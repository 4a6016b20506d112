// Gives each essential person a seat, which is a shot that's chosen so that they appear.
import ./picker { Candidate, Pick, Picker, follows }
import ./plan { Plan }
import ./scores { Scores }
import ./shot { Person, Shot }

// The outcome of one try. `missed` has those who were left without a shot.
type Seating { picker: Picker, missed: List<Person> }

// What a person looks for in a shot, before its score.
type Preference = best_shot | most_people | room_for_others

// Makes up to five tries, and keeps the earliest of those that miss the fewest people.
pub fn with_essential_people(pinned: Picker, shots: [Shot], plan: Plan) -> Picker {
  proved require pinned.picks.all(pick => pick.reason == :pinned)
  claim is_seated(result, pinned, shots, plan)

  // Each person's best shot makes the best album. But when frames are scarce, shots of several of
  // them together may miss fewer.
  var best = try_seating(pinned, shots, plan, [], :best_shot)
  best = best.or_another_try(pinned, shots, plan, [], :most_people)

  // Whoever is still missed chooses before the others, in the same two ways.
  first = copy best.missed
  best = best.or_another_try(pinned, shots, plan, first, :best_shot)
  best = best.or_another_try(pinned, shots, plan, first, :most_people)

  // Two people may shut each other out whichever chooses first, so the last try looks ahead.
  best = best.or_another_try(pinned, shots, plan, [], :room_for_others)
  best.picker
}

// Returns the other try only if it misses fewer people.
fn Seating.or_another_try(
  take self,
  pinned: Picker,
  shots: [Shot],
  plan: Plan,
  first: [Person],
  preference: Preference,
) -> Seating {
  proved require pinned.picks.all(pick => pick.reason == :pinned)
  proved require is_seated(@picker, pinned, shots, plan)
  claim is_seated(result.picker, pinned, shots, plan)

  if not is_worth_trying(preference, @missed, pinned, shots) { return self }
  other = try_seating(pinned, shots, plan, first, preference)
  if other.missed.size < @missed.size { other } else { self }
}

// No try helps someone who has no open shot to begin with. Looking ahead is for a shot that takes
// both a part's last frame and a burst that reaches into another part.
fn is_worth_trying(
  preference: Preference,
  missed: [Person],
  pinned: Picker,
  shots: [Shot],
) -> Bool {
  // The last to be missed are in the most shots, so it's quicker to begin with them.
  missed.reversed().any(person => not open_shots_of(person, pinned, shots).is_empty())
    and (preference != :room_for_others or has_burst_across_parts(pinned.candidates))
}

fn has_burst_across_parts(candidates: [Candidate]) -> Bool {
  parts = Map.of(candidates, candidate => (candidate.burst, candidate.part))
  candidates.any(candidate => parts.get(candidate.burst) != candidate.part)
}

// Each person has one turn, and those in `first` have theirs before the rest.
fn try_seating(
  pinned: Picker,
  shots: [Shot],
  plan: Plan,
  first: [Person],
  preference: Preference,
) -> Seating {
  proved require pinned.picks.all(pick => pick.reason == :pinned)
  claim is_seated(result.picker, pinned, shots, plan)

  var picker = pinned, scores = Scores.after(pinned.picks, shots, plan), missed = List<Person>()
  var waiting =
    plan.essential.filter(person => not pinned.picks.any(pick => shots[pick.at].shows(person)))

  // Whoever is in the fewest shots comes off the end first, before others use up their chances.
  waiting.sort_by(person => (first.has(person), -shots.count(shot => shot.shows(person))))
  while waiting.pop() is some(person) {
    invariant are_seats_fair(picker.picks, shots, plan)
    invariant every other in waiting {
      plan.essential.has(other) and not picker.picks.any(pick => is_shown_by(pick, other, shots))
    }

    invariant every other in plan.essential {
      waiting.has(other) or has_had_a_turn(other, picker, shots)
    }

    if best_shot_of(person, preference, waiting, picker, shots, scores) is some(at) {
      picker.add(at, :essential(person))
      scores.record(at)
      waiting.retain(other => not shots[at].shows(other))
    } else {
      missed.push(person)
    }
  }

  Seating { picker, missed }
}

// `others` are still waiting for their turns. Of shots that tie, this returns the earliest.
fn best_shot_of(
  person: Person,
  preference: Preference,
  others: [Person],
  picker: Picker,
  shots: [Shot],
  scores: Scores,
) -> Size? {
  claim if result is some(at) {
    at < min(shots.size, picker.candidates.size) and shots[at].shows(person) and picker.is_open(at)
  } else {
    has_no_open_shot(person, picker, shots)
  }

  open = open_shots_of(person, picker, shots)
  match preference {
    :best_shot => open.max_by(at => scores.of(at))
    :most_people =>
      open.max_by(at => (others.count(other => shots[at].shows(other)), scores.of(at)))
    :room_for_others => {
      chances = others.map(other => open_shots_of(other, picker, shots))
      open.max_by(
        at => (chances.count(theirs => leaves_a_chance(at, theirs, picker)), scores.of(at))
      )
    }
  }
}

// Whether someone with these open shots is in the one that's taken, or could still have another.
fn leaves_a_chance(taken: Size, theirs: [Size], picker: Picker) -> Bool {
  theirs.any(at => at == taken or picker.allows_both(taken, at))
}

fn open_shots_of(person: Person, picker: Picker, shots: [Shot]) -> List<Size> {
  claim every at in result {
    at < min(shots.size, picker.candidates.size) and shots[at].shows(person) and picker.is_open(at)
  }

  claim result.is_empty() == has_no_open_shot(person, picker, shots)

  var open = List<Size>()
  for at, shot in shots {
    if picker.is_open(at) and shot.shows(person) { open.push(at) }
  }

  open
}

// What holds after any try: it has added only fair seats to the pins, and everyone has had a turn.
pub spec fn is_seated(picker: Picker, pinned: Picker, shots: [Shot], plan: Plan) -> Bool {
  follows(picker, pinned)
    and picker.picks.all(pick => pick.reason.comes_before_moments())
    and are_seats_fair(picker.picks, shots, plan)
    and every person in plan.essential { has_had_a_turn(person, picker, shots) }
}

// A pick that's made for someone shows them. They're essential, and have no pin or other such pick.
pub spec fn are_seats_fair(picks: [Pick], shots: [Shot], plan: Plan) -> Bool {
  every seat in picks {
    if seat.reason is :essential(person) {
      plan.essential.has(person) and is_shown_by(seat, person, shots) and every other in picks {
        if other.reason == :pinned {
          not is_shown_by(other, person, shots)
        } else {
          other.reason != seat.reason or other.at == seat.at
        }
      }
    }
  }
}

spec fn is_shown_by(pick: Pick, person: Person, shots: [Shot]) -> Bool {
  pick.at < shots.size and shots[pick.at].shows(person)
}

// They're in a shot that's been picked, or else the rules allow none of theirs.
spec fn has_had_a_turn(person: Person, picker: Picker, shots: [Shot]) -> Bool {
  picker.picks.any(pick => is_shown_by(pick, person, shots))
    or has_no_open_shot(person, picker, shots)
}

spec fn has_no_open_shot(person: Person, picker: Picker, shots: [Shot]) -> Bool {
  every at in 0..min(shots.size, picker.candidates.size) {
    not (shots[at].shows(person) and picker.is_open(at))
  }
}
