// Chooses the album's shots: first the pins, then one for each essential person, then those that
// the moments want, and then the best of the rest until the frames are full.
import ./coverage { is_own }
import ./moment { Moment }
import ./part { Part }
import ./picker {
  Candidate, Pick, Picker, are_compatible, count_in, filled_before_moments, filled_before_scores,
  follows, is_gone_before_moments, is_gone_before_scores,
}
import ./plan { Mark, Plan }
import ./scores { Scores }
import ./shot { Person, Shot }
import ./turns { are_turns_fair, held_by, serve_moments, turns_of }

// `frames` is how many each part has.
pub fn choose(shots: [Shot], bursts: [Size], plan: Plan, frames: [Size; 4]) -> List<Pick> {
  require bursts.size == shots.size
  claim are_compatible(result)
  claim every pick in result {
    pick.at < shots.size
      and pick.part == shots[pick.at].part
      and pick.burst == bursts[pick.at]
      and (pick.reason == :pinned) == plan.is_pinned(shots[pick.at])
      and not plan.rules_out(shots[pick.at])
  }

  claim every at in 0..shots.size {
    if plan.is_pinned(shots[at]) {
      any pick in result { pick.at == at }
    }
  }

  // Only pins can overfill a part.
  claim every pick in result {
    pick.reason == :pinned or count_in(result, pick.part) <= frames[Int(pick.part)]
  }

  // No frame stays empty while a shot could fill it.
  claim every at in 0..shots.size {
    plan.rules_out(shots[at])
      or count_in(result, shots[at].part) >= frames[Int(shots[at].part)]
      or any pick in result { pick.burst == bursts[at] }
  }

  claim are_seats_fair(result, shots, plan)

  // An essential person never loses a frame or a burst to a moment, or to a shot that merely
  // scores well.
  claim every person in plan.essential {
    result.any(pick => shots[pick.at].shows(person)) or every at in 0..shots.size {
      if shots[at].shows(person) and not plan.rules_out(shots[at]) {
        is_gone_before_moments(result, bursts[at], shots[at].part, frames[Int(shots[at].part)])
      }
    }
  }

  // A moment never loses one to a score.
  claim are_turns_fair(result, shots, plan)
  claim every moment in plan.moments.all {
    held_by(moment, result, shots, plan) >= moment.wanted or every at in 0..shots.size {
      if is_own(shots[at], moment, plan) and not plan.rules_out(shots[at]) {
        is_gone_before_scores(result, bursts[at], shots[at].part, frames[Int(shots[at].part)])
      }
    }
  }

  candidates = List.filled_by(shots.size, at => {
    Candidate {
      part: shots[at].part,
      burst: bursts[at],
      mark: plan.marks.get(shots[at].name),
      has_too_few_stars: plan.has_too_few_stars(shots[at]),
    }
  })

  var picker = with_essential_people(Picker(candidates, frames), shots, plan)
  spec seated = picker.picks
  var scores = scores_after(picker.picks, shots, plan)
  serve_moments(edit picker, edit scores, shots, plan)
  spec served = picker
  fill(edit picker, scores)
  prove every part: Part {
    filled_before_moments(picker.picks, part) == count_in(seated, part)
  }

  prove every moment in plan.moments.all {
    held_by(moment, picker.picks, shots, plan) >= held_by(moment, served.picks, shots, plan)
  }

  // What was closed to the moments had gone before any score was counted.
  prove served.picks.all(pick => pick.reason != :best_score and picker.picks.has(pick))
  prove every at in 0..shots.size {
    served.is_open(at)
      or plan.rules_out(shots[at])
      or served.picks.any(pick => pick.burst == bursts[at])
      or count_in(served.picks, shots[at].part) >= frames[Int(shots[at].part)]
  }

  prove every at in 0..shots.size {
    served.is_open(at)
      or plan.rules_out(shots[at])
      or is_gone_before_scores(
        picker.picks,
        bursts[at],
        shots[at].part,
        frames[Int(shots[at].part)],
      )
  }

  picker.picks
}

// A pick that's made for someone shows them. They're essential, and have no pin or other such pick.
pub spec fn are_seats_fair(picks: [Pick], shots: [Shot], plan: Plan) -> Bool {
  every seat in picks {
    if seat.reason is :essential(person) {
      plan.essential.has(person) and is_shown_by(seat, person, shots) and every other in picks {
        if other.reason == :pinned {
          not is_shown_by(other, person, shots)
        } else {
          other.reason != seat.reason or other.at == seat.at
        }
      }
    }
  }
}

spec fn is_shown_by(pick: Pick, person: Person, shots: [Shot]) -> Bool {
  pick.at < shots.size and shots[pick.at].shows(person)
}

// They're in a shot that's been picked, or else the rules allow none of theirs.
spec fn has_had_a_turn(person: Person, picker: Picker, shots: [Shot]) -> Bool {
  picker.picks.any(pick => is_shown_by(pick, person, shots))
    or has_no_open_shot(person, picker, shots)
}

spec fn has_no_open_shot(person: Person, picker: Picker, shots: [Shot]) -> Bool {
  every at in 0..min(shots.size, picker.candidates.size) {
    not (shots[at].shows(person) and picker.is_open(at))
  }
}

// Whoever is left without a shot gets a second try, in which they choose before the others.
fn with_essential_people(pinned: Picker, shots: [Shot], plan: Plan) -> Picker {
  proved require pinned.picks.all(pick => pick.reason == :pinned)
  claim follows(result, pinned)
  claim result.picks.all(pick => pick.reason.comes_before_moments())
  claim are_seats_fair(result.picks, shots, plan)
  claim every person in plan.essential { has_had_a_turn(person, result, shots) }

  (seated, left) = better_seating(pinned, shots, plan, [])
  if left.is_empty() { return seated }
  (reseated, still_left) = better_seating(pinned, shots, plan, left)
  better = if still_left.size < left.size { reseated } else { seated }
  has_hope = still_left.any(person => not open_shots_of(person, pinned, shots).is_empty())
  if not has_hope or not has_burst_across_parts(pinned.candidates) { return better }

  // One shot can take both a part's last frame and a burst that reaches into another part, so two
  // people may shut each other out whichever chooses first. The last try looks ahead for that.
  (careful, left_at_last) = seat_essential_people(pinned, shots, plan, [], :room_for_others)
  if left_at_last.size < min(left.size, still_left.size) { careful } else { better }
}

fn has_burst_across_parts(candidates: [Candidate]) -> Bool {
  parts = Map.of(candidates, candidate => (candidate.burst, candidate.part))
  candidates.any(candidate => parts.get(candidate.burst) != candidate.part)
}

type Preference = best_shot | most_people | room_for_others

// Each person's best shot makes the better album. But when frames are scarce, shots of several of
// them together may leave fewer out.
fn better_seating(
  pinned: Picker,
  shots: [Shot],
  plan: Plan,
  first: [Person],
) -> (Picker, List<Person>) {
  proved require pinned.picks.all(pick => pick.reason == :pinned)
  claim follows(result.0, pinned)
  claim result.0.picks.all(pick => pick.reason.comes_before_moments())
  claim are_seats_fair(result.0.picks, shots, plan)
  claim every person in plan.essential { has_had_a_turn(person, result.0, shots) }

  (by_score, left_by_score) = seat_essential_people(pinned, shots, plan, first, :best_shot)
  if left_by_score.is_empty() { return (by_score, left_by_score) }
  (together, left_together) = seat_essential_people(pinned, shots, plan, first, :most_people)
  if left_together.size < left_by_score.size {
    (together, left_together)
  } else {
    (by_score, left_by_score)
  }
}

// Those in `first` choose before the rest. Also returns who was left without a shot.
fn seat_essential_people(
  pinned: Picker,
  shots: [Shot],
  plan: Plan,
  first: [Person],
  preference: Preference,
) -> (Picker, List<Person>) {
  proved require pinned.picks.all(pick => pick.reason == :pinned)
  claim follows(result.0, pinned)
  claim result.0.picks.all(pick => pick.reason.comes_before_moments())
  claim are_seats_fair(result.0.picks, shots, plan)
  claim every person in plan.essential { has_had_a_turn(person, result.0, shots) }

  var picker = pinned, scores = scores_after(pinned.picks, shots, plan), left = List<Person>()
  var waiting =
    plan.essential.filter(person => not pinned.picks.any(pick => shots[pick.at].shows(person)))

  // Whoever is in the fewest shots comes off the end first, before others use up their chances.
  waiting.sort_by(person => (first.has(person), -shots.count(shot => shot.shows(person))))
  while waiting.pop() is some(person) {
    invariant are_seats_fair(picker.picks, shots, plan)
    invariant every other in waiting {
      plan.essential.has(other) and not picker.picks.any(pick => is_shown_by(pick, other, shots))
    }

    invariant every other in plan.essential {
      waiting.has(other) or has_had_a_turn(other, picker, shots)
    }

    company = if preference == :most_people { waiting[..] } else { [] }
    rivals = if preference == :room_for_others { waiting[..] } else { [] }
    best = best_shot_of(person, company, rivals, picker, shots, scores)

    if best is some(at) {
      picker.add(at, :essential(person))
      scores.record(at)
      waiting.retain(other => not shots[at].shows(other))
    } else {
      left.push(person)
    }
  }

  (picker, left)
}

// Returns the person's open shot that has the most of `company` in it, or that leaves the most of
// `rivals` a way into the album, and then the best score.
fn best_shot_of(
  person: Person,
  company: [Person],
  rivals: [Person],
  picker: Picker,
  shots: [Shot],
  scores: Scores,
) -> Size? {
  claim if result is some(at) {
    at < min(shots.size, picker.candidates.size) and shots[at].shows(person) and picker.is_open(at)
  } else {
    has_no_open_shot(person, picker, shots)
  }

  chances = rivals.map(rival => open_shots_of(rival, picker, shots))
  best_open(picker, at => {
    if not shots[at].shows(person) { return none }
    shown = company.count(other => shots[at].shows(other))
    spared = chances.count(open => open.any(next => next == at or picker.allows_both(at, next)))
    some((shown + spared, scores.of(at)))
  })
}

fn open_shots_of(person: Person, picker: Picker, shots: [Shot]) -> List<Int> {
  List.filled_by(shots.size, at => at).filter(at => picker.is_open(at) and shots[at].shows(person))
}

fn fill(edit picker: Picker, take scores: Scores) {
  claim follows(picker, old picker)
  claim picker.picks.size >= (old picker).picks.size
    and picker.picks[..(old picker).picks.size] == (old picker).picks
  claim every moment: Moment {
    turns_of(moment, picker.picks) == turns_of(moment, (old picker).picks)
  }

  claim every pick in picker.picks { pick.reason == :best_score or (old picker).picks.has(pick) }
  claim every part: Part {
    filled_before_moments(picker.picks, part) == filled_before_moments((old picker).picks, part)
      and filled_before_scores(picker.picks, part) == filled_before_scores((old picker).picks, part)
  }

  claim every at in 0..picker.candidates.size { not picker.is_open(at) }

  while best_open(picker, at => some((0, scores.of(at)))) is some(best) {
    decreases picker.free_frames()

    picker.add(best, :best_score)
    scores.record(best)
  }
}

// Returns the open shot that ranks highest, or the earliest of those that tie. One with no rank is
// passed over.
fn best_open(picker: Picker, rank: fn(Size) -> (Int, Int)?) -> Size? {
  var best: Size? = none, best_rank = (0, 0)
  for at in 0..picker.candidates.size {
    if not picker.is_open(at) { continue }
    ranked = rank(at) else continue
    if best is none or ranked > best_rank { (best, best_rank) = (at, ranked) }
  }

  best
}

fn scores_after(picks: [Pick], shots: [Shot], plan: Plan) -> Scores {
  var scores = Scores(shots, plan)
  for pick in picks { scores.record(pick.at) }
  scores
}
