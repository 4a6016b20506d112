// Chooses the album's shots: first the pins, then one for each essential person, then those that
// the moments want, and then the best of the rest until the frames are full.
import ./bursts { Burst }
import ./coverage { is_own }
import ./moment { Moment }
import ./part { Part }
import ./picker {
  Candidate, Pick, Picker, are_compatible, count_in, filled_before_moments, filled_before_scores,
  follows, is_gone_before_moments, is_gone_before_scores,
}
import ./plan { Mark, Plan }
import ./scores { Scores }
import ./seating { are_seats_fair, with_essential_people }
import ./shot { Shot }
import ./turns { are_turns_fair, held_by, serve_moments, turns_of }

// `frames` is how many each part has.
pub fn choose(shots: [Shot], bursts: [Burst], plan: Plan, frames: [Size; 4]) -> List<Pick> {
  require bursts.size == shots.size
  claim are_compatible(result)
  claim every pick in result {
    pick.at < shots.size
      and pick.part == shots[pick.at].part
      and pick.burst == bursts[pick.at]
      and (pick.reason == :pinned) == plan.is_pinned(shots[pick.at])
      and not plan.rules_out(shots[pick.at])
  }

  claim every at in 0..shots.size {
    if plan.is_pinned(shots[at]) {
      any pick in result { pick.at == at }
    }
  }

  // Only pins can overfill a part.
  claim every pick in result {
    pick.reason == :pinned or count_in(result, pick.part) <= frames[Int(pick.part)]
  }

  // No frame stays empty while a shot could fill it.
  claim every at in 0..shots.size {
    plan.rules_out(shots[at])
      or count_in(result, shots[at].part) >= frames[Int(shots[at].part)]
      or any pick in result { pick.burst == bursts[at] }
  }

  claim are_seats_fair(result, shots, plan)

  // An essential person never loses a frame or a burst to a moment, or to a shot that merely
  // scores well.
  claim every person in plan.essential {
    result.any(pick => shots[pick.at].shows(person)) or every at in 0..shots.size {
      if shots[at].shows(person) and not plan.rules_out(shots[at]) {
        is_gone_before_moments(result, bursts[at], shots[at].part, frames[Int(shots[at].part)])
      }
    }
  }

  // A moment never loses one to a score.
  claim are_turns_fair(result, shots, plan)
  claim every moment in plan.moments.all {
    held_by(moment, result, shots, plan) >= moment.wanted or every at in 0..shots.size {
      if is_own(shots[at], moment, plan) and not plan.rules_out(shots[at]) {
        is_gone_before_scores(result, bursts[at], shots[at].part, frames[Int(shots[at].part)])
      }
    }
  }

  candidates = List.filled_by(shots.size, at => {
    Candidate {
      part: shots[at].part,
      burst: bursts[at],
      mark: plan.marks.get(shots[at].name),
      has_too_few_stars: plan.has_too_few_stars(shots[at]),
    }
  })

  var picker = with_essential_people(Picker(candidates, frames), shots, plan)
  spec seated = picker
  var scores = Scores.after(picker.picks, shots, plan)
  serve_moments(edit picker, edit scores, shots, plan)
  spec served = picker
  fill(edit picker, scores)

  // What was closed to the essential people had gone before any moment's turn.
  prove every part: Part {
    filled_before_moments(picker.picks, part) == count_in(seated.picks, part)
  }

  prove seated.picks.all(pick => pick.reason.comes_before_moments() and picker.picks.has(pick))
  prove every at in 0..shots.size {
    seated.is_open(at)
      or plan.rules_out(shots[at])
      or is_gone_before_moments(
        picker.picks,
        bursts[at],
        shots[at].part,
        frames[Int(shots[at].part)],
      )
  }

  prove every moment in plan.moments.all {
    held_by(moment, picker.picks, shots, plan) >= held_by(moment, served.picks, shots, plan)
  }

  // What was closed to the moments had gone before any score was counted.
  prove served.picks.all(pick => pick.reason != :best_score and picker.picks.has(pick))
  prove every at in 0..shots.size {
    served.is_open(at)
      or plan.rules_out(shots[at])
      or served.picks.any(pick => pick.burst == bursts[at])
      or count_in(served.picks, shots[at].part) >= frames[Int(shots[at].part)]
  }

  prove every at in 0..shots.size {
    served.is_open(at)
      or plan.rules_out(shots[at])
      or is_gone_before_scores(
        picker.picks,
        bursts[at],
        shots[at].part,
        frames[Int(shots[at].part)],
      )
  }

  picker.picks
}

fn fill(edit picker: Picker, take scores: Scores) {
  claim follows(picker, old picker)
  claim picker.picks.size >= (old picker).picks.size
    and picker.picks[..(old picker).picks.size] == (old picker).picks
  claim every moment: Moment {
    turns_of(moment, picker.picks) == turns_of(moment, (old picker).picks)
  }

  claim every pick in picker.picks { pick.reason == :best_score or (old picker).picks.has(pick) }
  claim every part: Part {
    filled_before_moments(picker.picks, part) == filled_before_moments((old picker).picks, part)
      and filled_before_scores(picker.picks, part) == filled_before_scores((old picker).picks, part)
  }

  claim every at in 0..picker.candidates.size { not picker.is_open(at) }

  while best_open(picker, scores) is some(best) {
    decreases picker.free_frames()

    picker.add(best, :best_score)
    scores.record(best)
  }
}

// Returns the open shot that scores highest, or the earliest of those that tie.
fn best_open(picker: Picker, scores: Scores) -> Size? {
  var best: Size? = none, best_score = 0
  for at in 0..picker.candidates.size {
    if not picker.is_open(at) { continue }
    score = scores.of(at)
    if best is none or score > best_score { (best, best_score) = (at, score) }
  }

  best
}
