// Chooses the album's shots: first the pins, then one for each essential person, and then the best
// of the rest until the frames are full.
import ./picker { Candidate, Pick, Picker, are_compatible, count_in, is_allowed }
import ./plan { Mark, Plan }
import ./scores { Scores }
import ./shot { Person, Shot }

// `frames` is how many each part has.
pub fn choose(shots: [Shot], bursts: [Size], plan: Plan, frames: [Size; 4]) -> List<Pick> {
  require bursts.size == shots.size
  claim are_compatible(result)
  claim every pick in result {
    pick.at < shots.size
      and pick.part == shots[pick.at].part
      and pick.burst == bursts[pick.at]
      and (pick.reason == :pinned) == plan.is_pinned(shots[pick.at])
      and not plan.is_left_out(shots[pick.at])
  }

  claim every at in 0..shots.size {
    if plan.is_pinned(shots[at]) {
      any pick in result { pick.at == at }
    }
  }

  // Only pins can overfill a part.
  claim every pick in result {
    pick.reason == :pinned or count_in(result, pick.part) <= frames[Int(pick.part)]
  }

  // No frame stays empty while a shot could fill it.
  claim every at in 0..shots.size {
    plan.is_left_out(shots[at])
      or count_in(result, shots[at].part) >= frames[Int(shots[at].part)]
      or any pick in result { pick.burst == bursts[at] }
  }

  candidates = List.filled_by(shots.size, at => {
    Candidate { part: shots[at].part, burst: bursts[at], mark: plan.marks.get(shots[at].name) }
  })

  var picker = with_essential_people(Picker(candidates, frames), shots, plan)
  fill(edit picker, scores_after(picker.picks, shots, plan))
  picker.picks
}

// The later picker is the earlier one with more picks.
spec fn follows(later: Picker, earlier: Picker) -> Bool {
  later.candidates == earlier.candidates
    and later.frames == earlier.frames
    and (every pick in earlier.picks { later.picks.has(pick) })
}

type Preference = best_shot | most_people

// Each person's best shot makes the better album. But when frames are scarce, shots of several of
// them together may leave fewer out.
fn with_essential_people(pinned: Picker, shots: [Shot], plan: Plan) -> Picker {
  claim follows(result, pinned)

  (by_score, left_by_score) = seat_essential_people(pinned, shots, plan, :best_shot)
  if left_by_score == 0 { return by_score }
  (together, left_together) = seat_essential_people(pinned, shots, plan, :most_people)
  if left_together < left_by_score { together } else { by_score }
}

// Also returns how many people were left without a shot.
fn seat_essential_people(
  pinned: Picker,
  shots: [Shot],
  plan: Plan,
  preference: Preference,
) -> (Picker, Int) {
  claim follows(result.0, pinned)

  var picker = pinned, scores = scores_after(pinned.picks, shots, plan), left = 0
  var waiting =
    plan.essential.filter(person => not pinned.picks.any(pick => shots[pick.at].shows(person)))

  // Whoever is in the fewest shots comes off the end first, before others use up their chances.
  waiting.sort_by(person => -shots.count(shot => shot.shows(person)))
  while waiting.pop() is some(person) {
    best = best_open(picker, at => {
      if not shots[at].shows(person) { return none }
      company = if preference == :most_people {
        waiting.count(other => shots[at].shows(other))
      } else {
        0
      }

      some((company, scores.of(at)))
    })

    if best is some(at) {
      picker.add(at, :essential(person))
      scores.record(at)
      waiting.retain(other => not shots[at].shows(other))
    } else {
      left += 1
    }
  }

  (picker, left)
}

fn fill(edit picker: Picker, take scores: Scores) {
  claim follows(picker, old picker)
  claim every at in 0..picker.candidates.size { not picker.is_open(at) }

  while best_open(picker, at => some((0, scores.of(at)))) is some(best) {
    picker.add(best, :best_score)
    scores.record(best)
  }
}

// Returns the open shot that ranks highest, or the earliest of those that tie. One with no rank is
// passed over.
fn best_open(picker: Picker, rank: fn(Size) -> (Int, Int)?) -> Size? {
  var best: Size? = none, best_rank = (0, 0)
  for at in 0..picker.candidates.size {
    if not picker.is_open(at) { continue }
    ranked = rank(at) else continue
    if best is none or ranked > best_rank { (best, best_rank) = (at, ranked) }
  }

  best
}

fn scores_after(picks: [Pick], shots: [Shot], plan: Plan) -> Scores {
  var scores = Scores(shots, plan)
  for pick in picks { scores.record(pick.at) }
  scores
}
