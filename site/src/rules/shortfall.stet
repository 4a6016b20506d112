// Which moments have fewer shots in the album than they want, and why.
import ./album { Album }
import ./bursts { Burst, Roll }
import ./coverage { count_own, is_own }
import ./layout { picks_on }
import ./moment { Moment }
import ./picker { Pick }
import ./plan { Plan }
import ./shot { Shot }

pub type Shortage =
  | no_shots
  | no_more_shots
  | too_few_stars
  | rest_left_out
  | no_pages
  | bursts_taken(are_some_left_out: Bool)
  | frames_taken

// `weak` counts its own shots that have too few stars. If there are any, the "rest" of a cause, and
// its bursts and frames, are about the others.
pub data Shortfall { moment: Moment, placed: Int, weak: Int, cause: Shortage }

pub fn shortfall_of(moment: Moment, album: Album, roll: Roll, plan: Plan) -> Shortfall? {
  claim (result is not none) == (count_own(album.shots, moment, plan) < moment.wanted)
  claim if result is some(found) {
    found.moment == moment and found.is_true_of(album, roll, plan)
  }

  placed = count_own(album.shots, moment, plan)
  if placed >= moment.wanted { return none }
  picks = album.pages.flat_map(page => page.picks)
  has_pages = album.shares.of(moment.part) > 0
  cause = shortage(moment, picks, roll.shots, roll.bursts(plan.burst_gap), has_pages, plan)
  weak = roll.shots.count(shot => plan.has_too_few_stars(shot) and is_own(shot, moment, plan))
  Shortfall { moment, placed, weak, cause }
}

pub spec fn Shortfall.is_true_of(self, album: Album, roll: Roll, plan: Plan) -> Bool {
  @placed == count_own(album.shots, @moment, plan)
    and @placed < @moment.wanted
    and @weak == count_own(roll.shots.filter(shot => plan.has_too_few_stars(shot)), @moment, plan)
    and @cause.explains(
      @moment,
      picks_on(album.pages),
      roll.shots,
      roll.bursts(plan.burst_gap),
      album.shares.of(@moment.part) > 0,
      plan,
    )
}

// `compose` proves the rest of `:frames_taken`: a shot that hasn't lost its burst has lost all its
// part's frames to pins, essential people and moments.
spec fn Shortage.explains(
  self,
  moment: Moment,
  placed: [Pick],
  shots: [Shot],
  bursts: [Burst],
  has_pages: Bool,
  plan: Plan,
) -> Bool {
  has_own = shots.any(shot => is_own(shot, moment, plan))
  has_left_out = any at in 0..shots.size {
    is_passed_over(at, moment, placed, shots, plan) and plan.is_left_out(shots[at])
  }

  has_weak = any at in 0..shots.size {
    is_passed_over(at, moment, placed, shots, plan) and plan.has_too_few_stars(shots[at])
  }

  has_usable = any at in 0..shots.size {
    is_passed_over(at, moment, placed, shots, plan) and not plan.rules_out(shots[at])
  }

  are_bursts_taken = every at in 0..shots.size {
    if is_passed_over(at, moment, placed, shots, plan) and not plan.rules_out(shots[at]) {
      placed.any(pick => pick.reason != :best_score and pick.burst == bursts[at])
    }
  }

  match self {
    :no_shots => not has_own
    :no_more_shots => has_own and not has_left_out and not has_weak and not has_usable
    :too_few_stars => has_weak and not has_left_out and not has_usable
    :rest_left_out => has_left_out and not has_usable
    :no_pages => (has_usable or has_weak) and not has_pages
    :bursts_taken(are_some_left_out) =>
      has_usable and are_bursts_taken and are_some_left_out == has_left_out
    :frames_taken => has_pages and not are_bursts_taken
  }
}

spec fn is_passed_over(
  at: Size,
  moment: Moment,
  placed: [Pick],
  shots: [Shot],
  plan: Plan,
) -> Bool {
  is_own(shots[at], moment, plan) and not placed.any(pick => pick.at == at)
}

fn shortage(
  moment: Moment,
  placed: [Pick],
  shots: [Shot],
  bursts: [Burst],
  has_pages: Bool,
  plan: Plan,
) -> Shortage {
  proved require bursts.size == shots.size
  claim result.explains(moment, placed, shots, bursts, has_pages, plan)

  if not shots.any(shot => is_own(shot, moment, plan)) { return :no_shots }
  others = passed_over(moment, placed, shots, plan)
  if others.is_empty() { return :no_more_shots }
  if others.all(at => plan.is_left_out(shots[at])) { return :rest_left_out }
  if not has_pages { return :no_pages }
  are_some_left_out = others.any(at => plan.is_left_out(shots[at]))
  if others.all(at => plan.rules_out(shots[at])) {
    return if are_some_left_out { :rest_left_out } else { :too_few_stars }
  }

  // More frames wouldn't help if every burst is taken, so that's the cause even in a full part.
  are_bursts_taken = others.all(at => {
    plan.rules_out(shots[at])
      or placed.any(pick => pick.reason != :best_score and pick.burst == bursts[at])
  })

  if are_bursts_taken { :bursts_taken(are_some_left_out) } else { :frames_taken }
}

// Returns the positions of the moment's own shots that aren't in the album.
fn passed_over(moment: Moment, placed: [Pick], shots: [Shot], plan: Plan) -> List<Size> {
  claim every at in result {
    at < shots.size and is_passed_over(at, moment, placed, shots, plan)
  }

  claim every at in 0..shots.size {
    if is_passed_over(at, moment, placed, shots, plan) { result.has(at) }
  }

  List
    .filled_by(shots.size, at => Size(at))
    .filter(at => is_own(shots[at], moment, plan) and not placed.any(pick => pick.at == at))
}
