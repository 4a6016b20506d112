// Which moments have fewer shots in the album than they want, and why.
import ./album { Album }
import ./bursts { Roll }
import ./coverage { count_own, is_own }
import ./layout { picks_on }
import ./moment { Moment }
import ./plan { Plan }

pub type Shortage =
  | no_shots
  | no_more_shots
  | rest_left_out
  | no_pages
  | bursts_taken(are_some_left_out: Bool)
  | frames_taken

pub data Shortfall { moment: Moment, placed: Int, cause: Shortage }

pub fn shortfall_of(moment: Moment, album: Album, roll: Roll, plan: Plan) -> Shortfall? {
  claim (result is not none) == (count_own(album.shots, moment, plan) < moment.wanted)
  claim if result is some(found) {
    found.moment == moment and found.is_true_of(album, roll, plan)
  }

  placed = count_own(album.shots, moment, plan)
  if placed >= moment.wanted { return none }
  Shortfall { moment, placed, cause: shortage(moment, album, roll, plan) }
}

pub spec fn Shortfall.is_true_of(self, album: Album, roll: Roll, plan: Plan) -> Bool {
  @placed == count_own(album.shots, @moment, plan)
    and @placed < @moment.wanted
    and @cause.explains(@moment, album, roll, plan)
}

// `compose` proves the rest of `:frames_taken`: a shot that hasn't lost its burst has lost all its
// part's frames to pins, essential people and moments.
spec fn Shortage.explains(self, moment: Moment, album: Album, roll: Roll, plan: Plan) -> Bool {
  shots = roll.shots
  placed = picks_on(album.pages)
  bursts = roll.bursts(plan.burst_gap)
  own = range_list(0, shots.size).filter(at => is_own(shots[at], moment, plan))
  others = own.filter(at => not placed.any(pick => pick.at == at))
  usable = others.filter(at => not plan.is_left_out(shots[at]))
  has_pages = album.shares.of(moment.part) > 0
  are_bursts_taken =
    usable.all(at => placed.any(pick => pick.reason != :best_score and pick.burst == bursts[at]))

  match self {
    :no_shots => own.is_empty()
    :no_more_shots => others.is_empty() and not own.is_empty()
    :rest_left_out => usable.is_empty() and not others.is_empty()
    :no_pages => not usable.is_empty() and not has_pages
    :bursts_taken(are_some_left_out) => not usable.is_empty()
      and are_bursts_taken
      and are_some_left_out == (usable.size < others.size)
    :frames_taken => has_pages and not are_bursts_taken
  }
}

fn shortage(moment: Moment, album: Album, roll: Roll, plan: Plan) -> Shortage {
  claim result.explains(moment, album, roll, plan)

  placed = album.pages.flat_map(page => page.picks)
  own = List.filled_by(roll.shots.size, at => at).filter(at => is_own(roll.shots[at], moment, plan))
  if own.is_empty() { return :no_shots }
  others = own.filter(at => not placed.any(pick => pick.at == at))
  if others.is_empty() { return :no_more_shots }
  usable = others.filter(at => not plan.is_left_out(roll.shots[at]))
  if usable.is_empty() { return :rest_left_out }
  if album.shares.of(moment.part) == 0 { return :no_pages }

  // More frames wouldn't help if every burst is taken, so that's the cause even in a full part.
  bursts = roll.bursts(plan.burst_gap)
  if usable.all(at => placed.any(pick => pick.reason != :best_score and pick.burst == bursts[at])) {
    :bursts_taken(usable.size < others.size)
  } else {
    :frames_taken
  }
}
