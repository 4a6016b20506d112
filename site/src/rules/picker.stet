// The shots that have been chosen so far. Whatever is asked of a Picker, it keeps the album's
// rules.
import ./bursts { Burst }
import ./moment { Moment }
import ./part { Part }
import ./plan { Mark }
import ./shot { Person }

// All that the rules need to know about a shot.
pub data Candidate { part: Part, burst: Burst, mark: Mark?, has_too_few_stars: Bool }

pub type Reason = pinned | essential(Person) | moment(Moment) | best_score

// Whether a pick is a pin or an essential person's seat.
pub spec fn Reason.comes_before_moments(self) -> Bool { self is :pinned | :essential(_) }

// `at` is the shot's position in the roll.
pub data Pick { key at: Size, part: Part, burst: Burst, reason: Reason }

// `room` is how many frames each part has left, which pins can take below zero.
pub type Picker {
  pub readonly candidates: List<Candidate>,
  pub readonly frames: [Size; 4],
  pub readonly picks: List<Pick>,
  used_bursts: Set<Burst>,
  room: [Int; 4],
}
  claim every pick in @picks { is_allowed(pick, @candidates) }
  claim are_compatible(@picks)
  claim every pick in @picks { @used_bursts.has(pick.burst) }
  claim every burst in @used_bursts {
    any pick in @picks { pick.burst == burst }
  }
  claim every part: Part {
    @room[Int(part)] == @frames[Int(part)] - count_in(@picks, part)
  }
  claim every pick in @picks { pick.reason == :pinned or @room[Int(pick.part)] >= 0 }

pub spec fn is_allowed(pick: Pick, candidates: [Candidate]) -> Bool {
  candidate = candidates.get(pick.at) else return false
  mark: Mark? = if pick.reason == :pinned { :pinned } else { none }
  pick.part == candidate.part
    and pick.burst == candidate.burst
    and candidate.mark == mark
    and (pick.reason == :pinned or not candidate.has_too_few_stars)
}

// No shot is picked twice, and two picks share a burst only if both are pinned.
pub spec fn are_compatible(picks: [Pick]) -> Bool {
  every later in 0..picks.size {
    every earlier in 0..later { can_go_together(picks[earlier], picks[later]) }
  }
}

pub spec fn can_go_together(a: Pick, b: Pick) -> Bool {
  a.at != b.at and (a.burst != b.burst or (a.reason == :pinned and b.reason == :pinned))
}

pub proof fn is_picked_at_most_once(picks: [Pick], at: Size) {
  require are_compatible(picks)
  claim picks.count(pick => pick.at == at) <= 1

  if picks.size > 0 { is_picked_at_most_once(picks[..picks.size - 1], at) }
}

pub spec fn count_in(picks: [Pick], part: Part) -> Int { picks.count(pick => pick.part == part) }

// How many of a part's frames went to pins and essential people.
pub spec fn filled_before_moments(picks: [Pick], part: Part) -> Int {
  picks.count(pick => pick.reason.comes_before_moments() and pick.part == part)
}

// Pins and essential people alone have taken this burst, or all of this part's frames.
pub spec fn is_gone_before_moments(picks: [Pick], burst: Burst, part: Part, frames: Int) -> Bool {
  picks.any(pick => pick.reason.comes_before_moments() and pick.burst == burst)
    or filled_before_moments(picks, part) >= frames
}

// How many of a part's frames went to pins, essential people and moments.
pub spec fn filled_before_scores(picks: [Pick], part: Part) -> Int {
  picks.count(pick => pick.reason != :best_score and pick.part == part)
}

// Pins, essential people and moments alone have taken this burst, or all of this part's frames.
pub spec fn is_gone_before_scores(picks: [Pick], burst: Burst, part: Part, frames: Int) -> Bool {
  picks.any(pick => pick.reason != :best_score and pick.burst == burst)
    or filled_before_scores(picks, part) >= frames
}

// Begins with every pinned shot, whether or not there's room for it.
pub fn Picker.new(candidates: [Candidate], frames: [Size; 4]) -> Picker {
  claim result.candidates == candidates and result.frames == frames
  claim every pick in result.picks { pick.reason == :pinned }
  claim every at in 0..candidates.size {
    if candidates[at].mark == Mark.pinned {
      any pick in result.picks { pick.at == at }
    }
  }

  room: [Int; 4] = [frames[0], frames[1], frames[2], frames[3]]
  var picker = Picker { candidates, frames, picks: [], used_bursts: Set(), room }
  for at, candidate in candidates {
    invariant every pick in picker.picks { pick.at < at and pick.reason == :pinned }

    if candidate.mark == Mark.pinned { picker.add(at, :pinned) }
  }

  picker
}

// The later picker is the earlier one with more picks.
pub spec fn follows(later: Picker, earlier: Picker) -> Bool {
  later.candidates == earlier.candidates
    and later.frames == earlier.frames
    and (every pick in earlier.picks { later.picks.has(pick) })
}

pub spec fn Picker.free_frames(self) -> Int {
  max(@room[0], 0) + max(@room[1], 0) + max(@room[2], 0) + max(@room[3], 0)
}

// Whether the rules allow this shot to be added.
pub fn Picker.is_open(self, at: Size) -> Bool {
  require at < @candidates.size

  candidate = @candidates[at]
  candidate.mark is none
    and not candidate.has_too_few_stars
    and @room[Int(candidate.part)] > 0
    and not @used_bursts.has(candidate.burst)
}

// Whether one open shot would still be open once another had been added.
pub fn Picker.allows_both(self, first: Size, second: Size) -> Bool {
  (a, b) = (@candidates[first], @candidates[second])
  a.burst != b.burst and (a.part != b.part or @room[Int(a.part)] >= 2)
}

pub fn Picker.add(edit self, at: Size, reason: Reason) {
  proved require at < @candidates.size
  proved require if reason == :pinned {
    @candidates[at].mark == Mark.pinned
      and @picks.all(pick => pick.at != at and pick.reason == :pinned)
  } else {
    @is_open(at)
  }

  claim @candidates == old @candidates and @frames == old @frames
  claim @picks
    == old @picks + [Pick { at, part: @candidates[at].part, burst: @candidates[at].burst, reason }]

  (part, burst) = (@candidates[at].part, @candidates[at].burst)
  @picks.push(Pick { at, part, burst, reason })
  @used_bursts.add(burst)
  @room[Int(part)] -= 1
}
