// A burst is a run of near duplicates: shots of one part, each taken just after the one before.
import ./shot { Shot }

// The longest pause within a burst, in seconds.
pub type BurstGap = Int where 0 <= it <= 10

// A celebration's shots, part by part and then in the order that they were taken.
pub type Roll { pub readonly shots: List<Shot> }
  claim every later in 0..@shots.size {
    every earlier in 0..later { is_in_order(@shots[earlier], @shots[later]) }
  }
  // Pins go by name and picks by position, so a name has to stand for just one shot.
  claim @shots.all_distinct(shot => shot.name)

pub fn is_in_order(a: Shot, b: Shot) -> Bool {
  Int(a.part) < Int(b.part) or (a.part == b.part and a.time <= b.time)
}

pub fn Roll.new(shots: [Shot]) -> Roll {
  proved require shots.all_distinct(shot => shot.name)
  claim is_permutation(result.shots, shots)

  Roll { shots: shots.sorted_by(shot => (Int(shot.part), shot.time)) }
}

pub spec fn are_near_duplicates(a: Shot, b: Shot, gap: Int) -> Bool {
  a.time - b.time <= gap and b.time - a.time <= gap
}

// Returns each shot's burst, which is known by the position of its first shot.
pub fn Roll.bursts(self, gap: BurstGap) -> List<Size> {
  claim result.size == @shots.size
  claim every at in 0..result.size { result[at] <= at }
  claim every later in 0..@shots.size {
    every earlier in 0..later {
      if are_near_duplicates(@shots[earlier], @shots[later], gap) {
        result[earlier] == result[later]
      }
    }
  }

  claim every at in 1..@shots.size {
    if not are_near_duplicates(@shots[at - 1], @shots[at], gap) { result[at] == at }
  }

  var bursts = List<Size>()
  for at, shot in @shots {
    follows = at > 0 and @shots[at - 1].part == shot.part and shot.time <= @shots[at - 1].time + gap
    bursts.push(if follows { bursts[at - 1] } else { at })
  }

  bursts
}
