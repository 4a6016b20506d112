// A burst is a run of near duplicates: shots of any parts, each taken just after the one before.
import ./shot { Seconds, Shot }

pub const longest_gap = 10

// The longest pause within a burst, in seconds.
pub type BurstGap = Int where 0 <= it <= longest_gap

// A burst is known by the time of its first shot.
pub type Burst = Seconds

// A celebration's shots, part by part and then in the order that they were taken.
pub type Roll { pub readonly shots: List<Shot> }
  claim every later in 0..@shots.size {
    every earlier in 0..later { is_in_order(@shots[earlier], @shots[later]) }
  }
  // Pins go by name and picks by position, so a name has to stand for just one shot.
  claim @shots.all_distinct(shot => shot.name)

pub fn is_in_order(a: Shot, b: Shot) -> Bool {
  Int(a.part) < Int(b.part) or (a.part == b.part and a.time <= b.time)
}

pub fn Roll.new(shots: [Shot]) -> Roll {
  proved require shots.all_distinct(shot => shot.name)
  claim is_permutation(result.shots, shots)

  Roll { shots: shots.sorted_by(shot => (Int(shot.part), shot.time)) }
}

pub spec fn are_near_duplicates(a: Shot, b: Shot, gap: Int) -> Bool {
  a.time - b.time <= gap and b.time - a.time <= gap
}

// Returns each shot's burst. A burst's shots needn't be next to each other in the roll, since they
// can be of different parts.
pub fn Roll.bursts(self, gap: BurstGap) -> List<Burst> {
  claim result.size == @shots.size
  claim every at in 0..result.size { result[at] <= @shots[at].time }
  claim every later in 0..@shots.size {
    every earlier in 0..later {
      if are_near_duplicates(@shots[earlier], @shots[later], gap) {
        result[earlier] == result[later]
      }
    }
  }

  // A shot that comes after a longer pause begins a new burst.
  claim every at, shot in @shots {
    if not @shots.any(other => other.time < shot.time and are_near_duplicates(other, shot, gap)) {
      result[at] == shot.time
    }
  }

  bursts_among(@shots, gap)
}

// The same for shots in any order.
pub fn bursts_among(shots: [Shot], gap: BurstGap) -> List<Burst> {
  times = shots.map(shot => shot.time).sorted()
  starts = burst_starts(times, gap)
  shots.map(shot => starts[first_position(times, shot.time)])
}

// A shot's burst depends on the shots' times, and not on their parts or their order.
pub proof fn bursts_go_by_time(a: Roll, b: Roll, gap: BurstGap, time: Seconds) {
  require a.shots.all(shot => b.shots.any(other => other.time == shot.time))
  require b.shots.all(shot => a.shots.any(other => other.time == shot.time))
  claim every at, shot in a.shots {
    every other_at, other in b.shots {
      if shot.time == time and other.time == time { a.bursts(gap)[at] == b.bursts(gap)[other_at] }
    }
  }

  decreases time

  if a.shots.first_where(shot => shot.time < time <= shot.time + gap) is some(earlier) {
    bursts_go_by_time(a, b, gap, earlier.time)
  }
}

// Returns the time at which each one's burst began.
fn burst_starts(times: [Seconds], gap: BurstGap) -> List<Burst> {
  proved require is_rising(times)
  claim result.size == times.size
  claim every at in 0..times.size { result[at] <= times[at] }
  claim every later in 0..times.size {
    every earlier in 0..later {
      if times[later] <= times[earlier] + gap { result[earlier] == result[later] }
    }
  }

  claim every at in 0..times.size {
    if at == 0 or times[at] > times[at - 1] + gap { result[at] == times[at] }
  }

  var starts = List<Seconds>()
  for at, time in times {
    follows = at > 0 and time <= times[at - 1] + gap
    starts.push(if follows { starts[at - 1] } else { time })
  }

  starts
}

fn first_position(times: [Seconds], wanted: Seconds) -> Size {
  proved require is_rising(times) and times.has(wanted)
  claim result < times.size and times[result] == wanted
  claim result == 0 or times[result - 1] < wanted

  times.partition_point(time => time < wanted)
}

spec fn is_rising(times: [Seconds]) -> Bool {
  every later in 0..times.size {
    every earlier in 0..later { times[earlier] <= times[later] }
  }
}
