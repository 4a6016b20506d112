// Guesses a day for each shot that was listed without a date.
import ../rules/bursts { are_near_duplicates, bursts_among, longest_gap }
import ../rules/celebration_day { day, day_of, is_undated }
import ../rules/part { Part }
import ../rules/shot { Shot }

// A run is the shots that the longest pause would make one burst. An undated run takes the day of
// its first shot's part, or else of the whole list, so that dating never splits a burst.
pub fn with_dates(shots: [Shot]) -> List<Shot> {
  claim result.size == shots.size
  claim every at, shot in shots {
    result[at].time % day == shot.time % day and (is_undated(shot.time) or result[at] == shot)
  }

  // Undated shots that could be in one burst stay as close as they are, whatever their parts.
  claim every at, shot in shots {
    every other_at, other in shots {
      if is_undated(shot.time)
          and is_undated(other.time)
          and are_near_duplicates(shot, other, longest_gap) {
        result[at].time - result[other_at].time == shot.time - other.time
      }
    }
  }

  day_by_part = Part.all.map(part => {
    middle_day(shots.filter(shot => shot.part == part)) else middle_day(shots) else 0
  })

  // Of two shots at one time, the one that's listed first counts.
  part_by_time = Map.of(shots.reversed(), shot => (shot.time, shot.part))
  run_starts = bursts_among(shots, longest_gap)
  List.filled_by(shots.size, at => {
    shot = shots[at]
    if not is_undated(shot.time) { return shot }
    first_part = part_by_time[run_starts[at]]
    Shot { ..shot, time: day_by_part[Int(first_part)] * day + shot.time }
  })
}

// Returns none if they're all undated.
fn middle_day(shots: [Shot]) -> Size? {
  days = shots.map(shot => shot.time).filter(time => not is_undated(time)).map(day_of).sorted()
  days.get(days.size / 2)
}
