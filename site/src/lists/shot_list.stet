// The list that the photographer pastes, and the shots that it gives.
import json { Json }
import unicode
import ../rules/bursts {
  BurstGap, Roll, are_near_duplicates, bursts_among, bursts_go_by_time, longest_gap,
}
import ../rules/celebration_day { day, day_of, is_undated }
import ../rules/coverage { part_after_moves }
import ../rules/part { Part }
import ../rules/plan { Plan }
import ../rules/shot { Shot }
import ./rows { Sheet, Unread, read_sheet }
import ./schedule { Schedule }

// With no schedule, one is guessed from the text as it stands.
pub data ShotList { text: Text, schedule: Schedule? = none }

pub ShotList is Json

// `roll` has the shots where their lines and the schedule put them, before any moment moves them.
// `uses_schedule` is false if every line names its own part.
pub type Reading {
  pub readonly roll: Roll,
  pub readonly unread: Unread,
  pub readonly schedule: Schedule,
  pub readonly uses_schedule: Bool,
  lines: List<Line>,
}
  claim @lines.all_distinct(line => line.shot.name)
  claim is_permutation(@roll.shots, @lines.map(line => line.shot))

// A shot as it was listed, and then dated.
type Line { shot: Shot, names_part: Bool }

pub fn ShotList.reading(self) -> Reading {
  // A shot that's listed twice is read once, even if its name is typed another way.
  claim result.roll.shots.all_distinct(shot => unicode.name_key(shot.name))

  // Whatever the text is, times that were kept aren't guessed again.
  claim if @schedule is some(kept) { result.schedule == kept }

  Sheet { rows, unread } = read_sheet(@text)
  schedule = @schedule else Schedule.guess(rows.map(row => row.time))
  shots = with_dates(rows.map(row => {
    part = row.part else schedule.part_at(row.time)
    Shot { name: row.name, time: row.time, part, rating: row.rating, people: row.people }
  }))

  roll = Roll(shots)
  lines =
    List.filled_by(rows.size, at => Line { shot: shots[at], names_part: rows[at].part is not none })
  uses_schedule = rows.any(row => row.part is none)
  Reading { roll, unread, schedule, uses_schedule, lines }
}

// Returns the shots in the parts where they end up.
pub fn Reading.roll_for(self, plan: Plan) -> Roll {
  // No shot is lost or doubled, and one whose line names a part stays there.
  claim result.shots.size == @lines.size
  claim every line in @lines {
    any shot in result.shots {
      shot.name == line.shot.name
        and shot.part
          == if line.names_part { line.shot.part } else { part_after_moves(line.shot, plan) }
    }
  }

  // No moment changes a burst.
  claim every gap: BurstGap {
    every at, shot in result.shots {
      every was_at, was in @roll.shots {
        if was.name == shot.name { result.bursts(gap)[at] == @roll.bursts(gap)[was_at] }
      }
    }
  } by {
    bursts_go_by_time(result, @roll, gap, shot.time)
  }

  Roll(@lines.map(line => {
    if line.names_part {
      line.shot
    } else {
      Shot { ..line.shot, part: part_after_moves(line.shot, plan) }
    }
  }))
}

// Turns a guess into the list's own times, so that they outlast a change to its text. A list whose
// lines all name their parts has shown her no guess, and so has none to keep.
pub fn ShotList.with_times_kept(self) -> ShotList {
  claim result.text == @text
  claim if @schedule is not none { result.schedule == @schedule }
  claim if @schedule is none and @reading() returns shown {
    result.schedule == if shown.uses_schedule { some(shown.schedule) } else { none }
  }

  if @schedule is not none { return self }
  reading = @reading()
  ShotList { text: @text, schedule: if reading.uses_schedule { reading.schedule } else { none } }
}

// Undated shots that any pause could make one burst share a day. It's the day of the first one's
// part, or else of the whole list.
fn with_dates(shots: [Shot]) -> List<Shot> {
  claim result.size == shots.size
  claim every at, shot in shots {
    result[at].time % day == shot.time % day and (is_undated(shot.time) or result[at] == shot)
  }

  // Undated shots that could be in one burst stay as close as they are, whatever their parts.
  claim every at, shot in shots {
    every other_at, other in shots {
      if is_undated(shot.time)
          and is_undated(other.time)
          and are_near_duplicates(shot, other, longest_gap) {
        result[at].time - result[other_at].time == shot.time - other.time
      }
    }
  }

  days = Part.all.map(part => {
    middle_day(shots.filter(shot => shot.part == part)) else middle_day(shots) else 0
  })

  // Of two shots at one time, the one that's listed first counts.
  part_by_time = Map.of(shots.reversed(), shot => (shot.time, shot.part))
  starts = bursts_among(shots, longest_gap)
  List.filled_by(shots.size, at => {
    shot = shots[at]
    added = if is_undated(shot.time) { days[Int(part_by_time[starts[at]])] * day } else { 0 }
    Shot { ..shot, time: shot.time + added }
  })
}

fn middle_day(shots: [Shot]) -> Size? {
  days = shots.map(shot => shot.time).filter(time => not is_undated(time)).map(day_of).sorted()
  days.get(days.size / 2)
}
