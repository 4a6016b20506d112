// The list that the photographer pastes, and the shots that it gives.
import json { Json }
import unicode
import ../rules/listing { Listing }
import ../rules/shot { Shot }
import ./dating { with_dates }
import ./rows { Sheet, Unread, read_sheet }
import ./schedule { Schedule }

// With no schedule, one is guessed from the text as it stands.
pub data ShotList { text: Text, schedule: Schedule? = none }

pub ShotList is Json

// `uses_schedule` is false if every line names its own part.
pub type Reading {
  pub readonly listing: Listing,
  pub readonly unread: Unread,
  pub readonly schedule: Schedule,
  pub readonly uses_schedule: Bool,
}

pub fn ShotList.reading(self) -> Reading {
  // A shot that's listed twice is read once, even if its name is typed another way.
  claim result.listing.shots.all_distinct(shot => unicode.name_key(shot.name))

  // Whatever the text is, times that were kept aren't guessed again.
  claim if @schedule is some(kept) { result.schedule == kept }

  Sheet { rows, unread } = read_sheet(@text)
  schedule = @schedule else Schedule.guess(rows.map(row => row.time))
  shots = with_dates(rows.map(row => {
    part = row.part else schedule.part_at(row.time)
    Shot { name: row.name, time: row.time, part, rating: row.rating, people: row.people }
  }))

  fixed = Set.of(rows.filter(row => row.part is not none).map(row => row.name))
  uses_schedule = rows.any(row => row.part is none)
  Reading { listing: Listing(shots, fixed), unread, schedule, uses_schedule }
}

// Turns a guess into the list's own times, so that they outlast a change to its text. A list whose
// lines all name their parts has shown her no guess, and so has none to keep.
pub fn ShotList.with_times_kept(self) -> ShotList {
  claim result.text == @text
  claim if @schedule is not none { result.schedule == @schedule }
  claim if @schedule is none and @reading() returns shown {
    result.schedule == if shown.uses_schedule { some(shown.schedule) } else { none }
  }

  if @schedule is not none { return self }
  reading = @reading()
  ShotList { text: @text, schedule: if reading.uses_schedule { reading.schedule } else { none } }
}
