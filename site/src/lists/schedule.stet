// When each part began, which places the shots of a list that doesn't name their parts.
import json { Json }
import ../rules/celebration_day { day, since_dawn }
import ../rules/part { Part }
import ../rules/shot { Seconds }

// `starts` has a time of day for each part, or none for one that wasn't held.
pub data Schedule { starts: [Seconds?; 4] }

pub Schedule is Json

// Supposes that the parts came in the usual order, with the three longest pauses between them.
pub fn Schedule.guess(times: [Seconds]) -> Schedule {
  minutes = Set.of(times.map(time => time % day / 60 * 60)).keys().sorted_by(since_dawn)
  var breaks = List.filled_by(minutes.size, at => at)
  breaks.sort_by(at => if at == 0 {
    -day
  } else {
    since_dawn(minutes[at - 1]) - since_dawn(minutes[at])
  })

  breaks.truncate(4)

  var schedule = Schedule { starts: [none; 4] }
  for part, at in breaks.sorted() { schedule.starts[part] = minutes[at] }
  schedule
}

// Returns the part that began last before this time. A shot from before them all joins the first.
pub fn Schedule.part_at(self, time: Seconds) -> Part {
  held = Part.all.filter_map(part => @starts[Int(part)].map(start => (since_dawn(start), part)))
  in_order = held.sorted_by(((start, _)) => start)
  latest = in_order.last_where(((start, _)) => start <= since_dawn(time))
  (_, part) = latest else in_order.first() else return :party
  part
}
