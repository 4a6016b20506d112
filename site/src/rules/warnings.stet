// What the photographer needs to be told about an album.
import ./album { Album, planned_frames }
import ./part { Part }
import ./plan { Plan }
import ./shot { Person, Shot }

pub type Cause = in_no_shot | all_left_out | no_pages(Part) | crowded_out

pub type Warning =
  | missing(Person, Cause)
  | lost_pin(name: Text)
  | overfull(Part, pins: Int, frames: Int)
  | blank_pages(Part, count: Int)

pub fn warnings_for(album: Album, shots: [Shot], plan: Plan) -> List<Warning> {
  claim every person in album.missing { result.any(warning => warning.names(person)) }

  var warnings =
    album.missing.map(person => Warning.missing(person, cause(person, album, shots, plan)))
  for name, mark in plan.marks {
    if mark == :pinned and not shots.any(shot => shot.name == name) {
      warnings.push(:lost_pin(name))
    }
  }

  warnings + Part.all.filter_map(part => misfit(part, album, plan))
}

spec fn Warning.names(self, person: Person) -> Bool {
  self is :missing(named, _) and named == person
}

fn cause(person: Person, album: Album, shots: [Shot], plan: Plan) -> Cause {
  if not shots.any(shot => shot.shows(person)) { return :in_no_shot }
  usable = shots.filter(shot => shot.shows(person) and not plan.is_left_out(shot))
  if usable.is_empty() { return :all_left_out }
  homeless = usable.first_where(shot => album.shares.of(shot.part) == 0) else return :crowded_out
  :no_pages(homeless.part)
}

fn misfit(part: Part, album: Album, plan: Plan) -> Warning? {
  pages = album.pages.filter(page => page.part == part)
  placed = pages.sum(page => page.picks.size)
  frames = planned_frames(plan, album.shares, part)
  if placed > frames { return Warning.overfull(part, placed, frames) }
  blank = pages.count(page => page.picks.is_empty())
  if blank > 0 { Warning.blank_pages(part, blank) } else { none }
}
