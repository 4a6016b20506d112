// What the photographer needs to be told about an album.
import ./album { Album, planned_frames }
import ./bursts { Roll }
import ./coverage { count_own }
import ./part { Part }
import ./plan { Mark, Plan }
import ./shortfall { Shortfall, shortfall_of }
import ./shot { Person, Shot }

pub type Cause =
  | in_no_shot
  | all_left_out
  | too_few_stars(are_some_left_out: Bool)
  | no_pages(Part)
  | crowded_out

// `left_out` counts the part's shots that she left out, and `weak` those that have too few stars.
pub type Warning =
  | missing(Person, Cause)
  | short(Shortfall)
  | lost_pin(name: Text)
  | lost_left_out(names: List<Text>)
  | overfull(Part, pins: Int, frames: Int)
  | blank_pages(Part, count: Int, left_out: Int, weak: Int)

pub fn warnings_for(album: Album, roll: Roll, plan: Plan) -> List<Warning> {
  claim every person in album.missing { result.any(warning => warning.names(person)) }

  // A moment is warned of exactly when it's short.
  claim every moment in plan.moments.all {
    result.any(warning => warning is :short(shortfall) and shortfall.moment == moment)
      == (count_own(album.shots, moment, plan) < moment.wanted)
  }

  // A pin is never lost, nor a part overfilled, without a word.
  claim every name, mark in plan.marks {
    if mark == :pinned {
      roll.shots.any(shot => shot.name == name) or result.has(:lost_pin(name))
    }
  }

  // Nor can a shot that she left out return under another name without one.
  claim every name, _ in plan.marks {
    roll.shots.any(shot => shot.name == name) or result.any(warning => warning.names_shot(name))
  }

  claim result.count(warning => warning is :lost_left_out(_)) <= 1
  claim every part: Part {
    if shots_in(album, part) > planned_frames(plan, album.shares, part) {
      result.any(warning => warning is :overfull(named, _, _) and named == part)
    }
  }

  claim every warning in result { warning.is_true_of(album, roll, plan) }

  var warnings =
    album.missing.map(person => Warning.missing(person, cause(person, album, roll.shots, plan)))
  shortfalls = plan.moments.all.filter_map(moment => shortfall_of(moment, album, roll, plan))
  warnings += shortfalls.map(shortfall => Warning.short(shortfall))
  for name, mark in plan.marks {
    invariant every warning in warnings { warning.is_true_of(album, roll, plan) }
    invariant every warning in warnings { warning is not :lost_left_out(_) }
    invariant every other, given in plan.marks {
      if given == :pinned and not _rest.has(other) {
        roll.shots.any(shot => shot.name == other) or warnings.has(:lost_pin(other))
      }
    }

    if mark == :pinned and not roll.shots.any(shot => shot.name == name) {
      warnings.push(:lost_pin(name))
    }
  }

  misfits = Part.all.filter_map(part => misfit(part, album, roll.shots, plan))
  prove misfits.all(warning => warning.is_true_of(album, roll, plan))
  prove misfits.count(warning => warning is :lost_left_out(_)) == 0
  prove warnings.count(warning => warning is :lost_left_out(_)) == 0

  unlisted = unlisted_left_out(roll.shots, plan)
  if not unlisted.is_empty() { warnings.push(:lost_left_out(unlisted)) }
  warnings + misfits
}

fn unlisted_left_out(shots: [Shot], plan: Plan) -> List<Text> {
  claim result.all_distinct(name => name)
  claim every name: Text { result.has(name) == is_lost_left_out(name, shots, plan) }

  listed = Set.of(shots.map(shot => shot.name))
  plan.marks.keys().filter(name => plan.marks.get(name) == Mark.left_out and not listed.has(name))
}

spec fn is_lost_left_out(name: Str, shots: [Shot], plan: Plan) -> Bool {
  plan.marks.get(name) == Mark.left_out and shots.all(shot => shot.name != name)
}

spec fn Warning.names(self, person: Person) -> Bool {
  self is :missing(named, _) and named == person
}

spec fn Warning.names_shot(self, name: Str) -> Bool {
  match self {
    :lost_pin(named) => named == name
    :lost_left_out(names) => names.has(name)
    else => false
  }
}

spec fn shots_in(album: Album, part: Part) -> Int {
  album.pages.filter(page => page.part == part).sum(page => page.picks.size)
}

spec fn Warning.is_true_of(self, album: Album, roll: Roll, plan: Plan) -> Bool {
  shots = roll.shots
  match self {
    :missing(person, why) => album.missing.has(person) and why.explains(person, album, shots, plan)
    :short(shortfall) =>
      plan.moments.all.has(shortfall.moment) and shortfall.is_true_of(album, roll, plan)
    :lost_pin(name) => plan.marks.get(name) == Mark.pinned and shots.all(shot => shot.name != name)
    :lost_left_out(names) => not names.is_empty()
      and names.all_distinct(name => name)
      and names.all(name => is_lost_left_out(name, shots, plan))
    :overfull(part, pins, frames) => pins == shots_in(album, part)
      and frames == planned_frames(plan, album.shares, part)
      and pins > frames
    :blank_pages(part, count, left_out, weak) => count > 0
      and left_out == shots.count(shot => shot.part == part and plan.is_left_out(shot))
      and weak == shots.count(shot => shot.part == part and plan.has_too_few_stars(shot))
      and count
        == album.pages.filter(page => page.part == part).count(page => page.picks.is_empty())
  }
}

// `compose` proves the rest of `:crowded_out`: that it's pins and essential people who took the
// room.
spec fn Cause.explains(self, person: Person, album: Album, shots: [Shot], plan: Plan) -> Bool {
  theirs = shots.filter(shot => shot.shows(person))
  usable = theirs.filter(shot => not plan.rules_out(shot))
  match self {
    :in_no_shot => theirs.is_empty()
    :all_left_out => theirs.all(shot => plan.is_left_out(shot)) and not theirs.is_empty()
    :too_few_stars(are_some_left_out) => usable.is_empty()
      and theirs.any(shot => plan.has_too_few_stars(shot))
      and are_some_left_out == theirs.any(shot => plan.is_left_out(shot))
    :no_pages(part) => album.shares.of(part) == 0 and usable.any(shot => shot.part == part)
    :crowded_out => not usable.is_empty() and usable.all(shot => album.shares.of(shot.part) > 0)
  }
}

fn cause(person: Person, album: Album, shots: [Shot], plan: Plan) -> Cause {
  claim result.explains(person, album, shots, plan)

  theirs = shots.filter(shot => shot.shows(person))
  if theirs.is_empty() { return :in_no_shot }
  if theirs.all(shot => plan.is_left_out(shot)) { return :all_left_out }
  usable = theirs.filter(shot => not plan.rules_out(shot))
  if usable.is_empty() {
    return :too_few_stars(theirs.any(shot => plan.is_left_out(shot)))
  }

  homeless = usable.first_where(shot => album.shares.of(shot.part) == 0) else return :crowded_out
  :no_pages(homeless.part)
}

fn misfit(part: Part, album: Album, shots: [Shot], plan: Plan) -> Warning? {
  claim (result is some(:overfull(_, _, _)))
    == (shots_in(album, part) > planned_frames(plan, album.shares, part))
  claim if result is some(:overfull(named, pins, _)) {
    named == part and pins == shots_in(album, part)
  }

  pages = album.pages.filter(page => page.part == part)
  placed = pages.sum(page => page.picks.size)
  frames = planned_frames(plan, album.shares, part)
  if placed > frames { return Warning.overfull(part, placed, frames) }
  blank = pages.count(page => page.picks.is_empty())
  if blank == 0 { return none }
  left_out = shots.count(shot => shot.part == part and plan.is_left_out(shot))
  weak = shots.count(shot => shot.part == part and plan.has_too_few_stars(shot))
  Warning.blank_pages(part, blank, left_out, weak)
}
