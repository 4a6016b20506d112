// Who gains and who vanishes between two albums, and which moments gain or lose.
import ./coverage { is_own }
import ./moment { Moment }
import ./plan { Plan }
import ./shot { Person, Shot, appearances, everyone_in }

pub type Fate = vanishes | loses | arrives | gains

// How many shots of a person there are in each album.
pub data Shift { person: Person, before: Int, after: Int }

pub fn Shift.fate(self) -> Fate {
  if @after == 0 { return :vanishes }
  if @before == 0 { return :arrives }
  if @after < @before { :loses } else { :gains }
}

// Returns everyone whose count differs, with the largest change first.
pub fn shifts_between(before: [Shot], after: [Shot]) -> List<Shift> {
  claim every shift in result {
    shift.before == appearances(before, shift.person)
      and shift.after == appearances(after, shift.person)
      and shift.before != shift.after
  }

  // Nobody vanishes, or changes at all, without being listed.
  claim every person: Person {
    if appearances(before, person) != appearances(after, person) {
      result.any(shift => shift.person.id == person.id)
    }
  }

  // Each person is listed once, and under the word that's true of them.
  claim result.all_distinct(shift => shift.person.id)
  claim every shift in result { is_true_of(shift.fate(), shift.person, before, after) }

  people = everyone_in(before + after)
  var shifts = List<Shift>()
  for at, person in people {
    invariant every earlier in people[..at] {
      appearances(before, earlier) == appearances(after, earlier)
        or shifts.any(shift => shift.person.id == earlier.id)
    }

    change = Shift {
      person,
      before: appearances(before, person),
      after: appearances(after, person),
    }

    if change.before != change.after { shifts.push(change) }
  }

  shifts.sort_by(shift => -(shift.after - shift.before).abs())
  shifts
}

spec fn is_true_of(fate: Fate, person: Person, before: [Shot], after: [Shot]) -> Bool {
  was_shown = before.any(shot => shot.shows(person))
  is_shown = after.any(shot => shot.shows(person))
  match fate {
    :vanishes => was_shown and not is_shown
    :arrives => is_shown and not was_shown
    :loses => is_shown and appearances(after, person) < appearances(before, person)
    :gains => was_shown and appearances(after, person) > appearances(before, person)
  }
}

pub fn shots_only_in(shots: [Shot], others: [Shot]) -> List<Shot> {
  claim result == shots.filter(shot => not others.any(other => other.name == shot.name))

  names = Set.of(others.map(shot => shot.name))
  shots.filter(shot => not names.has(shot.name))
}

// How many of a moment's shots there are in each album.
pub data MomentShift { moment: Moment, before: Int, after: Int }

// Returns each of the plan's moments whose count differs. `listed` is the list's shots as they are
// now, and an older album's shots are matched with them by name.
pub fn moment_shifts(
  before: [Shot],
  after: [Shot],
  listed: [Shot],
  plan: Plan,
) -> List<MomentShift> {
  claim every shift in result {
    plan.moments.all.has(shift.moment)
      and shift.before == count_by_name(before, shift.moment, listed, plan)
      and shift.after == count_by_name(after, shift.moment, listed, plan)
      and shift.before != shift.after
  }

  claim every moment in plan.moments.all {
    count_by_name(before, moment, listed, plan) == count_by_name(after, moment, listed, plan)
      or result.any(shift => shift.moment == moment)
  }

  shifts = plan.moments.all.map(moment => MomentShift {
    moment,
    before: count_by_name(before, moment, listed, plan),
    after: count_by_name(after, moment, listed, plan),
  })

  shifts.filter(shift => shift.before != shift.after)
}

fn count_by_name(album: [Shot], moment: Moment, listed: [Shot], plan: Plan) -> Int {
  claim result
    == album.count(shot => listed.any(now => now.name == shot.name and is_own(now, moment, plan)))

  names = Set.of(listed.filter(shot => is_own(shot, moment, plan)).map(shot => shot.name))
  prove every name: Text {
    names.has(name) == listed.any(now => now.name == name and is_own(now, moment, plan))
  }

  album.count(shot => names.has(shot.name))
}
