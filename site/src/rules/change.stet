// Each way that the page's controls can change a plan.
import ./album { parts_with_pins }
import ./bursts { BurstGap, Roll }
import ./group { Group }
import ./moment { Moments }
import ./pace { Pace }
import ./part { Part }
import ./plan { Mark, Plan, RepeatPercent, Weight }
import ./shares { Pages, page_count }
import ./shot { Person, Shot, Stars }

pub type Change =
  | share(Part, Pages)
  | start(Part, pages_later: Int)
  | pace(Part, Pace)
  | weight(Group, Weight)
  | repeat_percent(RepeatPercent)
  | burst_gap(BurstGap)
  | fewest_stars(Stars)
  | mark(name: Text, Mark?)
  | forget_lost_left_out
  | group(Person, Group)
  | essential(Person, Bool)
  | essential_people(List<Person>)
  | moments(Moments)

pub fn Change.applied_to(self, take plan: Plan, roll: Roll) -> Plan {
  // Pinning a shot pins it, leaving it out leaves it out, and no other shot's mark changes unless
  // it's forgotten.
  claim every shot: Shot {
    if self is :mark(name, mark) and name == shot.name {
      result.is_pinned(shot) == (mark == Mark.pinned)
        and result.is_left_out(shot) == (mark == Mark.left_out)
    } else if @forgets(shot.name, old plan, roll) {
      not result.marks.has(shot.name)
    } else {
      result.marks.get(shot.name) == (old plan).marks.get(shot.name)
    }
  }

  // Only the two controls for essential people change who they are.
  claim every person: Person {
    result.is_essential(person) == match self {
      :essential(named, is_essential) if named.id == person.id => is_essential
      :essential_people(people) => people.any(named => named.id == person.id)
      else => (old plan).essential.any(named => named.id == person.id)
    }
  }

  // Each of the other controls sets what it names, and nothing else.
  claim match self {
    :share(_, _) | :start(_, _) => identical(result, Plan { ..old plan, shares: result.shares })
    :pace(part, pace) => identical(result, Plan { ..old plan, paces: result.paces })
      and every other: Part {
        result.pace(other) == if other == part { pace } else { (old plan).pace(other) }
      }
    :weight(group, weight) => identical(result, Plan { ..old plan, weights: result.weights })
      and every other: Group {
        result.weight(other) == if other == group { weight } else { (old plan).weight(other) }
      }
    :repeat_percent(percent) => identical(result, Plan { ..old plan, repeat_percent: percent })
    :burst_gap(seconds) => identical(result, Plan { ..old plan, burst_gap: seconds })
    :fewest_stars(stars) => identical(result, Plan { ..old plan, fewest_stars: stars })
    :group(person, group) => identical(result, Plan { ..old plan, groups: result.groups })
      and every other: Person {
        if other.id == person.id {
          result.group_of(other) == group
        } else {
          result.groups.get(other.id) == (old plan).groups.get(other.id)
        }
      }
    :mark(_, _) | :forget_lost_left_out =>
      identical(result, Plan { ..old plan, marks: result.marks })
    :essential(_, _) | :essential_people(_) =>
      identical(result, Plan { ..old plan, essential: result.essential })
    :moments(moments) => identical(result, Plan { ..old plan, moments })
  }

  // A share gets the pages that she asks for, and at least one if it has a pin. If those are what
  // it's shown with, nothing changes, even where a pin has borrowed a page.
  claim if self is :share(part, pages) and parts_with_pins(roll, old plan) returns needy {
    has_pin = roll.shots.any(shot => shot.part == part and (old plan).is_pinned(shot))
    wanted = if pages == 0 and has_pin { 1 } else { pages }
    if (old plan).shares.with_a_page_for(needy) returns shown {
      if shown.of(part) == wanted {
        identical(result, old plan)
      } else {
        result.shares.of(part) == wanted
      }
    }
  }

  match self {
    :share(part, pages) => {
      needy = parts_with_pins(roll, plan)
      shown = plan.shares.with_a_page_for(needy)
      wanted = max(pages, if needy.has(part) { 1 } else { 0 })
      if wanted != shown.of(part) { plan.shares = shown.resized(part, wanted, needy: needy) }
    }
    // The Mass always starts on the first page.
    :start(_, 0) | :start(:mass, _) => {}
    :start(part, pages_later) => {
      needy = parts_with_pins(roll, plan)
      shown = plan.shares.with_a_page_for(needy)
      var shifted = shown
      shifted.shift_start(part, pages_later.clamp(-page_count, page_count), needy)
      if shifted != shown { plan.shares = shifted }
    }
    :pace(part, pace) => plan.paces[Int(part)] = pace
    :weight(group, weight) => plan.weights[Int(group)] = weight
    :repeat_percent(percent) => plan.repeat_percent = percent
    :burst_gap(seconds) => plan.burst_gap = seconds
    :fewest_stars(stars) => plan.fewest_stars = stars
    :mark(name, mark) => plan.set_mark(name, mark)
    :forget_lost_left_out => plan.marks.retain(
      (name, mark) => mark == :pinned or roll.shots.any(shot => shot.name == name)
    )
    :group(person, group) => plan.groups[person.id] = group
    :essential(person, is_essential) => plan.set_essential(person, is_essential)
    :essential_people(people) => {
      plan.essential.clear()
      for person in people { plan.set_essential(person, true) }
    }
    :moments(moments) => plan.moments = moments
  }

  plan
}

// The album follows from the plan and the roll alone, so she gets the same album back too.
pub proof fn moving_the_stars_back_loses_nothing(plan: Plan, roll: Roll, stars: Stars) {
  claim if Change.fewest_stars(stars).applied_to(plan, roll) returns moved {
    if Change.fewest_stars(plan.fewest_stars).applied_to(moved, roll) returns back {
      identical(back, plan)
    }
  }
}

// Only a name that's left out and no longer in the list can be forgotten, and never a pin.
spec fn Change.forgets(self, name: Str, plan: Plan, roll: Roll) -> Bool {
  self is :forget_lost_left_out
    and plan.marks.get(name) == Mark.left_out
    and roll.shots.all(shot => shot.name != name)
}
