// Each way that the page's controls can change a plan.
import ./album { parts_with_pins }
import ./bursts { BurstGap, Roll }
import ./group { Group }
import ./pace { Pace }
import ./part { Part }
import ./plan { Mark, Plan, RepeatPercent, Weight }
import ./shares { Pages }
import ./shot { Person }

pub type Change =
  | share(Part, Pages)
  | start(Part, pages_later: Int)
  | pace(Part, Pace)
  | weight(Group, Weight)
  | repeat_percent(RepeatPercent)
  | burst_gap(BurstGap)
  | mark(name: Text, Mark?)
  | group(Person, Group)
  | essential(Person, Bool)
  | essential_people(List<Person>)

pub fn Change.applied_to(self, take plan: Plan, roll: Roll) -> Plan {
  // A pin goes only when that very shot is marked otherwise.
  claim every name, mark in (old plan).marks {
    (self is :mark(marked, _) and marked == name) or result.marks.get(name) == mark
  }

  match self {
    :share(part, pages) => {
      needy = parts_with_pins(roll, plan)
      shown = plan.shares.with_a_page_for(needy)
      plan.shares =
        shown.resized(part, max(pages, if needy.has(part) { 1 } else { 0 }), needy: needy)
    }
    :start(_, 0) => {}
    :start(part, pages_later) => {
      needy = parts_with_pins(roll, plan)
      plan.shares = plan.shares.with_a_page_for(needy)
      plan.shares.shift_start(part, pages_later, needy)
    }
    :pace(part, pace) => plan.paces[Int(part)] = pace
    :weight(group, weight) => plan.weights[Int(group)] = weight
    :repeat_percent(percent) => plan.repeat_percent = percent
    :burst_gap(seconds) => plan.burst_gap = seconds
    :mark(name, mark) => plan.set_mark(name, mark)
    :group(person, group) => plan.groups[person.id] = group
    :essential(person, is_essential) => plan.set_essential(person, is_essential)
    :essential_people(people) => {
      plan.essential.clear()
      for person in people { plan.set_essential(person, true) }
    }
  }

  plan
}
