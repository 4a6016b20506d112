import json { Json }
import ./plan { Mark, Plan }
import ./shares { Shares }
import ./shot { Person, Shot }

// A saved album. It has its own shots and shares, so it stays as it was if the list is edited.
pub data Version { key number: Int, name: Text, plan: Plan, shares: Shares, shots: List<Shot> }

pub Version is Json

pub fn Version.is_same_as(self, other: Version) -> Bool {
  @plan == other.plan and @shots == other.shots
}

// Returns the version's plan. Going back to it never unpins a shot, lets back one that's left out,
// forgets an essential person or changes a moment.
pub fn Version.restored_over(self, current: Plan) -> Plan {
  claim every name, mark in current.marks { result.marks.get(name) == mark }
  claim every person: Person {
    result.is_essential(person) == (@plan.is_essential(person) or current.is_essential(person))
  }

  claim result.moments == current.moments

  // All else is as the version had it.
  claim identical(result, Plan {
    ..@plan,
    marks: result.marks,
    essential: result.essential,
    moments: result.moments,
  })

  claim every name: Text {
    current.marks.has(name) or result.marks.get(name) == @plan.marks.get(name)
  }

  var plan = @plan
  for name, mark in current.marks { plan.marks[name] = mark }
  plan.essential += current.essential.filter(person => not @plan.is_essential(person))
  plan.moments = copy current.moments
  plan
}

// Whether the plan gives this mark to a shot that the version didn't give it to.
pub fn Version.lacks(self, mark: Mark, plan: Plan) -> Bool {
  plan.marks.any((name, given) => given == mark and @plan.marks.get(name) != mark)
}
