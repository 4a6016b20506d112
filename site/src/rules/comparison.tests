import ./helpers { drafted, plan_with, taken }

test "each person who changes has a fate, and nobody else is listed" {
  before = [taken("a", 0, who: "Ana Beto Cruz"), taken("b", 9, who: "Beto Cruz Dora Luz")]
  after = [taken("a", 0, who: "ana beto Eva"), taken("c", 9, who: "Ana Luz")]
  expect shifts_between(before, after).map(shift => "{shift.person.name} {shift.fate().name}")
    == ["Cruz vanishes", "Ana gains", "Beto loses", "Dora vanishes", "Eva arrives"]
  expect shifts_between(before, before) == []
}

test "a moment counts an older album's shots by their names, and is listed only if that differs" {
  plan = plan_with([drafted("Party"), drafted("Waltz", part: :waltz), drafted("Mass", part: :mass)])
  listed = [
    taken("moved", 0),
    taken("new", 9),
    taken("a", 20, part: :mass),
    taken("b", 30, part: :mass),
  ]
  before = [taken("moved", 0, part: :waltz), taken("gone", 5), listed[2]]
  after = [listed[0], listed[1], listed[3]]
  shifts = moment_shifts(before, after, listed, plan)
  expect shifts.map(shift => "{shift.moment.name} {shift.before} {shift.after}") == ["Party 1 2"]
}
