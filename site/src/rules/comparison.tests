import ./helpers { taken }

test "each person who changes has a fate, and nobody else is listed" {
  before = [taken("a", 0, who: "Ana Beto Cruz"), taken("b", 9, who: "Beto Cruz Dora Luz")]
  after = [taken("a", 0, who: "ana beto Eva"), taken("c", 9, who: "Ana Luz")]
  expect shifts_between(before, after).map(shift => "{shift.person.name} {shift.fate().name}")
    == ["Cruz vanishes", "Ana gains", "Beto loses", "Dora vanishes", "Eva arrives"]
  expect shifts_between(before, before) == []
}
