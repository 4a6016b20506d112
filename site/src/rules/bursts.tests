import ./helpers { taken }

test "a burst lasts for as long as each shot follows the last closely" {
  roll = Roll([taken("d", 17), taken("a", 10), taken("c", 14), taken("b", 12)])
  expect roll.shots.map(shot => shot.name) == ["a", "b", "c", "d"]
  expect roll.bursts(1) == [0, 1, 2, 3]
  expect roll.bursts(2) == [0, 0, 0, 3]
  expect roll.bursts(3) == [0, 0, 0, 0]
}

test "shots from the same second are a burst, unless they're of different parts" {
  roll = Roll([taken("a", 10), taken("b", 10, part: :waltz), taken("c", 10)])
  expect roll.bursts(0) == [0, 1, 1]
}

expect Roll([]).bursts(2) == []
