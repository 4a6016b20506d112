import ./helpers { taken }

test "a burst lasts for as long as each shot follows the last closely" {
  roll = Roll([taken("d", 17), taken("a", 10), taken("c", 14), taken("b", 12)])
  expect roll.shots.map(shot => shot.name) == ["a", "b", "c", "d"]
  expect roll.bursts(1) == [10, 12, 14, 17]
  expect roll.bursts(2) == [10, 10, 10, 17]
  expect roll.bursts(3) == [10, 10, 10, 10]
}

test "shots from the same second are a burst, even if they're of different parts" {
  roll = Roll([taken("a", 10), taken("b", 10, part: :waltz), taken("c", 10)])
  expect roll.bursts(0) == [10, 10, 10]
}

test "a shot of another part can hold a burst together" {
  roll = Roll([taken("a", 10), taken("b", 12, part: :mass), taken("c", 14), taken("d", 17)])
  expect roll.shots.map(shot => shot.name) == ["b", "a", "c", "d"]
  expect roll.bursts(2) == [10, 10, 10, 17]
}

expect Roll([]).bursts(2) == []
