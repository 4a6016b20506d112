import ./helpers { taken }

test "the second appearance counts for the chosen percentage of the first" (repeat: RepeatPercent) {
  expect worth(4, repeat, 0) == 4 * point
  expect worth(4, repeat, 1) == 4 * point * repeat / 100
}

test "a shot scores its stars times the worth of its scene and its people" {
  shots = [taken("a", 0, rating: 4, who: "Mamá Madrina"), taken("b", 9, rating: 2, who: "mama")]
  var scores = Scores(shots, Plan {})
  expect scores.of(0) == 4 * (1 + 7 + 5) * point
  scores.record(1)
  expect scores.of(0) == 38 * point  // That's 4 * (1 + 3.5 + 5).
}

test "a person who is moved to another group has its weight" {
  var plan = Plan {}
  plan.groups["sofia"] = :quinceanera
  expect Scores([taken("a", 0, rating: 0, who: "Sofía")], plan).of(0) == 11 * point
}

test "shots of nobody count for less as more of them are chosen" {
  var scores = Scores([taken("cake", 0, rating: 2), taken("crown", 9)], Plan {})
  expect scores.of(0) == 8 * point
  scores.record(1)
  expect scores.of(0) == 5 * point
}
