import ./bursts { Roll }
import ./helpers { drafted, people, plan_with, taken }

// Returns the names of the shots that are chosen when each part has this many frames.
fn chosen(shots: [Shot], frames: Size, plan: Plan = Plan {}) -> Text {
  roll = Roll(shots)
  picks = choose(roll.shots, roll.bursts(plan.burst_gap), plan, [frames; 4])
  picks.map(pick => roll.shots[pick.at].name).sorted().join(" ")
}

fn marking(names: Str, mark: Mark) -> Plan {
  var plan = Plan {}
  for name in names.words() { plan.set_mark(name, mark) }
  plan
}

const burst_and_one_more = [
  taken("a", 0, rating: 4),
  taken("b", 1, rating: 5),
  taken("c", 2, rating: 1),
  taken("d", 60, rating: 2),
]

test "a burst gives its best shot and no other, even with frames to spare" {
  expect chosen(burst_and_one_more, 4) == "b d"
}

test "a pin stands for its burst, and pins stay even with no room" {
  expect chosen(burst_and_one_more, 4, plan: marking("c", :pinned)) == "c d"
  expect chosen(burst_and_one_more, 1, plan: marking("a c", :pinned)) == "a c"
}

test "a shot that's left out gives way to the next of its burst" {
  expect chosen(burst_and_one_more, 4, plan: marking("b", :left_out)) == "a d"
}

test "a shot with too few stars is chosen for nobody, but stays if she pins it" {
  shots = [taken("good", 0, rating: 4), taken("poor", 60, rating: 3, who: "Chuy")]
  var plan = Plan {
    ..plan_with([drafted("Cake", wanted: 2)]),
    essential: people("Chuy"),
    fewest_stars: 4,
  }

  expect chosen(shots, 4, plan: plan) == "good"
  plan.set_mark("poor", :pinned)
  expect chosen(shots, 4, plan: plan) == "good poor"
}

test "a shot with too few stars still links its burst together" {
  shots = [taken("a", 0, rating: 5), taken("link", 2, rating: 1), taken("b", 4, rating: 4)]
  expect chosen(shots, 4, plan: Plan { fewest_stars: 4 }) == "a"
}

test "weights decide between equally good shots" {
  shots = [taken("mother", 0, who: "Mamá"), taken("friend", 60, who: "Amiga")]
  expect chosen(shots, 1) == "mother"
  expect chosen(shots, 1, plan: Plan { weights: [10, 7, 5, 3, 8, 1] }) == "friend"
}

test "an appearance in one part makes a repeat in another count for less" {
  shots = [
    taken("first", 0, rating: 5, who: "Mamá", part: :mass),
    taken("repeat", 60, who: "Mamá"),
    taken("new", 120, who: "Madrina"),
  ]
  expect chosen(shots, 1, plan: Plan { repeat_percent: 80 }) == "first repeat"
  expect chosen(shots, 1, plan: Plan { repeat_percent: 70 }) == "first new"
}

test "an essential person's poor shot comes before anyone else's good one" {
  shots = [taken("good", 0, rating: 5, who: "Mamá"), taken("poor", 60, rating: 1, who: "Chuy")]
  expect chosen(shots, 1, plan: Plan { essential: people("Chuy") }) == "poor"
}

test "the essential person with the fewest shots chooses first" {
  shots = [
    taken("ana-best", 0, rating: 5, who: "Ana"),
    taken("chuy", 1, who: "Chuy"),
    taken("ana-other", 60, who: "Ana"),
  ]
  plan = Plan { essential: people(each("Ana Chuy", "Chuy Ana")) }
  expect chosen(shots, 2, plan: plan) == "ana-other chuy"
}

test "an essential person keeps their only burst from someone who has another" {
  shots = [
    taken("ana-best", 0, rating: 5, who: "Ana"),
    taken("chuy-1", 1, who: "Chuy"),
    taken("chuy-2", 2, who: "Chuy"),
    taken("chuy-3", 3, who: "Chuy"),
    taken("ana-other", 60, who: "Ana"),
  ]
  plan = Plan { essential: people(each("Ana Chuy", "Chuy Ana")) }
  expect chosen(shots, 30, plan: plan) == "ana-other chuy-1"
}

test "essential people share a poorer shot only when frames are scarce" {
  shots = [
    taken("ana", 0, rating: 5, who: "Ana"),
    taken("chuy", 60, rating: 5, who: "Chuy"),
    taken("both", 120, rating: 1, who: "Ana Chuy"),
  ]
  plan = Plan { essential: people("Ana Chuy") }
  expect chosen(shots, 2, plan: plan) == "ana chuy"
  expect chosen(shots, 1, plan: plan) == "both"
}

test "two essential people both take poorer shots if each one's best would shut the other out" {
  shots = [
    taken("ana-best", 0, rating: 5, who: "Ana", part: :waltz),
    taken("chuy-best", 1, rating: 5, who: "Chuy", part: :waltz),
    taken("chuy-other", 2, who: "Chuy", part: :party),
    taken("ana-other", 60, who: "Ana", part: :waltz),
  ]
  plan = Plan { essential: people(each("Ana Chuy", "Chuy Ana")) }
  expect chosen(shots, 1, plan: plan) == "ana-other chuy-other"
}

test "a moment goes by stars, then by distance from the nearest shot that it has, then by score" {
  shots = [
    taken("first", 0, rating: 5),
    taken("near", 60, rating: 4, who: "Mamá Papá"),
    taken("middle", 280, rating: 4),
    taken("middle-crowd", 320, rating: 4, who: "Amiga"),
    taken("far", 600, rating: 4),
    taken("farthest", 900, rating: 3),
  ]
  plan = plan_with([drafted("All", wanted: 20)])
  expect [1, 2, 3].map(frames => chosen(shots, frames, plan: plan))
    == ["first", "far first", "far first middle-crowd"]
}

test "one shot counts for every moment that has it, and scores fill what's left" {
  shots = [
    taken("solo", 0, rating: 5, who: "Sofía"),
    taken("other-solo", 30, rating: 4, who: "Sofía"),
    taken("crowd", 600, rating: 3, who: "Sofía Mamá Papá Madrina"),
  ]
  alone = drafted("Alone", wanted: 1, is_her_alone: true)
  plan = plan_with([alone, drafted("Midnight", times: "00:00 00:00", wanted: 1)])
  expect chosen(shots, 2, plan: plan) == "crowd solo"
}
