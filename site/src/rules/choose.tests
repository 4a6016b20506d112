import ./bursts { Roll }
import ./helpers { people, taken }
import ./part { Part }
import ./plan { RepeatPercent, Weight }
import ./shot { Rating }

// Returns the names of the shots that are chosen when each part has this many frames.
fn chosen(shots: [Shot], frames: Size, plan: Plan = Plan {}) -> Text {
  roll = Roll(shots)
  picks = choose(roll.shots, roll.bursts(plan.burst_gap), plan, [frames; 4])
  picks.map(pick => roll.shots[pick.at].name).sorted().join(" ")
}

fn marking(names: Str, mark: Mark) -> Plan {
  var plan = Plan {}
  for name in names.words() { plan.set_mark(name, mark) }
  plan
}

const burst_and_one_more = [
  taken("a", 0, rating: 4),
  taken("b", 1, rating: 5),
  taken("c", 2, rating: 1),
  taken("d", 60, rating: 2),
]

test "a burst gives its best shot and no other, even with frames to spare" {
  expect chosen(burst_and_one_more, 4) == "b d"
}

test "a pin stands for its burst, and pins stay even with no room" {
  expect chosen(burst_and_one_more, 4, plan: marking("c", :pinned)) == "c d"
  expect chosen(burst_and_one_more, 1, plan: marking("a c", :pinned)) == "a c"
}

test "a shot that's left out gives way to the next of its burst" {
  expect chosen(burst_and_one_more, 4, plan: marking("b", :left_out)) == "a d"
}

test "weights decide between equally good shots" {
  shots = [taken("mother", 0, who: "Mamá"), taken("friend", 60, who: "Amiga")]
  expect chosen(shots, 1) == "mother"
  expect chosen(shots, 1, plan: Plan { weights: [10, 7, 5, 3, 8, 1] }) == "friend"
}

test "an appearance in one part makes a repeat in another count for less" {
  shots = [
    taken("first", 0, rating: 5, who: "Mamá", part: :mass),
    taken("repeat", 60, who: "Mamá"),
    taken("new", 120, who: "Madrina"),
  ]
  expect chosen(shots, 1, plan: Plan { repeat_percent: 80 }) == "first repeat"
  expect chosen(shots, 1, plan: Plan { repeat_percent: 70 }) == "first new"
}

test "an essential person's poor shot comes before anyone else's good one" {
  shots = [taken("good", 0, rating: 5, who: "Mamá"), taken("poor", 60, rating: 1, who: "Chuy")]
  expect chosen(shots, 1, plan: Plan { essential: people("Chuy") }) == "poor"
}

test "the essential person with the fewest shots chooses first" {
  shots = [
    taken("ana-best", 0, rating: 5, who: "Ana"),
    taken("chuy", 1, who: "Chuy"),
    taken("ana-other", 60, who: "Ana"),
  ]
  plan = Plan { essential: people(each("Ana Chuy", "Chuy Ana")) }
  expect chosen(shots, 2, plan: plan) == "ana-other chuy"
}

test "essential people share a poorer shot only when frames are scarce" {
  shots = [
    taken("ana", 0, rating: 5, who: "Ana"),
    taken("chuy", 60, rating: 5, who: "Chuy"),
    taken("both", 120, rating: 1, who: "Ana Chuy"),
  ]
  plan = Plan { essential: people("Ana Chuy") }
  expect chosen(shots, 2, plan: plan) == "ana chuy"
  expect chosen(shots, 1, plan: plan) == "both"
}

type Guest = mama | madrina | amiga | chuy
type Few = Int where 0 <= it <= 4

// A slow model, which scores each shot from scratch and finds bursts by comparing times.
fn plain_score(shot: Shot, album: [Shot], plan: Plan) -> Int {
  worths = shot.people.sum(person => {
    seen = album.count(other => other.people.has(person))
    percent = plan.repeat_percent
    plan.weight(plan.group_of(person)) * 1_000_000 * percent / (percent + seen * (100 - percent))
  })

  max(shot.rating, 1) * (1_000_000 + worths)
}

test "the best shot that fits is always chosen next" (
  drawn: List<(Few, Rating, Guest, Guest, Part)>,
  weights: [Weight; 6],
  repeat_percent: RepeatPercent,
  frames: Few,
) {
  plan = Plan { weights, repeat_percent, burst_gap: 0 }
  var shots = List<Shot>(), album = List<Shot>()
  for (time, rating, first, second, part) in drawn {
    who = Set.of([Text(first.name), Text(second.name)]).keys().join(" ")
    shots.push(taken("s{shots.size}", time, rating: rating, who: who, part: part))
  }

  loop {
    fitting = Roll(shots).shots.filter(shot => {
      in_part = album.filter(other => other.part == shot.part)
      in_part.size < frames and in_part.all(other => other.time != shot.time)
    })

    best = fitting.max_by(shot => plain_score(shot, album, plan)) else break
    album.push(best)
  }

  expect chosen(shots, frames, plan: plan) == album.map(shot => shot.name).sorted().join(" ")
}
