// How much each shot would add to the album, given who is in it already. Scores only decide among
// the shots that the rules allow, so no rule depends on this file.
import ./picker { Pick }
import ./plan { Plan, RepeatPercent, Weight }
import ./shot { Shot }

// Scores are whole numbers, so that every browser chooses the same album.
const point = 1_000_000

// Every shot is worth this much before its people count, so that its rating always matters.
const scene_worth = point

// Shots of nobody share a tally with this weight, so the cake and the crown get a few frames.
const still_life_weight = 3

// What one more appearance is worth for someone who has had `seen` of them. At 50%, appearances
// count for 1, 1/2, 1/3 and so on, so people's shares of the album tend to follow their weights.
pub fn worth(weight: Weight, repeat: RepeatPercent, seen: u32) -> Int {
  weight * point * repeat / (repeat + Int(seen) * (100 - repeat))
}

pub proof fn each_repeat_counts_for_less(weight: Weight, repeat: RepeatPercent, seen: u32) {
  // The fullest pace gives an album under 240 frames, and only pins can go beyond those.
  require weight > 0 and seen < 240
  claim 0 < worth(weight, repeat, seen + 1) < worth(weight, repeat, seen)
}

type Tally { weight: Weight, seen: u32 = 0, next_worth: Int }

fn Tally.new(weight: Weight) -> Tally { Tally { weight, next_worth: weight * point } }

// `people` are positions in the tallies, which are quicker to look up than ids.
type Entry { stars: Int, people: List<Size> }

pub type Scores { entries: List<Entry>, tallies: List<Tally>, repeat: RepeatPercent }

pub fn Scores.new(shots: [Shot], plan: Plan) -> Scores {
  var entries = List<Entry>(), tallies = List<Tally>(), positions = Map<Text, Size>()
  tallies.push(Tally(still_life_weight))
  for shot in shots {
    var people = List<Size>()
    for person in shot.people {
      position = copy positions.get_or_insert(person.id, tallies.size)
      if position == tallies.size { tallies.push(Tally(plan.weight(plan.group_of(person)))) }
      people.push(position)
    }

    if people.is_empty() { people.push(0) }

    entries.push(Entry { stars: shot.stars(), people })
  }

  Scores { entries, tallies, repeat: plan.repeat_percent }
}

// The scores once these picks are in the album.
pub fn Scores.after(picks: [Pick], shots: [Shot], plan: Plan) -> Scores {
  var scores = Scores(shots, plan)
  for pick in picks { scores.record(pick.at) }
  scores
}

pub fn Scores.stars(self, shot: Size) -> Int { @entries[shot].stars }

pub fn Scores.of(self, shot: Size) -> Int {
  entry = @entries[shot]
  entry.stars * (scene_worth + entry.people.sum(person => @tallies[person].next_worth))
}

// Counts an appearance for everyone in the shot.
pub fn Scores.record(edit self, shot: Size) {
  for person in @entries[shot].people {
    edit tally = @tallies[person]
    tally.seen += 1
    tally.next_worth = worth(tally.weight, @repeat, tally.seen)
  }
}
