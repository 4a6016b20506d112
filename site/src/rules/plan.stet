// All that the photographer decides. The album follows from this and her shots.
import json { Json }
import ./bursts { BurstGap }
import ./group { Group }
import ./moment { Moments }
import ./pace { Pace }
import ./part { Part }
import ./shares { Shares }
import ./shot { Person, Shot, Stars }

pub type Weight = Int where 0 <= it <= 10

// What a second appearance counts for, as a percentage of the first. It's always less.
pub type RepeatPercent = Int where 10 <= it <= 90

pub type Mark = pinned | left_out

// `paces` has one for each part, and `weights` one for each group. `marks` goes by a shot's name
// and `groups` by a person's id, so both outlast a change to the list.
pub data Plan {
  shares: Shares = Shares.usual(),
  paces: [Pace; 4] = [:balanced, :airy, :balanced, :balanced],
  weights: [Weight; 6] = [10, 7, 5, 3, 2, 1],
  repeat_percent: RepeatPercent = 50,
  burst_gap: BurstGap = 2,
  marks: Map<Text, Mark> = Map(),
  groups: Map<Text, Group> = Map(),
  essential: List<Person> = [],
  moments: Moments = Moments(),
  fewest_stars: Stars = 1,
}

pub Plan is Json

pub fn Plan.pace(self, part: Part) -> Pace { @paces[Int(part)] }

pub fn Plan.weight(self, group: Group) -> Weight { @weights[Int(group)] }

pub fn Plan.group_of(self, person: Person) -> Group {
  @groups.get(person.id) else Group.guess(person)
}

pub fn Plan.is_pinned(self, shot: Shot) -> Bool { @marks.get(shot.name) == Mark.pinned }

pub fn Plan.is_left_out(self, shot: Shot) -> Bool { @marks.get(shot.name) == Mark.left_out }

// A shot that she has pinned or left out isn't judged by its stars. The album's claims call this,
// so it says what it means.
pub fn Plan.has_too_few_stars(self, shot: Shot) -> Bool {
  claim result
    == (@fewest_stars > 1
      and shot.rating < @fewest_stars
      and not @is_pinned(shot)
      and not @is_left_out(shot))

  shot.stars() < @fewest_stars and not @marks.has(shot.name)
}

// Whether the shot stays out of the album however much room there is.
pub fn Plan.rules_out(self, shot: Shot) -> Bool {
  claim if @fewest_stars == 1 { result == @is_left_out(shot) }

  @is_left_out(shot) or @has_too_few_stars(shot)
}

pub fn Plan.is_essential(self, person: Person) -> Bool {
  @essential.any(other => other.id == person.id)
}

pub fn Plan.set_mark(edit self, name: Str, mark: Mark?) {
  if mark is some(chosen) {
    @marks[name] = chosen
  } else {
    @marks.retain((other, _) => other != name)
  }
}

pub fn Plan.set_essential(edit self, person: Person, is_essential: Bool) {
  claim @is_essential(person) == is_essential

  if @is_essential(person) == is_essential { return }
  if is_essential {
    @essential.push(person)
  } else {
    @essential.retain(other => other.id != person.id)
  }
}
