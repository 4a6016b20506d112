// Everything that's kept in the browser for one celebration.
import json { Json }
import ./lists/sample { sample_text }
import ./lists/shot_list { ShotList }
import ./rules/album { compose }
import ./rules/bursts { Roll }
import ./rules/change { Change }
import ./rules/coverage { is_own }
import ./rules/group { Group }
import ./rules/moment { Moments }
import ./rules/plan { Plan }
import ./rules/shot { Person, Shot, appearances, everyone_in }
import ./rules/version { Version }

// Other files can change a project only through its methods. The claims here cover all of those,
// including any that's added later.
pub type Project {
  pub readonly title: Text,
  pub readonly list: ShotList,
  pub readonly plan: Plan = Plan {},
  pub readonly versions: List<Version> = [],
}
  // A version is renamed, deleted and compared by its number, so no two have the same one.
  // allow(slow-guard): A browser has room for only a few hundred versions.
  claim every later in 0..@versions.size {
    every earlier in 0..later { @versions[earlier].number < @versions[later].number }
  }
  // The pins, the essential people and the settings outlast all else, such as editing the list.
  claim every method except [apply, restore] { identical(@plan, old @plan) }
  // Only her own change unpins a shot, or lets back one that she left out.
  claim every method except [apply] {
    every name, mark in (old @plan).marks { @plan.marks.get(name) == mark }
  }
  // Nor does anything else add, change or remove a moment.
  claim every method except [apply] { @plan.moments == old @plan.moments }
  claim every method except [correct_list] { @list == old @list and @title == old @title }
  // A saved version stays as it was saved.
  claim every method except [rename_version, delete_version] {
    @versions.size >= old @versions.size
      and identical(@versions[..old @versions.size], (old @versions)[..])
  }

pub Project is Json

pub fn Project.new(title: Str, list: ShotList) -> Project {
  claim if list.with_times_kept() returns kept { result.list == kept }

  var project = Project { title: "Mis XV años", list: list.with_times_kept() }
  roll = list.reading().listing.roll()
  if guess_quinceanera(roll.shots) is some(her) {
    project.title = "Los XV de {her.name}"
    project.plan.groups[her.id] = :quinceanera
  }

  if has_bursts_for(Moments.her_alone(), roll, project.plan) {
    project.plan.moments = Moments.her_alone()
  }

  if not title.is_blank() { project.title = title.trim() }
  project
}

// A new list doesn't start with a moment that it has too few different shots for.
fn has_bursts_for(moments: Moments, roll: Roll, plan: Plan) -> Bool {
  bursts = roll.bursts(plan.burst_gap)
  moments.all.all(moment => {
    own = List.filled_by(bursts.size, at => at).filter(at => is_own(roll.shots[at], moment, plan))
    Set.of(own.map(at => bursts[at])).size >= moment.wanted
  })
}

pub fn Project.with_plan(title: Str, list: ShotList, plan: Plan) -> Project {
  Project { title, list, plan }
}

// She's the most photographed of those who have no other title.
pub fn guess_quinceanera(shots: [Shot]) -> Person? {
  untitled = everyone_in(shots).filter(person => Group.guess(person) is :guests | :quinceanera)
  untitled.max_by(person => appearances(shots, person))
}

pub fn Project.sample() -> Project {
  var plan = Plan { essential: [Person.named("Abuela Carmen"), Person.named("Abuelo Chuy")] }
  plan.groups["sofia"] = :quinceanera
  plan.moments = Moments.her_alone()
  plan.set_mark("XV_415", :pinned)
  Project.with_plan("Los XV de Sofía", ShotList { text: sample_text }, plan)
}

pub fn Project.apply(edit self, change: Change, roll: Roll) {
  claim if change.applied_to(old @plan, roll) returns changed { identical(@plan, changed) }

  @plan = change.applied_to(@plan, roll)
}

pub fn Project.restore(edit self, version: Version) {
  claim if version.restored_over(old @plan) returns restored { identical(@plan, restored) }

  @plan = version.restored_over(@plan)
}

pub fn Project.correct_list(edit self, title: Str, list: ShotList) {
  claim if list.with_times_kept() returns kept { @list == kept }

  if not title.is_blank() { @title = title.trim() }
  @list = list.with_times_kept()
}

// Saves the plan with the album that it gives, so that the two can't disagree.
pub fn Project.add_version(edit self, roll: Roll) {
  claim @versions.size == old @versions.size + 1
  claim if compose(roll, @plan) returns shown {
    @versions.last() is some(added)
      and added.plan == @plan
      and added.shots == shown.shots
      and added.shares == shown.shares
  }

  album = compose(roll, @plan)
  number = (@versions.last()?.number else 0) + 1
  @versions.push(Version {
    number,
    name: "Version {number}",
    plan: @plan,
    shares: album.shares,
    shots: album.shots,
  })
}

pub fn Project.rename_version(edit self, number: Int, name: Str) {
  claim @versions.size == old @versions.size
  claim every at, was in old @versions {
    if was.number == number and not name.is_blank() {
      identical(@versions[at], Version { ..was, name: name.trim() })
    } else {
      identical(@versions[at], was)
    }
  }

  if name.is_blank() { return }
  for edit version in @versions {
    if version.number == number { version.name = name.trim() }
  }
}

pub fn Project.delete_version(edit self, number: Int) {
  claim identical(@versions, (old @versions).filter(version => version.number != number))

  @versions.retain(version => version.number != number)
}
