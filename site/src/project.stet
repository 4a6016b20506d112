// Everything that's kept in the browser for one celebration.
import json { Json }
import ./lists/sample { sample_text }
import ./lists/shot_list { ShotList }
import ./rules/album { compose }
import ./rules/bursts { Roll }
import ./rules/group { Group }
import ./rules/plan { Plan }
import ./rules/shot { Person, Shot, appearances, everyone_in }
import ./rules/version { Version }

pub data Project { title: Text, list: ShotList, plan: Plan = Plan {}, versions: List<Version> = [] }

pub Project is Json

pub fn Project.new(title: Str, list: ShotList) -> Project {
  var project = Project { title: "Mis XV años", list }
  if guess_quinceanera(list.reading().roll.shots) is some(her) {
    project.title = "Los XV de {her.name}"
    project.plan.groups[her.id] = :quinceanera
  }

  if not title.is_blank() { project.title = title.trim() }
  project
}

// She's the most photographed of those who have no other title.
pub fn guess_quinceanera(shots: [Shot]) -> Person? {
  untitled = everyone_in(shots).filter(person => Group.guess(person) is :guests | :quinceanera)
  untitled.max_by(person => appearances(shots, person))
}

pub fn Project.sample() -> Project {
  var plan = Plan { essential: [Person.named("Abuela Carmen"), Person.named("Abuelo Chuy")] }
  plan.groups["sofia"] = :quinceanera
  plan.set_mark("XV_415", :pinned)
  Project { title: "Los XV de Sofía", list: ShotList { text: sample_text }, plan }
}

// Saves the plan with the album that it gives, so that the two can't disagree.
pub fn Project.add_version(edit self, roll: Roll) {
  claim @versions.size == old @versions.size + 1
  claim @versions.last() is some(added)
    and added.plan == @plan
    and added.shots == compose(roll, @plan).shots
    and added.shares == compose(roll, @plan).shares

  album = compose(roll, @plan)
  number = (@versions.last()?.number else 0) + 1
  @versions.push(Version {
    number,
    name: "Version {number}",
    plan: @plan,
    shares: album.shares,
    shots: album.shots,
  })
}
