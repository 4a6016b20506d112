import json
import ./rules/part { Part }

test "the sample has nine hundred shots, whose parts are guessed from their pauses" {
  reading = Project.sample().list.reading()
  expect reading.skipped == []
  expect Part.all.map(part => reading.roll.shots.count(shot => shot.part == part))
    == [180, 230, 180, 310]
}

test "a new version's number is above those that are left" {
  var project = Project.sample()
  for _ in 0..3 { project.add_version(Roll([])) }
  project.delete_version(1)
  project.add_version(Roll([]))
  expect project.versions.map(version => version.name) == ["Version 2", "Version 3", "Version 4"]
}

test "a project reads back as it was saved, with its pins, people and versions" (
  changes: List<Change>,
) {
  var project = Project("", ShotList { text: "a, 13:00:00, 5, Sofía; Mamá\nb, 20:00:00, 2, Chuy" })
  roll = project.list.reading().roll
  for change in changes {
    project.add_version(roll)
    project.apply(change, roll)
  }

  expect json.decode<Project>(json.encode(project)) == project
}

test "no part can be made to start before the first page, nor the Mass after it" {
  var project = Project("", ShotList { text: "" })
  project.apply(:start(:mass, 1), Roll([]))
  expect project.plan == Plan {}
  project.apply(:start(:waltz, Int.min_value()), Roll([]))
  expect Part.all.map(part => project.plan.shares.of(part)) == [0, 0, 26, 14]
}
