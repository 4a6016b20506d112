import json
import ./rules/part { Part }

test "the sample has nine hundred shots, whose parts are guessed from their pauses" {
  reading = Project.sample().list.reading()
  expect reading.skipped == []
  expect Part.all.map(part => reading.roll.shots.count(shot => shot.part == part))
    == [180, 230, 180, 310]
}

test "a new version's number is above those that are left" {
  var project = Project.sample()
  for _ in 0..3 { project.add_version(Roll([])) }
  project.delete_version(1)
  project.add_version(Roll([]))
  expect project.versions.map(version => version.name) == ["Version 2", "Version 3", "Version 4"]
}

test "a project reads back as it was saved, with its pins, people and versions" (
  changes: List<Change>,
) {
  var project = Project("", ShotList { text: "a, 13:00:00, 5, Sofía; Mamá\nb, 20:00:00, 2, Chuy" })
  roll = project.list.reading().roll
  for change in changes {
    project.add_version(roll)
    project.apply(change, roll)
  }

  expect json.decode<Project>(json.encode(project)) == project
}

test "no part can be made to start before the first page, nor the Mass after it" {
  var project = Project("", ShotList { text: "" })
  project.apply(:start(:mass, 1), Roll([]))
  expect project.plan == Plan {}
  project.apply(:start(:waltz, Int.min_value()), Roll([]))
  expect Part.all.map(part => project.plan.shares.of(part)) == [0, 0, 26, 14]
}

test "a new list starts with Her alone only if six bursts have a portrait of her alone" {
  five = List.filled_by(5, at => "p{at}, 16:0{at}:00, portraits, Sofía").join("\n")
  (sixth, starts_with_it) = each(
    ("16:30:00, portraits, Sofía", true),
    ("16:04:03, portraits, Sofía", true),
    ("16:04:02, portraits, Sofía", false),
    ("16:30:00, waltz, Sofía", false),
    ("16:30:00, portraits, Sofía; Mamá", false),
    ("16:30:00, portraits, Luz", false),
  )
  project = Project("", ShotList { text: "name, time, part, people\n{five}\nx, {sixth}" })
  expect project.plan.moments == if starts_with_it { Moments.her_alone() } else { Moments() }
}

test "the sample's text, pasted as a new list, starts with Her alone too" {
  expect Project("", ShotList { text: sample_text }).plan.moments == Project.sample().plan.moments
}

test "a celebration that was saved before there were moments opens with none" {
  var project = Project.sample()
  project.add_version(project.list.reading().roll)
  older = json.encode(project).replace(`,"moments":` + json.encode(project.plan.moments), "")
  expect not older.contains("moments")
  opened = json.decode<Project>(older)
  expect opened.plan == Plan { ..project.plan, moments: Moments() }
  expect opened.versions.map(version => version.plan) == [opened.plan]
}
