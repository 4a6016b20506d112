import ./rules/part { Part }

test "the sample has nine hundred shots, whose parts are guessed from their pauses" {
  reading = Project.sample().list.reading()
  expect reading.skipped == []
  expect Part.all.map(part => reading.roll.shots.count(shot => shot.part == part))
    == [180, 230, 180, 310]
}

test "a new version's number is above those that are left" {
  var project = Project.sample()
  for _ in 0..3 { project.add_version(Roll([])) }
  _ = project.versions.remove(0)
  project.add_version(Roll([]))
  expect project.versions.map(version => version.name) == ["Version 2", "Version 3", "Version 4"]
}
