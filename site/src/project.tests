import ./rules/part { Part }

test "the sample has nine hundred shots, whose parts are guessed from their pauses" {
  reading = Project.sample().list.reading()
  expect reading.skipped == []
  expect Part.all.map(part => reading.roll.shots.count(shot => shot.part == part))
    == [180, 230, 180, 310]
}
